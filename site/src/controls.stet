// The panel of controls.
import icons { Drawing, Icon }
import ./hand
import ./lab
import ./recipes { Recipe }
import ./tools { Tool }

fn icon_of(tool: Tool) -> Drawing {
  match tool {
    :cut => icons.slice
    :lamp => icons.flashlight
    :pebble => icons.stone
    :speck => icons.sparkle
    :fuel => icons.pipette
    :lift => icons.hand
  }
}

pub view Tools() {
  <section>
    <h2>"Tools"</h2>
    <div class="tools">
      for tool in Tool.all {
        <button aria-pressed={hand.tool == tool} on.click={hand.pick_up(tool)}>
          <Icon name={icon_of(tool)}/>{tool.label}
        </button>
      }
    </div>
  </section>
}

pub view Recipes() {
  <section>
    <h2>"Pour a fresh dish"</h2>
    <div class="recipes">
      for recipe in Recipe.all {
        <button on.click={lab.pour(recipe)}>{recipe.label}</button>
      }
    </div>
  </section>
}
