// The panel of controls.
import icons { Drawing, Icon }
import ./hand
import ./lab
import ./pacing { Speed }
import ./recipes { Recipe }
import ./tools { Tool }

fn icon_of(tool: Tool) -> Drawing {
  match tool {
    :cut => icons.slice
    :lamp => icons.flashlight
    :pebble => icons.stone
    :speck => icons.sparkle
    :fuel => icons.pipette
    :lens => icons.search
    :lift => icons.hand
    :probe => icons.map_pin
    :ruler => icons.ruler
  }
}

pub view Tools() {
  <section>
    <h2>"Tools"</h2>
    <div class="tools">
      for tool in Tool.all {
        <button aria-pressed={hand.tool == tool} on.click={hand.pick_up(tool)}>
          <Icon name={icon_of(tool)}/>{tool.label}
        </button>
      }
    </div>
  </section>
}

pub view Settings() {
  <section class="settings">
    <h2>"The dish"</h2>
    <div class="speeds">
      <button aria-label="Pause" aria-pressed={lab.is_paused} on.click={lab.toggle_pause()}>
        <Icon name={icons.pause}/>
      </button>
      for speed in Speed.all {
        <button
          aria-pressed={lab.speed == speed and not lab.is_paused}
          on.click={lab.run_at(speed)}
        >
          {speed.label}
        </button>
      }
    </div>
    <div class="stirring">
      <label>
        "Stirring"
        <input
          type="range"
          min="0"
          max="250"
          step="10"
          value={lab.stirring}
          on.input={lab.stir(value)}
        />
      </label>
      <button on.click={hand.mix()}><Icon name={icons.blend}/>"Mix"</button>
    </div>
    <label>
      "Trace the tips"
      <input type="checkbox" role="switch" checked={lab.shows_tips} on.change={lab.toggle_tips()}/>
    </label>
  </section>
}

pub view Recipes() {
  <section>
    <h2>"Pour a fresh dish"</h2>
    <div class="recipes">
      for recipe in Recipe.all {
        <button on.click={lab.pour(recipe)}>{recipe.label}</button>
      }
    </div>
  </section>
}
