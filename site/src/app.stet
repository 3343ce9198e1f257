// The page: the dish in the middle, with its controls on one side and its readings on the other.
import browser
import site
import widgets/toasts
import ./controls
import ./hand
import ./help { Help }
import ./lab
import ./measures
import ./panel { Panel }

const config = site.Config { wasm: ["site/src/dish"] }

view Page() {
  <main class="dark" on.keydown={help.press(event)}>
    <header>
      <h1>"Spirals in a Dish"</h1>
      <p class="muted">
        "Three forms of one substance chase each other round, until the fuel runs out."
      </p>
      <Help/>
    </header>
    <Stage/>
    <aside class="controls" aria-label="Controls">
      <controls.Tools/>
      <controls.Settings/>
      <controls.Recipes/>
    </aside>
    <Panel/>
    <toasts.ToastList/>
  </main>
}

view Stage() {
  <div class="stage">
    <canvas
      role="img"
      aria-label="A dish in which waves of gold, rose and blue wind into spirals."
      on.mount={lab.draw_on(element)}
      on.pointerdown={hand.press(event)}
      on.pointermove={
        hand.release_if_let_go(event)
        hand.move(event)
      }
      on.pointerup={hand.release(event)}
      on.pointercancel={hand.release(event)}
      on.pointerleave={hand.leave()}
    ></canvas>
    if lab.readings is not none { <measures.Clock/> }
    <p class="hint" role="status">{hand.tool.hint}</p>
    if lab.has_gpu == false {
      <p class="notice" role="alert">"This page needs WebGPU."</p>
    } else if lab.readings?.supply == :spent {
      <p class="notice" role="status">"The dish has faded. Add some fuel, or pour a fresh one."</p>
    }
  </div>
}
