// The page.
import browser
import site
import ./hand
import ./lab

const config = site.Config { wasm: ["site/src/dish"] }

view Page() {
  <main>
    <canvas
      role="img"
      aria-label="A dish in which waves of gold, rose and blue wind into spirals."
      on.mount={lab.draw_on(element)}
      on.pointerdown={hand.press(event)}
      on.pointermove={hand.move(event)}
      on.pointerup={hand.release(event)}
      on.pointercancel={hand.release(event)}
      on.pointerleave={hand.leave()}
    ></canvas>
    if lab.has_gpu == false { <p>"This page needs WebGPU."</p> }
  </main>
}
