// The page's state, and the loop that steps the dish and draws it.
import browser
import gpu
import graphics
import ./dish { Dish, steps_per_second }
import ./hand
import ./look/scene
import ./readings { Readings }
import ./recipes { Recipe }

// A hidden tab gets no frames, and a slow machine few, so no frame counts for longer than this.
const longest_frame_ms = 70.0

// Figures that changed on every frame couldn't be read.
const reading_interval_ms = 200.0

pub var readings: Readings? = none
pub var has_gpu: Bool? = none
pub var recipe = Recipe.pair
var pourings: u32 = 1
var screen: HTMLCanvasElement? = none

pub fn draw_on(canvas: HTMLCanvasElement) { @screen = canvas }

pub fn pour(chosen: Recipe) {
  @recipe = chosen
  @pourings += 1
}

// A browser may take its GPU away, as after a long sleep, and then have none for a while.
task find_gpu {
  loop {
    @has_gpu = await gpu.start()
    if @has_gpu == true {
      await gpu.lost()
      @has_gpu = none
    }

    await sleep(2s)
  }
}

// None of the dish is kept on the GPU, so it just waits while there isn't one.
task play {
  run while @screen is some(canvas)
  restart on @pourings

  var dish = Dish(@recipe, @pourings)
  var last_frame = await Window.next_frame(), steps_due = 0.5, next_reading = 0.0
  loop {
    now = await Window.next_frame()
    seconds = min(now - last_frame, longest_frame_ms) / 1000.0
    last_frame = now
    for stroke in hand.take_strokes() { dish.apply(stroke) }
    if @has_gpu != true { continue }

    steps_due += seconds * steps_per_second
    steps = steps_due.to_int_clamped(0, 100)
    steps_due -= F64(steps)
    dish.advance(steps)
    if now >= next_reading {
      @readings = dish.readings()
      next_reading = now + reading_interval_ms
    }

    graphics.resize_to_display(canvas)
    scene.draw(canvas, dish, hand.hovering, hand.tool)
  }
}
