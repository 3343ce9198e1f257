// The page's state, and the loop that steps the dish and draws it.
import browser
import gpu
import graphics
import widgets/toasts
import ./dish { Dish }
import ./grid
import ./hand
import ./history { History }
import ./look/scene { Overlay }
import ./notebook { Notebook }
import ./pacing { Pacer, Speed }
import ./probe { Letter }
import ./readings { Readings }
import ./recipes { Recipe }
import ./ruler

// Figures that changed on every frame couldn't be read.
const reading_interval_ms = 200.0

pub var readings: Readings? = none
pub var seconds = 0.0
pub var notebook = Notebook()
pub var ruler_reading: ruler.Reading? = none
pub var chart_history = History()
pub var has_gpu: Bool? = none
pub var is_paused = false
pub var speed = Speed.normal
pub var shows_tips = true

// The strength of the current, as a percentage of its usual one.
pub var stirring = 100

var recipe = Recipe.pair
var pourings: u32 = 1
var next_reading_ms = 0.0
var screen: HTMLCanvasElement? = none

pub fn draw_on(canvas: HTMLCanvasElement) { @screen = canvas }

pub fn toggle_pause() { @is_paused = not @is_paused }

pub fn toggle_tips() { @shows_tips = not @shows_tips }

pub fn run_at(chosen: Speed) { (@speed, @is_paused) = (chosen, false) }

pub fn stir(percent: Int) { @stirring = percent }

pub fn pour(chosen: Recipe) {
  @recipe = chosen
  @pourings += 1

  // A mixing that's still waiting for its frame was meant for the last dish.
  hand.cancel_mixing()
}

pub fn remove_probe(letter: Letter) { @notebook.remove_probe(letter) }

// A browser may take its GPU away, as after a long sleep, and then have none for a while.
task find_gpu {
  loop {
    @has_gpu = await gpu.start()
    if @has_gpu == true {
      await gpu.lost()
      @has_gpu = none
    }

    await sleep(2s)
  }
}

// None of the dish is kept on the GPU, so it just waits while there isn't one.
task play {
  run while @screen is some(canvas)
  restart on @pourings

  // A stroke can wipe out a tip or cover it, so no frame is drawn until the tips are found again.
  claim before scene.draw {
    after Dish.apply returned _ { Dish.find_tips returned _ }
  }

  // Nor is the fuel counted by where the pebbles were before the stroke.
  claim before Dish.readings {
    after Dish.apply returned _ { Dish.find_tips returned _ }
  }

  // A step can move the tips too.
  claim before scene.draw {
    after Notebook.step returned _ { Dish.find_tips returned _ }
  }

  // Every step is taken through the notebook, so the probes miss none.
  claim never uses Dish.step except [Notebook.step]

  var dish = start_dish(), pacer = Pacer {}
  var last_frame = await Window.next_frame()
  loop {
    now = await Window.next_frame()
    steps = pacer.steps_for(now - last_frame, @speed)
    last_frame = now
    do_deeds(edit dish)
    if @has_gpu != true { continue }

    run_dish(edit dish, if @is_paused { 0 } else { steps })
    along_ruler = hand.ruler?.read(dish)
    refresh_panel(dish, along_ruler, now)
    sample_chart(dish)
    draw(canvas, dish, along_ruler)
  }
}

fn start_dish() -> Dish {
  @chart_history = History()
  @next_reading_ms = 0.0
  @notebook.start_dish()
  Dish(@recipe, @pourings)
}

fn do_deeds(edit dish: Dish) {
  for deed in hand.take_deeds() {
    match deed {
      :stroke(stroke) => dish.apply(stroke)
      :set_probe(at) => set_probe(at, dish)
      :mix => dish.mix()
    }
  }
}

fn set_probe(at: grid.Index, dish: Dish) {
  if @notebook.set_probe(at, dish) is some(refusal) { toasts.show(refusal.reason, kind: :warning) }
}

// Even with no steps to take, the tips and the probes have to catch up with the deeds.
fn run_dish(edit dish: Dish, steps: Size) {
  dish.stir(F32(@stirring) / 100)
  for _ in 0..steps { @notebook.step(edit dish) }
  dish.find_tips()
  @notebook.glance(dish)
}

// The clock shows every frame, and so does a ruler that has moved. The rest wait their turn.
fn refresh_panel(dish: Dish, along_ruler: ruler.Reading?, now_ms: F64) {
  @seconds = dish.seconds()
  is_due = now_ms >= @next_reading_ms
  if is_due or along_ruler?.ruler != @ruler_reading?.ruler { @ruler_reading = along_ruler }
  if is_due {
    @readings = dish.readings()
    @next_reading_ms = now_ms + reading_interval_ms
  }
}

fn sample_chart(dish: Dish) {
  cell = grid.cell_at(hand.lens_at)
  if @chart_history.is_due(cell, dish.seconds()) {
    @chart_history.record(cell, dish.seconds(), dish.counts_at(hand.lens_at))
  }
}

fn draw(canvas: HTMLCanvasElement, dish: Dish, take along_ruler: ruler.Reading?) {
  graphics.resize_to_display(canvas)
  scene.draw(canvas, dish, Overlay {
    pointer: hand.hovering,
    tool: hand.tool,
    lens_at: hand.lens_at,
    shows_tips: @shows_tips,
    probes: @notebook.probes,
    ruler: along_ruler,
  })
}
