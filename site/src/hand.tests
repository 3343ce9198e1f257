import random
import test_tabs { BrowserTab, TestColor, css, wait }
import ./cell { Form }
import ./dish { Dish, run_steps }
import ./grid
import ./looking {
  charted, color_at, colors_at, drag, is_stone, look, open_paused, pixel_of, point_at, use_tool,
}
import ./sunflower { golden_angle }

with test_tabs

// Which of these places have a pebble over them.
fn covered(tab: BrowserTab, places: [Vec2]) -> List<Bool> {
  look(tab)
  places.map(place => is_stone(color_at(tab, place)))
}

test "a drag follows the pointer's path round a corner" {
  set_time_limit(480s)
  tab = open_paused(pouring: "A pair", tool: "Pebble")
  places = [vec2(-30, -40), vec2(0, 0), vec2(-30, 0)]
  expect covered(tab, places) == [false, false, false]

  point_at(tab, vec2(-60, -40))
  tab.pointer_down()
  point_at(tab, vec2(0, -40))
  point_at(tab, vec2(0, 40))
  tab.pointer_up()
  expect covered(tab, places) == [true, true, false]
}

// The panel's row, if it has one.
fn under_pebbles(tab: BrowserTab) -> Text? {
  wait(300ms)
  try tab.texts(css("#fuel dl div")).first_where(row => row.starts_with("Under pebbles"))
}

// What that says of a single pebble at (-40, 0).
const one_pebble = "Under pebbles 0.5%"

test "the right button drops no pebble" {
  set_time_limit(480s)
  tab = open_paused(pouring: "A pair", tool: "Pebble")
  point_at(tab, vec2(-40, 0))
  tab.right_click(css("canvas"))
  point_at(tab, vec2(40, 0))
  expect under_pebbles(tab) is none

  drag(tab, vec2(-40, 0), vec2(-40, 0))
  expect under_pebbles(tab) == one_pebble
}

test "a pointer that's canceled leaves one pebble, and adds none when it moves on" {
  set_time_limit(480s)
  tab = open_paused(pouring: "A pair", tool: "Pebble")
  (x, y) = pixel_of(tab, vec2(-40, 0))
  tab.finger_down(css("canvas"), x, y)
  tab.cancel_touch()
  expect under_pebbles(tab) == one_pebble

  // A test's finger can't move once it's canceled, so the mouse stands in for it.
  tab.click("A pair")
  point_at(tab, vec2(-40, 0))
  tab.pointer_down()
  tab.fire_event(css("canvas"), "pointercancel")
  point_at(tab, vec2(40, 0))
  expect under_pebbles(tab) == one_pebble
}

// This moves the mouse to the middle of the dish, with no button down and no word of a release.
fn lose_the_release(tab: BrowserTab) { tab.fire_event(css("canvas"), "pointermove") }

test "a stroke ends when the mouse moves with no button down" {
  set_time_limit(480s)
  tab = open_paused(pouring: "A pair", tool: "Pebble")
  point_at(tab, vec2(-40, 0))
  tab.pointer_down()
  lose_the_release(tab)
  point_at(tab, vec2(40, 0))
  expect under_pebbles(tab) == one_pebble
}

fn height_for(dish: Dish, place: Vec2, form: Form) -> Text {
  (80.0 - F64(dish.counts_at(place)[Int(form)]) * 0.008).to_fixed(1)
}

test "the lens follows a drag, and so does the chart" {
  set_time_limit(480s)
  (from, to) = (vec2(-40, 0), vec2(40, 0))
  tab = open_paused(pouring: "A pair", tool: "Lens")
  spots = List.filled_by(12, k => to + shading.direction(F32(k)) * F32(k * 3))
  [pressed_at_end, pressed_at_start, dragged] = [(to, to), (from, from), (from, to)].map(
    ((start, end)) => {
      drag(tab, start, end)
      look(tab)
      spots.map(spot => color_at(tab, spot))
    }
  ) else panic("there are three")

  expect dragged == pressed_at_end and dragged != pressed_at_start

  // The chart takes a sample at every fourth step. This is the second dish that's been poured.
  tab.click("Normal")
  wait(1s)
  var dish = Dish(:pair, 2)
  lines = Form.all.map(form => charted(tab, form))
  expect lines[0].size >= 15
  for k in 0..lines[0].size {
    for form in Form.all { expect lines[Int(form)][k] == height_for(dish, to, form) }
    run_steps(edit dish, 4)
  }
}

type Step = move | press_or_let_go | right_click | cancel | lose_release

// In a paused dish the chart shows where the lens is, so it tells which steps made a stroke.
test "whatever the mouse does, it works a tool just while its main button is held" {
  set_time_limit(480s)
  tab = open_paused(pouring: "A pair", tool: "Lens")
  dish = Dish(:pair, 2)
  var luck = random.new(1), pointer = vec2(0, 0), lens = vec2(0, 0)
  var is_down = false, is_drawing = false
  point_at(tab, pointer)
  for _ in 0..100 {
    match Step.all[luck.below(Step.all.size)] {
      :move => {}
      :press_or_let_go => {
        if is_down { tab.pointer_up() } else { tab.pointer_down() }
        (is_down, is_drawing) = (not is_down, not is_down)
      }
      :right_click => if not is_down { tab.right_click(css("canvas")) }
      :cancel => {
        tab.fire_event(css("canvas"), "pointercancel")
        is_drawing = false
      }
      :lose_release => {
        lose_the_release(tab)
        is_drawing = false
      }
    }

    pointer = grid.place_of(grid.cell_at(vec2(F32(luck.float()), F32(luck.float())) * 120 - 60))
    point_at(tab, pointer)
    if is_drawing { lens = pointer }
    wait(40ms)
    for form in Form.all { expect charted(tab, form) == [height_for(dish, lens, form)] }
  }
}

// The chart's caption and its lines.
fn chart(tab: BrowserTab) -> (Text, List<List<Text>>) {
  wait(100ms)
  (tab.texts(css("#chart small"))[0], Form.all.map(form => charted(tab, form)))
}

// Some colors from all over the dish, which change if the lens moves.
fn glimpse(tab: BrowserTab) -> List<TestColor> {
  look(tab)
  colors_at(tab, List.filled_by(16, k => shading.direction(F32(k) * golden_angle) * F32(k * 6)))
}

test "a press beyond the rim leaves the lens and the chart alone, until it's dragged into the dish" {
  set_time_limit(480s)
  tab = open_paused(width: 1366, pouring: "A pair", tool: "Lens")
  drag(tab, vec2(30, 0), vec2(30, 0))
  tab.click("Normal")
  wait(3s)
  tab.click("Pause")
  (before, picture) = (chart(tab), glimpse(tab))
  expect before.0.starts_with("The cell at (30.0, 0.0).") and before.1[0].size > 40

  for place in [vec2(125, -100), vec2(100, 0)] {
    drag(tab, place, place)
    expect chart(tab) == before and glimpse(tab) == picture
  }

  drag(tab, vec2(125, -100), vec2(-40, 0))
  expect chart(tab).0.starts_with("The cell at (-40.0, 0.0).") and glimpse(tab) != picture
}

test "the lens works over a pebble, and stays at the last cell when it's dragged past the rim" {
  set_time_limit(480s)
  tab = open_paused(width: 1366, pouring: "A pair", tool: "Pebble")
  drag(tab, vec2(40, 0), vec2(40, 0))
  use_tool(tab, "Lens", vec2(40, 0))
  expect chart(tab).0.starts_with("The cell at (40.0, 0.0).")

  tab.pointer_down()
  for x in [95.3, 95.8, 120.0] { point_at(tab, vec2(F32(x), 0)) }
  tab.pointer_up()
  expect chart(tab).0.starts_with("The cell at (95.0, 0.0).")
}
