// Helpers for the tests that drive a dish without the page, and then the tests of the dish as a
// whole. Each subject's tests are in a file of their own, such as pebbles.tests or tips.tests.
import random
import shading { Vec2, vec2 }
import ./cell { Count, Form }
import ./liquid { poured }
import ./tools { Effect, Tool }

// A dish that holds this liquid, and nothing else.
pub fn dish_of(take liquid: Liquid) -> Dish {
  var dish = Dish(:single, 1)
  dish.liquid = liquid
  dish
}

// A dish with one straight gold front, which runs down the middle and is heading east.
pub fn straight_front(fuel: Count = full_fuel) -> Dish {
  var dish = dish_of(poured(place => {
    x = place.x
    Cell(if -4 < x < 0 { 9000 } else { 120 }, if -16 < x <= -4 { 9000 } else { 120 }, fuel: fuel)
  }))

  run_steps(edit dish, 10)
  dish
}

// One spiral with no stirring, as the page's second dish.
pub fn still_spiral() -> Dish {
  var dish = Dish(:single, 2)
  dish.stir(0)
  dish
}

pub fn press(edit dish: Dish, effect: Effect, at: Vec2) {
  dish.apply(Stroke { effect, from: at, to: at })
}

// Moves the pointer from one place to another in this many strokes.
pub fn drag_tool(edit dish: Dish, effect: Effect, from: Vec2, to: Vec2, moves: Int = 1) {
  places = List.filled_by(moves + 1, k => from.mix(to, F32(k) / F32(moves)))
  for k in 0..moves {
    dish.apply(Stroke { effect, from: places[k], to: places[k + 1] })
  }
}

// Takes these steps and then finds the tips, as a frame of the page does.
pub fn run_steps(edit dish: Dish, steps: Size) {
  for _ in 0..steps { dish.step() }
  dish.find_tips()
}

pub fn run_seconds(edit dish: Dish, seconds: Int) {
  for _ in 0..seconds * 15 { run_steps(edit dish, 4) }
}

// Finds the tips once a frame, as the page does. A frame has one step at Normal, and three at Fast.
pub fn run_to_step(edit dish: Dish, step: Int, steps_in_a_frame: Size = 1) {
  dish.find_tips()
  while dish.age < step { run_steps(edit dish, steps_in_a_frame) }
}

pub fn cells_of(dish: Dish) -> [Cell] { dish.liquid.cells }

pub fn sites_of(dish: Dish) -> [Site] { dish.sites }

pub fn tips_of(dish: Dish) -> [Tip] { dish.found }

pub fn cell_at(dish: Dish, place: Vec2) -> Cell { dish.liquid.cells[grid.cell_at(place)] }

pub fn cell_color(dish: Dish, place: Vec2) -> Form { cell_at(dish, place).color() }

test "passing waves take a place through the colors in order" {
  set_time_limit(120s)
  var dish = Dish(:pair, 1), changes = 0
  for _ in 0..140 {
    before = cell_color(dish, vec2(-60, 20))
    run_steps(edit dish, 4)
    after = cell_color(dish, vec2(-60, 20))
    expect after == before or after.prey() == before
    if after != before { changes += 1 }
  }

  expect changes >= 6
}

test "a dish stands up to a class that uses every tool everywhere, at full stirring" {
  set_time_limit(120s)
  var dish = Dish(:storm, 7), luck = random.new(7)
  dish.stir(2.5)
  for _ in 0..200 {
    [from, to] = List.filled_by(2, _ => vec2(F32(luck.float()), F32(luck.float())) * 300 - 150)
      else panic("there are two")
    tool = Tool.all[luck.below(Tool.all.size)]
    if tool.effect is some(effect) { dish.apply(Stroke { effect, from, to }) }
    run_steps(edit dish, 3)
  }

  for at, each in dish.liquid.cells {
    expect if grid.is_in_dish(at) { 9800 < each.molecules() < 10_200 } else { each == cell.dry }
  }
}

test "finding the tips at every step leaves the dish as finding them once at the end does" {
  var often = Dish(:pair, 1), once = Dish(:pair, 1)
  press(edit often, :pebble, vec2(20, 0))
  press(edit once, :pebble, vec2(20, 0))
  run_to_step(edit often, 70)
  run_steps(edit once, 70)
  expect often.liquid == once.liquid and often.marks() == once.marks()
  expect often.steps_taken() == 70 and once.steps_taken() == 70
}

// The number is a fingerprint of every cell, so a single molecule out of place changes it.
test "after a stroke of each tool, an unmixed storm has an exact count of everything in each cell" {
  set_time_limit(120s)
  var dish = Dish(:storm, 7), luck = random.new(7)
  for tool in Tool.all {
    [from, to] = List.filled_by(2, _ => vec2(F32(luck.float()), F32(luck.float())) * 120 - 60)
      else panic("there are two")
    if tool.effect is some(effect) { dish.apply(Stroke { effect, from, to }) }
    run_steps(edit dish, 15)
  }

  var fingerprint = 0
  for each in dish.liquid.cells {
    for count in [each.gold, each.rose, each.blue, each.fuel] {
      fingerprint = (fingerprint * 31 + count) % 1_000_000_007
    }
  }

  expect fingerprint == 695_918_254
}
