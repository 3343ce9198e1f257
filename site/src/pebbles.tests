// The tests of pebbles and walls in a dish. props.tests has the list that they're kept in.
import math { tau }
import shading { Vec2, vec2 }
import ./cell { Form }
import ./dish {
  Dish, cell_at, cell_color, cells_of, drag_tool, press, run_seconds, run_steps, sites_of,
  straight_front,
}
import ./grid
import ./tools { Effect, Stroke }

// Single pebbles.

test "a press drops one pebble where it's made, and none on that one or beyond the glass" {
  var dish = Dish(:single, 1)
  place = each(vec2(0.5, 0.29), vec2(-40.2, 17.7), vec2(0, -95.9))
  for at in [place, place + 1, vec2(98, 0)] { press(edit dish, :pebble, at) }
  [pebble] = dish.placed() else panic("there should be one pebble")
  expect (pebble.at - place).length() < 1
}

test "the picture hides the liquid under a pebble, until that very pebble is lifted" {
  (kept, lifted) = (vec2(0, 0), vec2(14, 0))
  var dish = Dish(:single, 1)
  for place in [kept, lifted] { press(edit dish, :pebble, place) }
  press(edit dish, :lift, lifted)
  dish.find_tips()
  expect dish.picture()[grid.cell_at(kept)] == 0 and dish.picture()[grid.cell_at(lifted)] != 0
}

test "a cell is seen to be covered as soon as a pebble lands, and clear as soon as it's lifted" {
  var dish = Dish(:single, 1)
  cells = grid.cells_near(vec2(20, 0), 9)
  press(edit dish, :pebble, vec2(20, 0))
  at_once = cells.map(at => dish.spot(at).sight)
  expect at_once.has(:covered) and at_once.has(:clear)
  dish.find_tips()
  expect cells.map(at => dish.spot(at).sight) == at_once
  press(edit dish, :lift, vec2(20, 0))
  expect cells.all(at => dish.spot(at).sight == :clear)
}

// Each tool would change the cells at this place, which is in the gold front.
const in_the_front = vec2(0, 0)

test "a cut or a drop of fuel leaves the liquid under a pebble alone, even in the same frame" {
  (effect, is_same_frame) = (each(Effect.cut, :fuel), each(false, true))
  var dish = straight_front(fuel: 1_000_000)
  before = copy cells_of(dish)
  press(edit dish, :pebble, in_the_front)
  if not is_same_frame { dish.find_tips() }
  press(edit dish, effect, in_the_front)
  expect grid.cells_near(in_the_front, 5).all(at => cells_of(dish)[at] == before[at])
  expect grid.cells_near(in_the_front, 9).any(at => cells_of(dish)[at] != before[at])
}

test "a cut or a drop of fuel reaches the liquid that a pebble was just lifted from" {
  var dish = straight_front(fuel: 1_000_000)
  press(edit dish, :pebble, in_the_front)
  dish.find_tips()
  before = cell_at(dish, in_the_front)
  press(edit dish, :lift, in_the_front)
  press(edit dish, each(Effect.cut, :fuel), in_the_front)
  expect cell_at(dish, in_the_front) != before
}

test "a spiral goes on turning around a pebble that's dropped on its tip" {
  set_time_limit(120s)
  var dish = Dish(:single, 1)
  press(edit dish, :pebble, vec2(0, 0))
  run_seconds(edit dish, 6)
  expect dish.marks().is_empty()
  ring = List.filled_by(63, k => cell_color(dish, shading.direction(F32(k) / 10) * 9))
  expect Form.all.all(form => ring.has(form))
}

// Walls.

// Whether two open neighbors lie on opposite sides of a border, so that molecules can hop across.
fn leaks(edit dish: Dish, is_inside: fn(Vec2) -> Bool) -> Bool {
  dish.find_tips()
  sites = sites_of(dish)
  for at, site in sites {
    if not site.is_open or not is_inside(grid.place_of(at)) { continue }
    for step in grid.around {
      if sites[at + step].is_open and not is_inside(grid.place_of(at + step)) { return true }
    }
  }

  false
}

fn leaks_across(edit dish: Dish, from: Vec2, to: Vec2) -> Bool {
  leaks(edit dish, place => (to - from).cross(place - from) > 0)
}

test "a quick drag lays a wall of pebbles that a front can't cross, until it's lifted" {
  is_lifted = each(false, true)
  var dish = straight_front()
  wall = Stroke { effect: :pebble, from: vec2(8, -200), to: vec2(8, 200) }
  dish.apply(wall)
  if is_lifted { dish.apply(Stroke { ..wall, effect: :lift }) }
  run_steps(edit dish, 90)

  // The liquid far from the front is getting ready to flash too, so compare with that.
  far_gold = cell_at(dish, vec2(60, 0)).gold
  crossed = List
    .filled_by(100, y => cell_at(dish, vec2(16, F32(y - 50))))
    .count(beyond => beyond.gold > far_gold + 100)
  expect crossed == if is_lifted { 100 } else { 0 }
}

test "a slanting wall meets the glass, so a speck on one side changes nothing on the other" {
  set_time_limit(120s)
  (from, to) = (vec2(95.8, 45.7), vec2(-106, -4.8))
  far_side =
    grid.cells_near(vec2(0, 0), 100).filter(at => (to - from).cross(grid.place_of(at) - from) > 0)
  [plain, specked] = [false, true].map(has_speck => {
    var dish = Dish(:single, 1)
    drag_tool(edit dish, :pebble, from, to)

    // It's near the wall's end, but too far off to reach over the wall by itself.
    if has_speck { press(edit dish, :speck, vec2(-90, 14)) }
    run_seconds(edit dish, 3)
    cells_of(dish).list()
  }) else panic("there are two")

  expect plain != specked
  expect far_side.count(at => plain[at] != specked[at]) == 0
}

test "a wall from rim to rim has no gap, at any angle and however fast it's dragged" {
  set_time_limit(120s)
  moves = each(1, 150)
  var dish = Dish(:single, 1), leaky = List<Int>()
  for k in 0..180 {
    along = shading.direction(F32(k) * tau / 180)
    middle = vec2(-along.y, along.x) * (shading.random(k) * 190 - 95)
    (from, to) = (middle - along * 110, middle + along * 110)
    drag_tool(edit dish, :pebble, from, to, moves: moves)
    if leaks_across(edit dish, from, to) { leaky.push(k) }
    drag_tool(edit dish, :lift, from, to)
    expect dish.placed().is_empty()
  }

  expect leaky == []
}

test "a wall has no gap where it meets a pebble that was there already" {
  set_time_limit(120s)
  (from, to) = (vec2(-110, 3), vec2(110, 3))
  var leaky = List<Int>()
  for k in 0..24 {
    var dish = Dish(:single, 1)
    press(edit dish, :pebble, vec2(F32(k), F32(k % 3) * 2))
    press(edit dish, :pebble, vec2(93, 3))
    expect leaks_across(edit dish, from, to)
    drag_tool(edit dish, :pebble, from, to)
    if leaks_across(edit dish, from, to) { leaky.push(k) }
  }

  expect leaky == []
}

test "a ring of pebbles has no gap where it ends" {
  set_time_limit(120s)
  var leaky = List<Int>()
  for radius in 20..44 {
    var dish = Dish(:single, 1)
    ring = List.filled_by(121, k => shading.direction(F32(k) * tau / 120) * F32(radius))
    for k in 0..120 { drag_tool(edit dish, :pebble, ring[k], ring[k + 1]) }
    if leaks(edit dish, place => place.length() < F32(radius)) { leaky.push(radius) }
  }

  expect leaky == []
}

test "in a dish that's full of pebbles, the oldest wall goes to make a whole new one" {
  var dish = Dish(:single, 1)
  for row in -6..=6 {
    drag_tool(edit dish, :pebble, vec2(-110, F32(row) * 14), vec2(110, F32(row) * 14))
  }

  expect dish.placed().size == 200
  expect leaks_across(edit dish, vec2(-110, -84), vec2(110, -84))
  expect not leaks_across(edit dish, vec2(-110, 84), vec2(110, 84))
}

test "a new wall stays whole where it runs through the oldest pebble of a dish that fills up" {
  (from, to) = (vec2(-110, 0), vec2(110, 0))
  var dish = Dish(:single, 1)
  press(edit dish, :pebble, vec2(-70, 0))
  for y in [-90, -72, -54, -36, -18, 18, 36, 54, 72, 90] {
    drag_tool(edit dish, :pebble, vec2(-110, F32(y)), vec2(110, F32(y)))
  }

  expect dish.placed().size < 200
  drag_tool(edit dish, :pebble, from, to, moves: each(1, 150))
  expect dish.placed().size == 200
  expect not leaks_across(edit dish, from, to)
}

test "however many walls cross each other, the three newest have no gap" {
  set_time_limit(120s)
  moves = each(1, 60)
  var dish = Dish(:single, 1), walls = List<(Vec2, Vec2)>(), leaky = List<Int>()
  for k in 0..50 {
    along = shading.direction(shading.random(k) * tau)
    middle = vec2(-along.y, along.x) * (shading.random(k + 100) * 150 - 75)
    walls.push((middle - along * 110, middle + along * 110))
    drag_tool(edit dish, :pebble, walls[k].0, walls[k].1, moves: moves)
    for (from, to) in walls[max(k - 2, 0)..] {
      if leaks_across(edit dish, from, to) { leaky.push(k) }
    }
  }

  expect dish.placed().size == 200
  expect leaky == []
}

test "the wall in Two gaps is open at its two gaps, and nowhere else" {
  dish = Dish(:gaps, 1)
  open = grid.cells_along(vec2(-22, -110), vec2(-22, 110), 1)
    .filter(at => sites_of(dish)[at].is_open)
    .map(at => grid.place_of(at).y)
  expect open.all(y => 18 < y.abs() < 32)
  expect open.any(y => y < 0) and open.any(y => y > 0)
}
