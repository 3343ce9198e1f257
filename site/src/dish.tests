import random
import shading { Vec2, vec2 }
import ./cell { Count, Form }
import ./tools { Tool }

fn Dish.cell_at(self, place: Vec2) -> Cell { @liquid.cells[grid.cell_at(place)] }

fn Dish.color_at(self, place: Vec2) -> Form { @cell_at(place).color() }

test "passing waves take a place through the colors in order" {
  set_time_limit(120s)
  var dish = Dish(:pair, 1), changes = 0
  for _ in 0..140 {
    before = dish.color_at(vec2(-60, 20))
    dish.advance(4)
    after = dish.color_at(vec2(-60, 20))
    expect after == before or after.prey() == before
    if after != before { changes += 1 }
  }

  expect changes >= 6
}

fn Dish.run(edit self, seconds: Int) {
  for _ in 0..seconds * 15 { @advance(4) }
}

// A dish with one straight gold front, which runs down the middle and is heading east.
fn straight_front(fuel: Count = cell.full_fuel) -> Dish {
  var dish = Dish(:single, 1)
  dish.liquid = Liquid(List.filled_by(grid.size, at => {
    x = grid.place_of(at).x
    if not grid.is_in_dish(at) { return cell.dry }
    Cell(if -4 < x < 0 { 9000 } else { 120 }, if -16 < x <= -4 { 9000 } else { 120 }, fuel: fuel)
  }))

  dish.advance(10)
  dish
}

const across_the_front = Stroke { tool: :cut, from: vec2(-20, 0), to: vec2(20, 0) }

test "a stroke breaks a front into a pair of spirals that turn opposite ways, and last" {
  set_time_limit(120s)
  var dish = straight_front()
  expect dish.marks().is_empty()
  dish.apply(across_the_front)
  dish.run(1)
  expect dish.marks().map(mark => (mark.at.y < 0, mark.spin))
    == [(true, :clockwise), (false, :counterclockwise)]

  // By now the current has carried them both away from the stroke.
  dish.run(9)
  [north, south] = dish.marks() else panic("there should be two tips")
  expect south.at.y - north.at.y > 10
  expect (north.spin, south.spin) == (:clockwise, :counterclockwise)
}

fn Dish.press(edit self, tool: Tool, at: Vec2) { @apply(Stroke { tool, from: at, to: at }) }

// How far east the gold front has come along this line.
fn Dish.front_at(self, y: F32) -> Int {
  List.filled_by(60, x => @color_at(vec2(F32(x), y))).find_last_where(color => color == :gold)
    else -1
}

test "a front falls behind under the lamp" {
  var dish = straight_front()
  dish.press(:lamp, vec2(5, 20))
  dish.advance(80)
  expect 0 < dish.front_at(20) < dish.front_at(-20) - 4
}

test "a quick drag lays a wall of pebbles that a front can't cross, until it's lifted" {
  is_lifted = each(false, true)
  var dish = straight_front()
  wall = Stroke { tool: :pebble, from: vec2(8, -200), to: vec2(8, 200) }
  dish.apply(wall)
  if is_lifted { dish.apply(Stroke { ..wall, tool: :lift }) }
  dish.advance(90)

  // The liquid far from the front is getting ready to flash too, so compare with that.
  far_gold = dish.cell_at(vec2(60, 0)).gold
  crossed = List
    .filled_by(100, y => dish.cell_at(vec2(16, F32(y - 50))))
    .count(beyond => beyond.gold > far_gold + 100)
  expect crossed == if is_lifted { 100 } else { 0 }
}

test "a speck flashes before the liquid around it" {
  var dish = straight_front()
  dish.press(:speck, vec2(60, 0))
  while dish.color_at(vec2(60, 0)) == :blue { dish.advance(4) }
  expect dish.age < 80 and dish.color_at(vec2(60, 20)) == :blue
}

test "without fuel, not even a cut converts anything" {
  var dish = straight_front(fuel: 0)
  before = dish.picture()
  dish.apply(across_the_front)
  expect dish.picture() == before
}

test "the current carries the tips along, and piles no liquid up" {
  set_time_limit(120s)
  var dish = Dish(:pair, 1)
  dish.run(1)
  before = dish.marks()
  dish.run(12)
  expect dish.marks().size == 2
  expect dish.marks().any(mark => before.all(start => (mark.at - start.at).length() > 8))
  for at in grid.cells_near(vec2(0, 0), 100) {
    expect 9800 < dish.liquid.cells[at].molecules() < 10_200
  }
}

test "in still liquid a tip stays on a small circle" {
  set_time_limit(120s)
  var dish = Dish(:pair, 1)
  dish.stir(0)
  dish.run(3)
  before = dish.marks()
  dish.run(10)
  expect dish.marks().size == 2
  expect dish.marks().all(mark => before.any(start => (mark.at - start.at).length() < 4))
}

test "each recipe settles into the spirals that it was poured with" {
  set_time_limit(120s)
  (recipe, spirals) = each((Recipe.rings, 0), (:single, 1), (:gaps, 0), (:storm, 16))
  var dish = Dish(recipe, 1)
  dish.run(4)
  expect dish.marks().size == spirals
}

test "a stroke that takes half a second makes a pair too" {
  set_time_limit(120s)
  way = each(1, -1)
  var dish = straight_front()
  for k in -15..15 {
    dish.apply(Stroke { tool: :cut, from: vec2(F32(k * way), 0), to: vec2(F32((k + 1) * way), 0) })
    dish.advance(1)
  }

  dish.run(5)
  expect dish.marks().size == 2
}

test "a spiral goes on turning around a pebble that's dropped on its tip" {
  set_time_limit(120s)
  var dish = Dish(:single, 1)
  dish.press(:pebble, vec2(0, 0))
  dish.run(6)
  expect dish.marks().is_empty()
  ring = List.filled_by(63, k => dish.color_at(shading.direction(F32(k) / 10) * 9))
  expect Form.all.all(form => ring.has(form))
}

test "a dish stands up to a class that uses every tool everywhere, at full stirring" {
  set_time_limit(120s)
  var dish = Dish(:storm, 7), luck = random.new(7)
  dish.stir(2.5)
  for _ in 0..200 {
    [from, to] = List.filled_by(2, _ => vec2(F32(luck.float()), F32(luck.float())) * 300 - 150)
      else panic("there are two")
    dish.apply(Stroke { tool: Tool.all[luck.below(Tool.all.size)], from, to })
    dish.advance(3)
  }

  for at, each in dish.liquid.cells {
    expect if grid.is_in_dish(at) { 9800 < each.molecules() < 10_200 } else { each == cell.dry }
  }
}
