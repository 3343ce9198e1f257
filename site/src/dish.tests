import math { tau }
import random
import shading { Vec2, vec2 }
import ./cell { Count, Form }
import ./liquid { poured }
import ./tips { full_cycles }
import ./tools { Tool }

// A dish that holds this liquid, and nothing else.
pub fn dish_of(take liquid: Liquid) -> Dish {
  var dish = Dish(:single, 1)
  dish.liquid = liquid
  dish
}

// A dish with one straight gold front, which runs down the middle and is heading east.
pub fn straight_front(fuel: Count = full_fuel) -> Dish {
  var dish = dish_of(poured(place => {
    x = place.x
    Cell(if -4 < x < 0 { 9000 } else { 120 }, if -16 < x <= -4 { 9000 } else { 120 }, fuel: fuel)
  }))

  dish.advance(10)
  dish
}

// One spiral with no stirring, as the page's second dish.
pub fn still_spiral() -> Dish {
  var dish = Dish(:single, 2)
  dish.stir(0)
  dish
}

pub fn press(edit dish: Dish, tool: Tool, at: Vec2) {
  dish.apply(Stroke { tool, from: at, to: at })
}

// Moves the pointer from one place to another in this many strokes.
pub fn drag_tool(edit dish: Dish, tool: Tool, from: Vec2, to: Vec2, moves: Int = 1) {
  places = List.filled_by(moves + 1, k => from.mix(to, F32(k) / F32(moves)))
  for k in 0..moves {
    dish.apply(Stroke { tool, from: places[k], to: places[k + 1] })
  }
}

pub fn run_seconds(edit dish: Dish, seconds: Int) {
  for _ in 0..seconds * 15 { dish.advance(4) }
}

// Finds the tips once a frame, as the page does. A frame has one step at Normal, and three at Fast.
pub fn run_to_step(edit dish: Dish, step: Int, steps_in_a_frame: Size = 1) {
  dish.advance(0)
  while dish.age < step { dish.advance(steps_in_a_frame) }
}

pub fn cells_of(dish: Dish) -> [Cell] { dish.liquid.cells }

pub fn sites_of(dish: Dish) -> [Site] { dish.sites }

pub fn cell_at(dish: Dish, place: Vec2) -> Cell { dish.liquid.cells[grid.cell_at(place)] }

pub fn cell_color(dish: Dish, place: Vec2) -> Form { cell_at(dish, place).color() }

test "passing waves take a place through the colors in order" {
  set_time_limit(120s)
  var dish = Dish(:pair, 1), changes = 0
  for _ in 0..140 {
    before = cell_color(dish, vec2(-60, 20))
    dish.advance(4)
    after = cell_color(dish, vec2(-60, 20))
    expect after == before or after.prey() == before
    if after != before { changes += 1 }
  }

  expect changes >= 6
}

const across_the_front = Stroke { tool: :cut, from: vec2(-20, 0), to: vec2(20, 0) }

test "a stroke breaks a front into a pair of spirals that turn opposite ways, and last" {
  set_time_limit(120s)
  var dish = straight_front()
  expect dish.marks().is_empty()
  dish.apply(across_the_front)
  run_seconds(edit dish, 1)
  expect dish.marks().map(mark => (mark.at.y < 0, mark.spin))
    == [(true, :clockwise), (false, :counterclockwise)]

  // By now the current has carried them both away from the stroke.
  run_seconds(edit dish, 9)
  [north, south] = dish.marks() else panic("there should be two tips")
  expect south.at.y - north.at.y > 10
  expect (north.spin, south.spin) == (:clockwise, :counterclockwise)
}

// How far east the gold front has come along this line.
fn Dish.front_at(self, y: F32) -> Int {
  List
      .filled_by(60, x => cell_color(self, vec2(F32(x), y)))
      .find_last_where(color => color == :gold)
    else -1
}

test "a front falls behind under the lamp" {
  var dish = straight_front()
  press(edit dish, :lamp, vec2(5, 20))
  dish.advance(80)
  expect 0 < dish.front_at(20) < dish.front_at(-20) - 4
}

test "a quick drag lays a wall of pebbles that a front can't cross, until it's lifted" {
  is_lifted = each(false, true)
  var dish = straight_front()
  wall = Stroke { tool: :pebble, from: vec2(8, -200), to: vec2(8, 200) }
  dish.apply(wall)
  if is_lifted { dish.apply(Stroke { ..wall, tool: :lift }) }
  dish.advance(90)

  // The liquid far from the front is getting ready to flash too, so compare with that.
  far_gold = cell_at(dish, vec2(60, 0)).gold
  crossed = List
    .filled_by(100, y => cell_at(dish, vec2(16, F32(y - 50))))
    .count(beyond => beyond.gold > far_gold + 100)
  expect crossed == if is_lifted { 100 } else { 0 }
}

// Whether two open neighbors lie on opposite sides of a border, so that molecules can hop across.
fn Dish.leaks(edit self, is_inside: fn(Vec2) -> Bool) -> Bool {
  @advance(0)
  for at, site in @sites {
    if not site.is_open or not is_inside(grid.place_of(at)) { continue }
    for step in grid.around {
      if @sites[at + step].is_open and not is_inside(grid.place_of(at + step)) { return true }
    }
  }

  false
}

fn Dish.leaks_across(edit self, from: Vec2, to: Vec2) -> Bool {
  @leaks(place => (to - from).cross(place - from) > 0)
}

test "a slanting wall meets the glass, so a speck on one side changes nothing on the other" {
  set_time_limit(120s)
  (from, to) = (vec2(95.8, 45.7), vec2(-106, -4.8))
  far_side =
    grid.cells_near(vec2(0, 0), 100).filter(at => (to - from).cross(grid.place_of(at) - from) > 0)
  [plain, specked] = [false, true].map(has_speck => {
    var dish = Dish(:single, 1)
    drag_tool(edit dish, :pebble, from, to)

    // It's near the wall's end, but too far off to reach over the wall by itself.
    if has_speck { press(edit dish, :speck, vec2(-90, 14)) }
    run_seconds(edit dish, 3)
    dish.liquid.cells
  }) else panic("there are two")

  expect plain != specked
  expect far_side.count(at => plain[at] != specked[at]) == 0
}

test "a wall from rim to rim has no gap, at any angle and however fast it's dragged" {
  set_time_limit(120s)
  moves = each(1, 150)
  var dish = Dish(:single, 1), leaky = List<Int>()
  for k in 0..180 {
    along = shading.direction(F32(k) * tau / 180)
    middle = vec2(-along.y, along.x) * (shading.random(k) * 190 - 95)
    (from, to) = (middle - along * 110, middle + along * 110)
    drag_tool(edit dish, :pebble, from, to, moves: moves)
    if dish.leaks_across(from, to) { leaky.push(k) }
    drag_tool(edit dish, :lift, from, to)
    expect dish.placed().is_empty()
  }

  expect leaky == []
}

test "a wall has no gap where it meets a pebble that was there already" {
  set_time_limit(120s)
  (from, to) = (vec2(-110, 3), vec2(110, 3))
  var leaky = List<Int>()
  for k in 0..24 {
    var dish = Dish(:single, 1)
    press(edit dish, :pebble, vec2(F32(k), F32(k % 3) * 2))
    press(edit dish, :pebble, vec2(93, 3))
    expect dish.leaks_across(from, to)
    drag_tool(edit dish, :pebble, from, to)
    if dish.leaks_across(from, to) { leaky.push(k) }
  }

  expect leaky == []
}

test "a ring of pebbles has no gap where it ends" {
  set_time_limit(120s)
  var leaky = List<Int>()
  for radius in 20..44 {
    var dish = Dish(:single, 1)
    ring = List.filled_by(121, k => shading.direction(F32(k) * tau / 120) * F32(radius))
    for k in 0..120 { drag_tool(edit dish, :pebble, ring[k], ring[k + 1]) }
    if dish.leaks(place => place.length() < F32(radius)) { leaky.push(radius) }
  }

  expect leaky == []
}

test "in a dish that's full of pebbles, the oldest wall goes to make a whole new one" {
  var dish = Dish(:single, 1)
  for row in -6..=6 {
    drag_tool(edit dish, :pebble, vec2(-110, F32(row) * 14), vec2(110, F32(row) * 14))
  }

  expect dish.placed().size == 200
  expect dish.leaks_across(vec2(-110, -84), vec2(110, -84))
  expect not dish.leaks_across(vec2(-110, 84), vec2(110, 84))
}

test "a new wall stays whole where it runs through the oldest pebble of a dish that fills up" {
  (from, to) = (vec2(-110, 0), vec2(110, 0))
  var dish = Dish(:single, 1)
  press(edit dish, :pebble, vec2(-70, 0))
  for y in [-90, -72, -54, -36, -18, 18, 36, 54, 72, 90] {
    drag_tool(edit dish, :pebble, vec2(-110, F32(y)), vec2(110, F32(y)))
  }

  expect dish.placed().size < 200
  drag_tool(edit dish, :pebble, from, to, moves: each(1, 150))
  expect dish.placed().size == 200
  expect not dish.leaks_across(from, to)
}

test "however many walls cross each other, the three newest have no gap" {
  set_time_limit(120s)
  moves = each(1, 60)
  var dish = Dish(:single, 1), walls = List<(Vec2, Vec2)>(), leaky = List<Int>()
  for k in 0..50 {
    along = shading.direction(shading.random(k) * tau)
    middle = vec2(-along.y, along.x) * (shading.random(k + 100) * 150 - 75)
    walls.push((middle - along * 110, middle + along * 110))
    drag_tool(edit dish, :pebble, walls[k].0, walls[k].1, moves: moves)
    for (from, to) in walls[max(k - 2, 0)..] {
      if dish.leaks_across(from, to) { leaky.push(k) }
    }
  }

  expect dish.placed().size == 200
  expect leaky == []
}

test "the wall in Two gaps is open at its two gaps, and nowhere else" {
  dish = Dish(:gaps, 1)
  open = grid.cells_along(vec2(-22, -110), vec2(-22, 110), 1)
    .filter(at => dish.sites[at].is_open)
    .map(at => grid.place_of(at).y)
  expect open.all(y => 18 < y.abs() < 32)
  expect open.any(y => y < 0) and open.any(y => y > 0)
}

test "the picture hides the liquid under a pebble, until that very pebble is lifted" {
  (kept, lifted) = (vec2(0, 0), vec2(14, 0))
  var dish = Dish(:single, 1)
  for place in [kept, lifted] { press(edit dish, :pebble, place) }
  press(edit dish, :lift, lifted)
  dish.advance(0)
  expect dish.picture()[grid.cell_at(kept)] == 0 and dish.picture()[grid.cell_at(lifted)] != 0
}

test "a press drops one pebble where it's made, and none on that one or beyond the glass" {
  var dish = Dish(:single, 1)
  place = each(vec2(0.5, 0.29), vec2(-40.2, 17.7), vec2(0, -95.9))
  for at in [place, place + 1, vec2(98, 0)] { press(edit dish, :pebble, at) }
  [pebble] = dish.placed() else panic("there should be one pebble")
  expect (pebble.at - place).length() < 1
}

// Each tool would change the cells at this place, which is in the gold front.
const in_the_front = vec2(0, 0)

test "a cut or a drop of fuel leaves the liquid under a pebble alone, even in the same frame" {
  (tool, is_same_frame) = (each(Tool.cut, :fuel), each(false, true))
  var dish = straight_front(fuel: 1_000_000)
  before = copy dish.liquid.cells
  press(edit dish, :pebble, in_the_front)
  if not is_same_frame { dish.advance(0) }
  press(edit dish, tool, in_the_front)
  expect grid.cells_near(in_the_front, 5).all(at => dish.liquid.cells[at] == before[at])
  expect grid.cells_near(in_the_front, 9).any(at => dish.liquid.cells[at] != before[at])
}

test "a cut or a drop of fuel reaches the liquid that a pebble was just lifted from" {
  var dish = straight_front(fuel: 1_000_000)
  press(edit dish, :pebble, in_the_front)
  dish.advance(0)
  before = cell_at(dish, in_the_front)
  press(edit dish, :lift, in_the_front)
  press(edit dish, each(Tool.cut, :fuel), in_the_front)
  expect cell_at(dish, in_the_front) != before
}

test "a speck flashes before the liquid around it" {
  var dish = straight_front()
  press(edit dish, :speck, vec2(60, 0))
  while cell_color(dish, vec2(60, 0)) == :blue { dish.advance(4) }
  expect dish.age < 80 and cell_color(dish, vec2(60, 20)) == :blue
}

test "without fuel, not even a cut converts anything" {
  var dish = straight_front(fuel: 0)
  before = dish.picture()
  dish.apply(across_the_front)
  expect dish.picture() == before
}

test "a cut or a drag of fuel reaches all the cells that it passes, and no others" {
  (tool, reach) = each((Tool.cut, F32(9)), (:fuel, 24))
  (from, to) = (vec2(-30, 10), vec2(60, -70))
  before = Cell(5000, 3000, fuel: 100_000)
  var dish = dish_of(poured(_ => before))
  drag_tool(edit dish, tool, from, to)
  for at in grid.cells_near(vec2(0, 0), 100) {
    distance = grid.distance_to_line(grid.place_of(at), from, to)
    if distance < reach - 0.1 { expect dish.liquid.cells[at] != before }
    if distance >= reach { expect dish.liquid.cells[at] == before }
  }

  expect cell_at(dish, from)
    == if tool == :cut { Cell(120, 120, fuel: 100_000 - 2 * 4880 - 2880) } else { Cell(5000, 3000) }
}

test "the current carries the tips along, and piles no liquid up" {
  set_time_limit(120s)
  var dish = Dish(:pair, 1)
  run_seconds(edit dish, 1)
  before = dish.marks()
  run_seconds(edit dish, 12)
  expect dish.marks().size == 2
  expect dish.marks().any(mark => before.all(start => (mark.at - start.at).length() > 8))
  for at in grid.cells_near(vec2(0, 0), 100) {
    expect 9800 < dish.liquid.cells[at].molecules() < 10_200
  }
}

test "the eddies shift as time passes, and stop as soon as the stirring does" {
  var dish = Dish(:single, 1)
  at_first = copy dish.sites
  run_seconds(edit dish, 1)
  expect dish.sites != at_first
  dish.stir(0)
  dish.advance(0)
  expect dish.sites.all(site => site.swirl == 0)
}

test "in still liquid a tip stays on a small circle" {
  set_time_limit(120s)
  var dish = Dish(:pair, 1)
  dish.stir(0)
  run_seconds(edit dish, 3)
  before = dish.marks()
  run_seconds(edit dish, 10)
  expect dish.marks().size == 2
  expect dish.marks().all(mark => before.any(start => (mark.at - start.at).length() < 4))
}

test "each recipe settles into the spirals that it was poured with" {
  set_time_limit(120s)
  (recipe, spirals) = each((Recipe.rings, 0), (:single, 1), (:gaps, 0), (:storm, 16))
  var dish = Dish(recipe, 1)
  run_seconds(edit dish, 4)
  expect dish.marks().size == spirals
}

test "each mark in a storm is beside three cells of three colors, and turns from rose to gold" {
  var dish = Dish(:storm, 3)
  dish.advance(20)
  expect dish.marks().size == 16 and dish.corners().size == 16
  for k, corner in dish.corners() {
    [gold, rose, _] = Form.all.map(form => {
      at = grid.cells_near(corner.at, 0.58)
          .first_where(near => dish.liquid.cells[near].color() == form)
        else panic("a color is missing")
      grid.place_of(at) - corner.at
    }) else panic("there are three")

    mark = dish.marks()[k]
    expect (mark.at - corner.at).length() < 1.001 and mark.spin == corner.spin
    expect (mark.spin == :clockwise) == (rose.cross(gold) > 0)
  }
}

test "Last drops has its tips traced until it fades, and then only where fuel is added" {
  set_time_limit(480s)
  var dish = Dish(:dregs, 1)
  run_seconds(edit dish, 60)
  expect dish.readings().supply == :low and not dish.marks().is_empty()
  expect dish.corners().map(mark => mark.at) == full_cycles(dish, 0)

  // The colors still make full cycles, though they're too dark to see.
  run_seconds(edit dish, 30)
  expect dish.readings().supply == :spent and not full_cycles(dish, 0).is_empty()
  expect (dish.marks().size, dish.corners().size, dish.paths().size) == (0, 0, 0)
  expect (dish.readings().clockwise, dish.readings().counterclockwise) == (0, 0)

  run_seconds(edit dish, 20)
  press(edit dish, :fuel, vec2(-50, 50))
  run_seconds(edit dish, 7)
  expect dish.corners().map(mark => mark.at) == full_cycles(dish, 15_000, least_gap: 51)
  expect not dish.marks().is_empty()
  expect dish.marks().all(mark => (mark.at - vec2(-50, 50)).length() <= 60)
}

test "with five walls, the fuel runs low when its figure reaches an eighth" {
  set_time_limit(960s)
  var dish = Dish(:pair, 1)
  for x in -60..=60 by 30 {
    drag_tool(edit dish, :pebble, vec2(F32(x), -104), vec2(F32(x), 104))
  }

  dish.advance(0)
  shut_in = dish.readings().fuel_under_pebbles
  while dish.readings().supply == :plenty { dish.advance(12) }
  expect 12.45 < dish.readings().fuel_percent() < 12.5
  expect shut_in > 0 and dish.readings().fuel_under_pebbles == shut_in
}

test "a stroke that takes half a second makes a pair too" {
  set_time_limit(120s)
  way = each(1, -1)
  var dish = straight_front()
  for k in -15..15 {
    dish.apply(Stroke { tool: :cut, from: vec2(F32(k * way), 0), to: vec2(F32((k + 1) * way), 0) })
    dish.advance(1)
  }

  run_seconds(edit dish, 5)
  expect dish.marks().size == 2
}

test "a spiral goes on turning around a pebble that's dropped on its tip" {
  set_time_limit(120s)
  var dish = Dish(:single, 1)
  press(edit dish, :pebble, vec2(0, 0))
  run_seconds(edit dish, 6)
  expect dish.marks().is_empty()
  ring = List.filled_by(63, k => cell_color(dish, shading.direction(F32(k) / 10) * 9))
  expect Form.all.all(form => ring.has(form))
}

test "a dish stands up to a class that uses every tool everywhere, at full stirring" {
  set_time_limit(120s)
  var dish = Dish(:storm, 7), luck = random.new(7)
  dish.stir(2.5)
  for _ in 0..200 {
    [from, to] = List.filled_by(2, _ => vec2(F32(luck.float()), F32(luck.float())) * 300 - 150)
      else panic("there are two")
    dish.apply(Stroke { tool: Tool.all[luck.below(Tool.all.size)], from, to })
    dish.advance(3)
  }

  for at, each in dish.liquid.cells {
    expect if grid.is_in_dish(at) { 9800 < each.molecules() < 10_200 } else { each == cell.dry }
  }
}

test "steps that are taken one by one leave the dish as the same number at once do" {
  var singly = Dish(:pair, 1), at_once = Dish(:pair, 1)
  press(edit singly, :pebble, vec2(20, 0))
  press(edit at_once, :pebble, vec2(20, 0))
  for _ in 0..70 { singly.step() }
  singly.advance(0)
  at_once.advance(70)
  expect singly.liquid == at_once.liquid and singly.marks() == at_once.marks()
  expect singly.steps_taken() == 70
}

test "a cell is seen to be covered as soon as a pebble lands, and clear as soon as it's lifted" {
  var dish = Dish(:single, 1)
  cells = grid.cells_near(vec2(20, 0), 9)
  press(edit dish, :pebble, vec2(20, 0))
  at_once = cells.map(at => dish.spot(at).sight)
  expect at_once.has(:covered) and at_once.has(:clear)
  dish.advance(0)
  expect cells.map(at => dish.spot(at).sight) == at_once
  press(edit dish, :lift, vec2(20, 0))
  expect cells.all(at => dish.spot(at).sight == :clear)
}

// The number is what this gave before there was a Mix button.
test "a dish that nobody mixes runs exactly as it always has" {
  set_time_limit(120s)
  var dish = Dish(:storm, 7), luck = random.new(7)
  for tool in Tool.all {
    [from, to] = List.filled_by(2, _ => vec2(F32(luck.float()), F32(luck.float())) * 120 - 60)
      else panic("there are two")
    dish.apply(Stroke { tool, from, to })
    dish.advance(15)
  }

  var fingerprint = 0
  for each in dish.liquid.cells {
    for count in [each.gold, each.rose, each.blue, each.fuel] {
      fingerprint = (fingerprint * 31 + count) % 1_000_000_007
    }
  }

  expect fingerprint == 695_918_254
}

// Whether the line that's drawn behind a mark runs unbroken back to this time, and no further.
fn Dish.traces_back(self, mark: Mark, seconds: F64) -> Bool {
  pieces = @paths()
  var first = pieces.find_last_where(
    piece => piece.spin == mark.spin and (piece.to - mark.at).length() < 0.6
  ) else return false

  while first > 0 and pieces[first - 1].to == pieces[first].from { first -= 1 }
  (@seconds() - 60.0 * F64(1 - pieces[first].freshness) - seconds).abs() <= 0.5
}

test "a spiral under the light builds up its orbit, and a distant tip's path isn't joined on" {
  set_time_limit(480s)
  pace = each(Size(1), 3)
  var dish = still_spiral()
  press(edit dish, :lamp, vec2(0, 0))
  run_to_step(edit dish, 61 * 60, steps_in_a_frame: pace)
  expect dish.marks().size == 1 and dish.traces_back(dish.marks()[0], 16.7)
}

test "a stirred spiral keeps its path when the light is put on it" {
  set_time_limit(480s)
  var dish = Dish(:single, 2)
  run_to_step(edit dish, 5 * 60)
  press(edit dish, :lamp, vec2(0, 0))
  run_to_step(edit dish, 20 * 60)
  expect dish.marks().size == 1 and dish.traces_back(dish.marks()[0], 0.0)
  run_to_step(edit dish, 58 * 60)
  expect dish.marks().size == 1 and dish.traces_back(dish.marks()[0], 39.7)
}

fn Dish.mark_at(self, place: Vec2) -> Mark {
  @marks().first_where(mark => (mark.at - place).length() < 0.1) else panic("no tip is there")
}

test "a tip that hard stirring moves six cells in a step keeps its path" {
  set_time_limit(960s)
  var dish = Dish(:single, 2)
  dish.stir(2.5)
  run_to_step(edit dish, 13_691)
  expect dish.mark_at(vec2(-35.9, 24.9)).spin == :counterclockwise
  dish.advance(1)
  moved = dish.mark_at(vec2(-39.1, 30))
  expect moved.spin == :counterclockwise and dish.traces_back(moved, 205.1)
}

// The number is what this gave when any three colors made a tip, however nearly alike their cells.
test "unmixed, Last drops has the same tips at every step as it always has, until it fades" {
  set_time_limit(480s)
  var dish = Dish(:dregs, 2), fingerprint = 0
  for _ in 0..90 * 60 {
    dish.advance(1)
    for tip in dish.found {
      for number in [dish.age, tip.corner.first, tip.corner.second, Int(tip.spin)] {
        fingerprint = (fingerprint * 31 + number) % 1_000_000_007
      }
    }
  }

  expect dish.readings().supply == :spent and dish.marks().is_empty()
  expect fingerprint == 923_141_207
}
