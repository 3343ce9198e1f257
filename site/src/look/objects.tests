import math { tau }
import shading { direction, random, vec2 }
import test_tabs { BrowserTab }
import ../dish { Dish, press }
import ../grid
import ../looking {
  colors_at, drag, form_at, form_of, is_green, look, open_paused, point_at, use_tool,
}

with test_tabs

// Wipes a paused dish to its resting blue, which is the hardest color to see in a narrow way.
fn wipe_to_blue(tab: BrowserTab) {
  tab.click("Trace the tips")
  for row in -6..=6 {
    drag(tab, vec2(-104, F32(row) * 16), vec2(104, F32(row) * 16))
  }
}

// Presses Pebble at each place and looks. It returns a second dish, which has the same pebbles.
fn drop_pebbles(tab: BrowserTab, places: [Vec2]) -> Dish {
  var dish = Dish(:single, 1)
  tab.click("Pebble")
  for place in places {
    // A press on the line between two cells might go to either of them.
    at = grid.place_of(grid.cell_at(place))
    drag(tab, at, at)
    press(edit dish, :pebble, at)
  }

  point_at(tab, vec2(104, 104))
  look(tab)
  dish.find_tips()
  dish
}

// The middle of each hop that molecules can make where two pebbles, or one and the glass, are near.
fn narrow_ways(dish: Dish) -> List<Vec2> {
  (picture, pebbles) = (dish.picture(), dish.placed())
  var ways = List<Vec2>()
  for at in grid.cells_near(vec2(0, 0), 100) {
    for step in grid.around[1..4] {
      if picture[at] == 0 or picture[at + step] == 0 { continue }
      place = grid.place_of(at).mix(grid.place_of(at + step), 0.5)
      near = pebbles.count(pebble => (place - pebble.at).length() < pebble.radius + 1.2)
      if near >= 2 or (near == 1 and place.length() > 94.8) { ways.push(place) }
    }
  }

  ways
}

fn not_blue(tab: BrowserTab, places: [Vec2]) -> List<Vec2> {
  var found = List<Vec2>()
  for k, color in colors_at(tab, places) {
    if form_of(color) != :blue { found.push(places[k]) }
  }

  found
}

test "in a row of pebbles, liquid shows at each join that it can pass" {
  set_time_limit(960s)
  spacing = F32(each(11.5, 12.0, 12.5, 13.0))
  tab = open_paused(pouring: "One spiral")
  wipe_to_blue(tab)
  ways = narrow_ways(drop_pebbles(tab, List.filled_by(15, k => vec2(40, F32(k - 7) * spacing))))
  expect ways.size > 10
  expect not_blue(tab, ways) == []
}

// Pebbles that all but touch, in rings one inside another. The outermost all but touches the glass.
fn crowd(seed: Int) -> List<Vec2> {
  var places = List<Vec2>()
  for ring, count in [46, 39, 33] {
    for k in 0..count {
      luck = seed * 1000 + places.size * 2
      angle = (F32(k) + random(luck) * 0.1) * tau / F32(count) + F32(seed)
      places.push(direction(angle) * (88.5 - F32(ring) * 12 + random(luck + 1) * 2))
    }
  }

  places
}

test "no pebble looks as if it closes a way that's open, past another pebble or the glass" {
  set_time_limit(6400s)
  (width, height) = each((1400, 900), (390, 800))
  tab = open_paused(width, height, pouring: "One spiral")
  wipe_to_blue(tab)
  ways = narrow_ways(drop_pebbles(tab, crowd(width)))
  expect ways.size > 500 and ways.count(place => place.length() > 95.5) > 20
  expect not_blue(tab, ways) == []
}

test "a wall that's dragged from rim to rim looks solid all the way to the glass" {
  set_time_limit(480s)
  (from, to) = (vec2(95.8, 45.7), vec2(-106, -4.8))
  tab = open_paused(pouring: "One spiral")
  wipe_to_blue(tab)
  tab.click("Pebble")
  drag(tab, from, to)
  look(tab)
  track = grid.cells_along(from, to, 0.5).map(at => grid.place_of(at))
  expect track.filter(place => form_at(tab, place) == :blue) == []
  expect form_at(tab, vec2(0, 0)) == :blue
}

fn shows_specks(tab: BrowserTab, places: [Vec2]) -> Bool {
  point_at(tab, vec2(104, 104))
  look(tab)
  colors_at(tab, places).all(is_green)
}

test "a speck shows on top of a pebble, whichever was dropped first" {
  set_time_limit(480s)
  tab = open_paused(pouring: "One spiral")
  for tool in ["Speck", "Pebble"] { use_tool(tab, tool, vec2(40, 0)) }
  for tool in ["Pebble", "Speck"] { use_tool(tab, tool, vec2(-40, 0)) }
  expect shows_specks(tab, [vec2(40, 0), vec2(-40, 0)])
  expect colors_at(tab, [vec2(40, 4), vec2(-40, 4)]).all(color => form_of(color) is none)
}

test "a speck shows on top of a wall, even one that's dragged again" {
  set_time_limit(480s)
  (from, to) = (vec2(-60, 40), vec2(80, 40))
  tab = open_paused(tool: "Pebble")
  drag(tab, from, to)
  expect shows_specks(tab, [vec2(30, 40)])

  use_tool(tab, "Speck", vec2(-30, 40))
  tab.click("Pebble")
  drag(tab, from, to)
  expect shows_specks(tab, [vec2(30, 40), vec2(-30, 40)])
  expect colors_at(tab, [vec2(34, 40), vec2(-34, 40)]).all(color => form_of(color) is none)
}
