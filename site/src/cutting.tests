// The tests of cutting a front.
import shading { vec2 }
import test_tabs { wait }
import ./cell { Cell }
import ./dish { cell_at, cells_of, dish_of, drag_tool, run_seconds, run_steps, straight_front }
import ./grid
import ./liquid { poured }
import ./looking { drag, open_dish, run_to, tip_counts }
import ./tools { Effect, Stroke }

const across_the_front = Stroke { effect: :cut, from: vec2(-20, 0), to: vec2(20, 0) }

test "a stroke breaks a front into a pair of spirals that turn opposite ways, and last" {
  set_time_limit(120s)
  var dish = straight_front()
  expect dish.marks().is_empty()
  dish.apply(across_the_front)
  run_seconds(edit dish, 1)
  expect dish.marks().map(mark => (mark.at.y < 0, mark.spin))
    == [(true, :clockwise), (false, :counterclockwise)]

  // By now the current has carried them both away from the stroke.
  run_seconds(edit dish, 9)
  [north, south] = dish.marks() else panic("there should be two tips")
  expect south.at.y - north.at.y > 10
  expect (north.spin, south.spin) == (:clockwise, :counterclockwise)
}

test "a stroke that takes half a second makes a pair too" {
  set_time_limit(120s)
  way = each(1, -1)
  var dish = straight_front()
  for k in -15..15 {
    drag_tool(edit dish, :cut, vec2(F32(k * way), 0), vec2(F32((k + 1) * way), 0))
    run_steps(edit dish, 1)
  }

  run_seconds(edit dish, 5)
  expect dish.marks().size == 2
}

test "without fuel, not even a cut converts anything" {
  var dish = straight_front(fuel: 0)
  before = dish.picture()
  dish.apply(across_the_front)
  expect dish.picture() == before
}

test "a cut or a drag of fuel reaches all the cells that it passes, and no others" {
  (effect, reach) = each((Effect.cut, F32(9)), (:fuel, 24))
  (from, to) = (vec2(-30, 10), vec2(60, -70))
  before = Cell(5000, 3000, fuel: 100_000)
  var dish = dish_of(poured(_ => before))
  drag_tool(edit dish, effect, from, to)
  for at in grid.cells_near(vec2(0, 0), 100) {
    distance = grid.distance_to_line(grid.place_of(at), from, to)
    if distance < reach - 0.1 { expect cells_of(dish)[at] != before }
    if distance >= reach { expect cells_of(dish)[at] == before }
  }

  expect cell_at(dish, from)
    == if effect == :cut {
      Cell(120, 120, fuel: 100_000 - 2 * 4880 - 2880)
    } else {
      Cell(5000, 3000)
    }
}

test "the first lesson in README.md ends with two spirals" with test_tabs {
  set_time_limit(480s)
  tab = open_dish()
  wait(1s)
  for label in ["Pause", "Rings"] { tab.click(label) }
  wait(300ms)
  expect tip_counts(tab) == ["0", "0"]

  lower_speck = vec2(42, 34)
  drag(tab, lower_speck, lower_speck - vec2(0, 36))
  run_to(tab, 10.0, speed: "Normal")
  expect tip_counts(tab) == ["1", "1"]
}
