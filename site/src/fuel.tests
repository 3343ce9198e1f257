// The tests of a dish that runs out of fuel. readings.tests has the figures and their warnings.
import shading { vec2 }
import ./dish { Dish, drag_tool, press, run_seconds, run_steps }
import ./tips { full_cycles }

test "Last drops has its tips traced until it fades, and then only where fuel is added" {
  set_time_limit(480s)
  var dish = Dish(:dregs, 1)
  run_seconds(edit dish, 60)
  expect dish.readings().supply == :low and not dish.marks().is_empty()
  expect dish.corners().map(mark => mark.at) == full_cycles(dish, 0)

  // The colors still make full cycles, though they're too dark to see.
  run_seconds(edit dish, 30)
  expect dish.readings().supply == :spent and not full_cycles(dish, 0).is_empty()
  expect (dish.marks().size, dish.corners().size, dish.paths().size) == (0, 0, 0)
  expect (dish.readings().clockwise, dish.readings().counterclockwise) == (0, 0)

  run_seconds(edit dish, 20)
  press(edit dish, :fuel, vec2(-50, 50))
  run_seconds(edit dish, 7)
  expect dish.corners().map(mark => mark.at) == full_cycles(dish, 15_000, least_gap: 51)
  expect not dish.marks().is_empty()
  expect dish.marks().all(mark => (mark.at - vec2(-50, 50)).length() <= 60)
}

test "with five walls, the fuel runs low when its figure reaches an eighth" {
  set_time_limit(960s)
  var dish = Dish(:pair, 1)
  for x in -60..=60 by 30 {
    drag_tool(edit dish, :pebble, vec2(F32(x), -104), vec2(F32(x), 104))
  }

  dish.find_tips()
  shut_in = dish.readings().fuel_under_pebbles
  while dish.readings().supply == :plenty { run_steps(edit dish, 12) }
  expect 12.45 < dish.readings().fuel_percent() < 12.5
  expect shut_in > 0 and dish.readings().fuel_under_pebbles == shut_in
}
