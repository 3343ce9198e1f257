import shading { vec2 }
import ./cell { Count }
import ./liquid { poured }
import ./tips { Spin }

fn measure_even(fuel: Count, spins: [Spin], is_open: Bool = true) -> Readings {
  liquid = poured(_ => Cell(1000, 2000, fuel: fuel))
  sites = List.filled(grid.size, Site { is_open })
  measure(liquid, sites, spins.map(spin => Mark { at: vec2(0, 0), spin }))
}

test "each form, and each spin, is counted by itself" {
  found = measure_even(750_000, [:clockwise, :counterclockwise, :clockwise])
  expect (found.gold, found.rose, found.blue) == (33_397_000, 66_794_000, 233_779_000)
  expect (found.clockwise, found.counterclockwise) == (2, 1)
  expect found.fuel_percent() == 25.0
}

test "the supply goes by the fuel that isn't under a pebble" {
  expect measure_even(750_000, []).supply == :plenty
  expect measure_even(300_000, []).supply == :low
  expect measure_even(10_000, []).supply == :spent
  expect measure_even(750_000, [], is_open: false).supply == :spent
}

test "the open fuel and the fuel under pebbles are both shares of a full dish" {
  is_open = each(true, false)
  found = measure_even(750_000, [], is_open: is_open)
  expect (found.fuel_percent(), found.percent_under_pebbles())
    == if is_open { (25.0, 0.0) } else { (0.0, 25.0) }
}
