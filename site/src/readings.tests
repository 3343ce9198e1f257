import shading { vec2 }
import ./tips { Spin }

test "each form, and each spin, is counted by itself" {
  alike = Cell(1000, 2000, fuel: 750_000)
  liquid =
    Liquid(List.filled_by(grid.size, at => if grid.is_in_dish(at) { alike } else { cell.dry }))
  spins = [Spin.clockwise, Spin.counterclockwise, Spin.clockwise]
  found = measure(liquid, spins.map(spin => Mark { at: vec2(0, 0), spin }))
  expect (found.gold, found.rose, found.blue) == (33_397_000, 66_794_000, 233_779_000)
  expect (found.clockwise, found.counterclockwise) == (2, 1)
  expect found.fuel_percent() == 25.0
}
