// The colors that a lone cell shows in turn, starting from rest.
fn colors_shown(steps: Int, pace: F64, fuel: cell.Count = full_fuel) -> List<Form> {
  var cell = Cell(survivors, survivors, fuel: fuel), colors: List<Form> = [:blue]
  for step in 0..steps {
    _ = react(edit cell, pace, F64(step * 37 % 100) / 100.0)
    if colors.last() != cell.color() { colors.push(cell.color()) }
  }

  colors
}

test "a cell that's left alone cycles through the three colors" {
  expect colors_shown(600, 1.0) == [:blue, :gold, :rose, :blue, :gold, :rose, :blue]
}

test "at half the pace, a cycle takes twice as long" {
  expect colors_shown(600, 0.5) == [:blue, :gold, :rose, :blue]
}

test "a cell that's low on fuel slows down" {
  expect colors_shown(600, 1.0, fuel: half_speed_fuel) == [:blue, :gold, :rose, :blue]
}

test "however fast the reaction is driven, no form dies out" {
  var cell = Cell(4000, 3000)
  for _ in 0..50 {
    _ = react(edit cell, 1000.0, 0.99)
    expect Form.all.all(form => cell.count(form) >= survivors)
  }
}

test "quenching takes gold through rose to blue, and pays for both conversions" {
  var cell = Cell(survivors + 5000, survivors + 1000)
  expect quench(edit cell) == 11_000
  expect cell == Cell(survivors, survivors, fuel: full_fuel - 11_000)
}

test "in a step, each form converts its prey at its own rate, and pays for each molecule" {
  // At half speed gold converts 113 molecules, rose 108 and blue 14.
  var cell = Cell(5000, 3000, fuel: half_speed_fuel)
  expect react(edit cell, 1.0, 0.0) == 235
  expect cell == Cell(5000 + 113 - 108, 3000 + 108 - 14, fuel: half_speed_fuel - 235)
}

test "quenching stops at rose if the fuel runs out there" {
  var cell = Cell(6000, 1000, fuel: 700)
  expect quench(edit cell) == 700
  expect cell == Cell(5300, 1700, fuel: 0)
}
