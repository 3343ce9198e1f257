test "gold converts blue, rose converts gold, and blue converts rose" {
  var cell = Cell(1000, 3000, fuel: 500)
  expect cell.convert(:gold, 100) == 100
  expect cell == Cell { gold: 1100, rose: 3000, blue: 5900, fuel: 400 }
  expect cell.convert(:rose, 20) == 20
  expect cell == Cell { gold: 1080, rose: 3020, blue: 5900, fuel: 380 }
  expect cell.convert(:blue, 3) == 3
  expect cell == Cell { gold: 1080, rose: 3017, blue: 5903, fuel: 377 }
}

test "converting stops when the fuel runs out" {
  var cell = Cell(1000, 3000, fuel: 7)
  expect cell.convert(:gold, 100) == 7
  expect cell.convert(:rose, 100) == 0
}

test "a form that isn't there converts nothing" {
  var cell = Cell(0, 3000)
  expect cell.convert(:gold, 100) == 0
}

test "molecules hop both ways, but a cell gives no more than it has" {
  var from = Cell(10, 20, fuel: 5), to = Cell(1, 2, fuel: 0)
  exchange(edit from, edit to, Hops { gold: 99, rose: -99, blue: 70, fuel: 2 })
  expect from == Cell { gold: 0, rose: 22, blue: 9900, fuel: 3 }
  expect to == Cell { gold: 11, rose: 0, blue: 10_067, fuel: 2 }
}

test "refueling stops when the cell is full" {
  var cell = Cell(0, 0, fuel: full_fuel - 30)
  expect cell.refuel(20) == 20
  expect cell.refuel(20) == 10
}

expect Cell(5000, 5000).color() == :gold
expect Cell(0, 5000).color() == :rose
expect Cell(3333, 3333).color() == :blue
