fn Pool.portions(self) -> List<Cell> { List.filled_by(@cells, place => @portion(place)) }

test "a pool is shared out evenly, with the odd ones at the head of the line" {
  expect Pool { cells: 3, gold: 31, rose: 62, blue: 90, fuel: 2 }.portions() == [
    Cell { gold: 11, rose: 21, blue: 30, fuel: 1 },
    Cell { gold: 10, rose: 21, blue: 30, fuel: 1 },
    Cell { gold: 10, rose: 20, blue: 30, fuel: 0 },
  ]
}

test "however nearly level the forms are, a pool loses nothing and never has three colors" {
  cells = each(1..8)
  for k in 0..20 * 20 * 20 {
    [gold, rose, blue] =
      [k % 20, k / 20 % 20, k / 400].map(odd => 3332 * cells + odd) else panic("there are three")
    pool = Pool { cells, gold, rose, blue, fuel: k }
    var again = Pool()
    for portion in pool.portions() { again.add(portion) }
    expect again == pool

    [_, second, first] = [gold, rose, blue].sorted() else panic("there are three")
    colors = Set.of(pool.portions().map(Cell.color))
    expect colors.size <= if first - second >= cells { 1 } else { 2 }
  }
}
