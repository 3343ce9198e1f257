import shading { Vec2 }

// The surroundings of a still dish with nothing in it.
pub fn open_sites() -> List<Site> {
  List.filled_by(grid.size, at => Site { is_open: grid.is_in_dish(at) })
}

// A liquid that has `fill` at each place inside the rim.
pub fn poured(fill: fn(Vec2) -> Cell) -> Liquid {
  Liquid(List.filled_by(grid.size, at => if grid.is_in_dish(at) {
    fill(grid.place_of(at))
  } else {
    cell.dry
  }))
}

const middle = grid.size / 2

// Blue, but for some gold in the middle cell.
pub fn gold_drop(fuel: Count) -> Liquid {
  poured(place => Cell(if place.length() < 0.5 { 1600 } else { 0 }, 0, fuel: fuel))
}

test "a sixteenth of a cell's molecules hop to each of its six neighbors" {
  var liquid = gold_drop(0), dice: u32 = 1
  liquid.hop(open_sites(), edit dice)
  expect liquid.cells[middle].gold == 1000
  expect around.all(step => liquid.cells[middle + step].gold == 100)
}

test "fuel spreads to the neighbors too" {
  var liquid = gold_drop(0), dice: u32 = 1
  liquid.refuel(middle, 3200)
  liquid.hop(open_sites(), edit dice)
  expect liquid.cells[middle].fuel == 2000
  expect around.all(step => liquid.cells[middle + step].fuel == 200)
}

test "a current carries more molecules downstream than up" {
  var liquid = gold_drop(0), sites = open_sites(), dice: u32 = 1
  for at in 0..grid.size {
    sites[at].stream_height = i16((middle / grid.side - at / grid.side).clamp(-9, 9) * 1024)
  }

  liquid.hop(sites, edit dice)
  expect (liquid.cells[middle - 1].gold, liquid.cells[middle + 1].gold) == (50, 150)
  expect liquid.cells[middle].molecules() == 10_000
}

test "with fuel the gold grows, and without any it only spreads" {
  fuel = each(0, cell.full_fuel)
  var liquid = gold_drop(fuel), dice: u32 = 1
  for _ in 0..5 {
    liquid.react(open_sites(), edit dice)
    liquid.hop(open_sites(), edit dice)
  }

  expect (liquid.conversions > 0) == (fuel > 0)
  expect liquid.cells.sum(each => each.gold) == 1600 + liquid.conversions
}

test "the liquid under a pebble doesn't react" {
  var liquid = gold_drop(cell.full_fuel), sites = open_sites(), dice: u32 = 1
  sites[middle].is_open = false
  liquid.react(sites, edit dice)
  expect liquid.conversions == 0
}
