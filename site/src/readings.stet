// The figures that the page shows beside the dish.
import ./cell { Cell, full_fuel }
import ./grid
import ./liquid { Liquid, Site, count_in, fuel_in, molecule_count }
import ./trails { Mark }

const full_dish = grid.cells_in_dish * full_fuel

pub type Supply = plenty | low | spent

// `fuel` is what the open liquid has.
pub data Readings {
  gold: Int,
  rose: Int,
  blue: Int,
  fuel: Int,
  fuel_under_pebbles: Int,
  supply: Supply,
  conversions: Int,
  clockwise: Int,
  counterclockwise: Int,
}

// The fuel that can still keep the waves going.
pub spec fn open_fuel(cells: [Cell], sites: [Site]) -> Int {
  require cells.size <= sites.size

  range_list(0, cells.size).sum(at => if sites[at].is_open { Int(cells[at].fuel) } else { 0 })
}

// Everything is counted afresh from the cells, so a class can see the rules being kept.
pub fn measure(liquid: Liquid, sites: [Site], marks: [Mark]) -> Readings {
  require sites.size == grid.size
  claim result.gold + result.rose + result.blue == molecule_count
  claim result.fuel + result.fuel_under_pebbles + result.conversions == liquid.fuel_poured
  claim result.gold == count_in(liquid.cells, :gold)
  claim result.rose == count_in(liquid.cells, :rose)
  claim result.blue == count_in(liquid.cells, :blue)
  claim result.fuel + result.fuel_under_pebbles == fuel_in(liquid.cells)
  claim result.clockwise == marks.count(mark => mark.spin == :clockwise)
  claim result.clockwise + result.counterclockwise == marks.size

  // The figure is the open liquid's fuel, and the warnings never contradict it.
  claim result.fuel == open_fuel(liquid.cells, sites)
  claim (result.supply == :plenty) == (8 * result.fuel >= full_dish)
  claim (result.supply == :spent) == (200 * result.fuel < full_dish)

  var gold = 0, rose = 0, blue = 0, fuel = 0, fuel_under_pebbles = 0
  for done, cell in liquid.cells {
    invariant gold + rose + blue == liquid.cells[..done].sum(Cell.molecules)
    invariant fuel + fuel_under_pebbles == liquid.cells[..done].sum(each => each.fuel)

    gold += cell.gold
    rose += cell.rose
    blue += cell.blue
    if sites[done].is_open { fuel += cell.fuel } else { fuel_under_pebbles += cell.fuel }
  }

  clockwise = marks.count(mark => mark.spin == :clockwise)
  Readings {
    gold,
    rose,
    blue,
    fuel,
    fuel_under_pebbles,
    supply: supply_of(fuel),
    conversions: liquid.conversions,
    clockwise,
    counterclockwise: marks.size - clockwise,
  }
}

// The fuel that's shut under pebbles doesn't count, since it can't keep the waves going.
fn supply_of(usable_fuel: Int) -> Supply {
  if usable_fuel < full_dish / 200 {
    :spent
  } else if usable_fuel < full_dish / 8 {
    :low
  } else {
    :plenty
  }
}

pub fn Readings.molecules(self) -> Int { @gold + @rose + @blue }

pub fn Readings.fuel_percent(self) -> F64 { percent_of_full(@fuel) }

pub fn Readings.percent_under_pebbles(self) -> F64 { percent_of_full(@fuel_under_pebbles) }

fn percent_of_full(fuel: Int) -> F64 { 100.0 * F64(fuel) / F64(full_dish) }
