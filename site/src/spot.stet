// One cell, as a probe or the ruler sees it.
import ./cell { Cell, Count, Form, full_fuel }

// Whether a cell's color can be seen, and if not, why.
pub type Sight = clear | covered | faded

pub data Spot { color: Form, fuel: Count, sight: Sight }

pub fn of(cell: Cell, is_open: Bool) -> Spot {
  claim result.color == cell.color() and result.fuel == cell.fuel
  claim (result.sight == :covered) == not is_open
  claim (result.sight == :clear) == (is_open and 1000 * cell.fuel >= 5 * full_fuel)

  Spot {
    color: cell.color(),
    fuel: cell.fuel,
    sight: if not is_open { :covered } else if cell.has_faded() { :faded } else { :clear },
  }
}
