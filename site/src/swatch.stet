// A cell as the GPU gets it. That's four bytes: its shares of gold, rose and blue, and its vigor.
import shading { rgba }
import ./cell { Cell, Form, molecules_at_first }
import ./reaction

pub fn of(cell: Cell) -> u32 {
  claim color(result) == cell.color()

  share = 1 / F32(molecules_at_first)
  (gold, rose, blue) = (F32(cell.gold) * share, F32(cell.rose) * share, F32(cell.blue) * share)
  rgba(gold, rose, blue, F32(reaction.vigor(cell))).to_bytes()
}

// The color that the lens gives a cell.
pub fn color(swatch: u32) -> Form {
  (gold, rose, blue) = (swatch & 255, (swatch >> 8) & 255, (swatch >> 16) & 255)
  if gold >= max(rose, blue) { :gold } else if rose >= blue { :rose } else { :blue }
}
