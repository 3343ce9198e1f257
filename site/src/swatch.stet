// A cell as the GPU gets it. That's four bytes: its shares of gold, rose and blue, and its vigor.
import ./cell { Cell, Form, molecules_at_first }
import ./reaction

pub fn of(cell: Cell) -> u32 {
  claim color(result) == cell.color()

  vigor = u32((reaction.vigor(cell) * 255.0 + 0.5).to_int_clamped(0, 255))
  share(cell, :gold) | (share(cell, :rose) << 8) | (share(cell, :blue) << 16) | (vigor << 24)
}

// A form's share of a cell, out of 255. The others are kept below the one that leads, since
// rounding could leave them level with it.
fn share(cell: Cell, form: Form) -> u32 {
  lead = rounded(cell.count(cell.color())).clamp(1, 255)
  u32(if form == cell.color() { lead } else { min(rounded(cell.count(form)), lead - 1) })
}

fn rounded(count: cell.Count) -> Int { (count * 255 + molecules_at_first / 2) / molecules_at_first }

// The color that the lens gives a cell.
pub fn color(swatch: u32) -> Form {
  (gold, rose, blue) = (swatch & 255, (swatch >> 8) & 255, (swatch >> 16) & 255)
  if gold >= max(rose, blue) { :gold } else if rose >= blue { :rose } else { :blue }
}
