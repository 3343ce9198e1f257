// The file that "Save readings" downloads.
import csv
import ./cell { full_fuel }
import ./grid
import ./notebook { Flash }
import ./probe { in_seconds }

pub fn of(flashes: [Flash]) -> Text {
  // No cell has a person's words, so none can be a formula. The writer for people would quote each
  // row that has a minus sign.
  var sheet = csv.Writer.for_programs(',', line_ending: :lf)
  sheet.write_row(["dish", "probe", "x", "y", "seconds", "period", "fuel"])
  for flash in flashes {
    place = grid.place_of(flash.cell)
    sheet.write_row([
      "{flash.dish}",
      flash.letter.label,
      F64(place.x).to_fixed(1),
      F64(place.y).to_fixed(1),
      in_seconds(flash.step),
      flash.period.map(in_seconds) else "",
      (100.0 * F64(flash.fuel) / full_fuel).to_fixed(1),
    ])
  }

  sheet.take_text()
}
