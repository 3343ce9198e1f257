// What one cell has held over the last few seconds, for the chart.
import ./cell { Form, molecules_at_first }
import ./grid { Index }

pub const seconds_shown = 10.0
const interval = 0.06

// The size of the chart, in the units of its points.
pub const width = 240.0
pub const height = 80.0

// `counts` has a number for each form, in order.
data Sample { cell: Index, seconds: F64, counts: List<Int> }

pub type History { samples: List<Sample> = [] }
  // A line never joins one cell's past to another's.
  claim every a in @samples {
    every b in @samples { a.cell == b.cell }
  }

pub fn History.new() -> History { History {} }

pub fn History.is_due(self, cell: Index, seconds: F64) -> Bool {
  // The chart doesn't stay on another cell, even while time stands still.
  claim result or @samples.all(sample => sample.cell == cell)

  latest = @samples.last() else return true
  cell != latest.cell or seconds >= latest.seconds + interval
}

pub fn History.record(edit self, cell: Index, seconds: F64, counts: [Int]) {
  claim @samples.last()?.cell == cell

  @samples.retain(sample => sample.cell == cell and sample.seconds >= seconds - seconds_shown)
  @samples.push(Sample { cell, seconds, counts })
}

// The cell that the lines are of.
pub fn History.cell(self) -> Index? {
  claim every sample in @samples { result == sample.cell }

  @samples.last()?.cell
}

// The points of one form's line, as SVG writes them. The latest is at the right edge.
pub fn History.points(self, form: Form) -> Text {
  latest = @samples.last() else return ""
  @samples
    .map(sample => {
      x = width * (1.0 - (latest.seconds - sample.seconds) / seconds_shown)
      y = height * (1.0 - F64(sample.counts[Int(form)]) / molecules_at_first)
      "{x.to_fixed(1)},{y.to_fixed(1)}"
    })
    .join(" ")
}
