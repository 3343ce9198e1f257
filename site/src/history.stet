// What one cell has held over the last few seconds, for the chart.
import ./cell { Form, molecules_at_first }

pub const seconds_shown = 10.0
const interval = 0.06

// The size of the chart, in the units of its points.
pub const width = 240.0
pub const height = 80.0

// `counts` has a number for each form, in order.
data Sample { seconds: F64, counts: List<Int> }

pub type History { samples: List<Sample> = [] }

pub fn History.new() -> History { History {} }

pub fn History.is_due(self, seconds: F64) -> Bool {
  latest = @samples.last() else return true
  seconds >= latest.seconds + interval
}

pub fn History.record(edit self, seconds: F64, counts: [Int]) {
  @samples.retain(sample => sample.seconds >= seconds - seconds_shown)
  @samples.push(Sample { seconds, counts })
}

// The points of one form's line, as SVG writes them. The latest is at the right edge.
pub fn History.points(self, form: Form) -> Text {
  latest = @samples.last() else return ""
  @samples
    .map(sample => {
      x = width * (1.0 - (latest.seconds - sample.seconds) / seconds_shown)
      y = height * (1.0 - F64(sample.counts[Int(form)]) / molecules_at_first)
      "{x.to_fixed(1)},{y.to_fixed(1)}"
    })
    .join(" ")
}
