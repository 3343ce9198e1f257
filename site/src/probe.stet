// A probe watches one cell, and times its flashes. Times here are counted in the dish's steps.
import ./dish { steps_per_second }
import ./grid { Index }
import ./spot { Sight, Spot }

pub table Letter | label: Str {
  a              | "A"
  b              | "B"
  c              | "C"
  d              | "D"
}

// `timing_from` is the step of the last flash, unless a step since then has hidden the cell.
// `period` is the latest flash's, unless the cell has been seen covered or faded since.
pub data Probe {
  key letter: Letter,
  cell: Index,
  sight: Sight = :clear,
  flashes: Int = 0,
  timing_from: Int? = none,
  period: Int? = none,
}

// Whether a step has turned a cell gold from another color, and left it open and unfaded.
pub spec fn is_flash(before: Spot, after: Spot) -> Bool {
  before.color is :rose | :blue and after.color == :gold and after.sight is not :covered | :faded
}

// The probe as it is after a step, given its cell just before that and just after.
pub fn Probe.after_step(self, step: Int, before: Spot, after: Spot) -> Probe {
  spec has_flashed = is_flash(before, after)
  spec was_hidden = before.sight != :clear or after.sight != :clear

  claim result.letter == @letter and result.cell == @cell and result.sight == after.sight
  claim result.flashes == @flashes + if has_flashed { 1 } else { 0 }
  claim result.timing_from
    == if has_flashed { some(step) } else if was_hidden { none } else { @timing_from }

  // No period spans a step at which the probe could have missed a flash.
  claim if was_hidden { result.period is none }
  claim if not was_hidden and not has_flashed { result.period == @period }
  claim if not was_hidden and has_flashed {
    if @timing_from is some(last) { result.period == step - last } else { result.period is none }
  }

  var next = Probe { ..self, sight: after.sight }
  if before.sight != :clear or after.sight != :clear {
    (next.timing_from, next.period) = (none, none)
  }

  if before.color != :gold and after.color == :gold and after.sight == :clear {
    next.flashes += 1
    next.period = next.timing_from.map(last => step - last)
    next.timing_from = step
  }

  next
}

// The probe once it has seen its cell between steps, when a pebble may have come or gone. No flash
// can be missed then, so it goes on timing.
pub fn Probe.after_glance(self, sight: Sight) -> Probe {
  claim result == Probe { ..self, sight, period: result.period }
  claim result.period == if sight is :covered | :faded { none } else { @period }

  Probe { ..self, sight, period: if sight == :clear { @period } else { none } }
}

// What the panel gives for the period.
pub fn Probe.status(self) -> Text {
  match (@sight, @period) {
    (:covered, _) => "Covered"
    (:faded, _) => "Faded"
    (:clear, none) => "Waiting"
    (:clear, some(steps)) => "{in_seconds(steps)} s"
  }
}

pub fn in_seconds(steps: Int) -> Text { (F64(steps) / steps_per_second).to_fixed(2) }
