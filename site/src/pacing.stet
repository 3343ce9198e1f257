// Turns the time between frames into a number of steps, which are all the same length.
import ./dish { steps_per_second }

pub table Speed | label: Str | factor: F64 {
  slow          | "Slow"     | 0.25
  normal        | "Normal"   | 1.0
  fast          | "Fast"     | 3.0
}

// A hidden tab gets no frames, and a slow machine few. The dish then falls behind the clock, since
// catching up would only make the next frame later still.
const most_steps_in_a_frame = 6

// Starting halfway keeps a little jitter from giving one frame no step and the next two.
pub data Pacer { steps_due: F64 = 0.5 }

pub fn Pacer.steps_for(edit self, milliseconds: F64, speed: Speed) -> Size {
  due = @steps_due + milliseconds / 1000.0 * steps_per_second * speed.factor
  @steps_due = due - due.floor()
  due.to_int_clamped(0, most_steps_in_a_frame)
}
