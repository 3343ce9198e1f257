// The patterns that a dish can be poured with.
import math { tau }
import shading { Vec2, fract, smoothstep, vec2 }
import ./cell { Cell, Count, molecules_at_first }
import ./grid
import ./liquid { Liquid }
import ./reaction { survivors }

// This is about the distance that a spiral keeps between its fronts.
const wavelength: F32 = 31

// A place that waves spread from. With no `arms` it makes rings, and with 1 or -1 a spiral.
data Source { at: Vec2, arms: F32 }

pub fn pour() -> Liquid {
  sources = [
    Source { at: vec2(-44, -18), arms: 1 },
    Source { at: vec2(2, -48), arms: -1 },
    Source { at: vec2(30, 40), arms: 0 },
  ]

  Liquid(List.filled_by(grid.size, at => if grid.is_in_dish(at) {
    cell_in(phase_at(grid.place_of(at), sources))
  } else {
    cell.dry
  }))
}

// How far a place is through its cycle, from 0.0 to 1.0.
fn phase_at(place: Vec2, sources: [Source]) -> F32 {
  var turns: F32 = 0, nearest: F32 = 2 * grid.radius
  for source in sources {
    offset = place - source.at
    turns += source.arms * offset.y.atan2(offset.x) / tau
    nearest = min(nearest, offset.length())
  }

  fract(turns - nearest / wavelength)
}

// A cell as it is at this phase of a passing wave.
fn cell_in(phase: F32) -> Cell {
  has_flashed = smoothstep(0, 0.08, phase)
  has_cooled = smoothstep(0.14, 0.3, phase)
  has_rested = smoothstep(0.4, 0.7, phase)
  Cell(molecules_of(has_flashed - has_cooled), molecules_of(has_cooled - has_rested))
}

fn molecules_of(share: F32) -> Count {
  movable = molecules_at_first - 3 * survivors
  survivors + (share * F32(movable)).to_int_clamped(0, movable)
}
