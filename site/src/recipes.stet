// The patterns that a dish can be poured with.
import math { tau }
import shading { Vec2, direction, fract, random, smoothstep, sqrt, vec2 }
import ./cell { Cell, Count, full_fuel, molecules_at_first }
import ./grid
import ./liquid { Liquid }
import ./props { Prop, Props }
import ./reaction { survivors }
import ./sunflower { golden_angle }

// Fronts are poured this far apart. A spiral then settles to about 25 cells between them.
const poured_wavelength: F32 = 31

pub table Recipe | label: Str {
  pair           | "A pair"
  rings          | "Rings"
  single         | "One spiral"
  gaps           | "Two gaps"
  storm          | "Storm"
  dregs          | "Last drops"
}

// A place that waves spread from. With no `arms` it makes rings, and with 1 or -1 a spiral.
data Source { at: Vec2, arms: F32 }

fn source(x: F32, y: F32, arms: F32 = 0) -> Source { Source { at: vec2(x, y), arms } }

fn Recipe.sources(self, seed: u32) -> List<Source> {
  match self {
    :pair => [source(-44, -18, arms: 1), source(2, -48, arms: -1), source(30, 40)]
    :rings => [source(-34, -22), source(42, 34)]
    :single => [source(0, 0, arms: -1)]
    :gaps => [source(-64, 0)]
    :dregs => [source(-32, 12, arms: 1), source(32, -12, arms: -1)]
    :storm => List.filled_by(storm_spirals, k => storm_source(k, seed))
  }
}

const storm_spirals = 16

// The spirals are spread out like a sunflower's seeds, and then jostled.
fn storm_source(k: Int, seed: u32) -> Source {
  luck = Int(seed) * 100 + k * 2
  place = direction(F32(k) * golden_angle) * (sqrt((F32(k) + 0.5) / storm_spirals) * 76)
  Source {
    at: place + direction(random(luck) * tau) * 5,
    arms: if random(luck + 1) < 0.5 { 1 } else { -1 },
  }
}

pub fn Recipe.liquid(self, seed: u32) -> Liquid {
  sources = @sources(seed)
  fuel: Count = if self == :dregs { full_fuel / 10 } else { full_fuel }
  Liquid(List.filled_by(grid.size, at => {
    if not grid.is_in_dish(at) { return cell.dry }
    cell_in(phase_at(grid.place_of(at), sources), fuel)
  }))
}

pub fn Recipe.props(self, seed: u32) -> Props {
  var props = Props()

  // These specks are smaller than a student's, so that their rings don't sweep new spirals away.
  for each in @sources(seed) {
    if each.arms == 0 { props.add(Prop { kind: :speck, at: each.at, radius: 9 }) }
  }

  if self == :gaps {
    for k in -13..=13 {
      if k.abs() is 3 | 4 { continue }
      props.add(Prop {
        kind: :pebble,
        at: vec2(random(k) * 2 - 22, F32(k) * 7.15),
        radius: 5 + random(k + 50) * 0.8,
      })
    }
  }

  props
}

// How far a place is through its cycle, from 0.0 to 1.0.
fn phase_at(place: Vec2, sources: [Source]) -> F32 {
  var turns: F32 = 0, nearest: F32 = 2 * grid.radius
  for each in sources {
    offset = place - each.at
    turns += each.arms * offset.y.atan2(offset.x) / tau
    nearest = min(nearest, offset.length())
  }

  fract(turns - nearest / poured_wavelength)
}

// A cell as it is at this phase of a passing wave.
fn cell_in(phase: F32, fuel: Count) -> Cell {
  has_flashed = smoothstep(0, 0.08, phase)
  has_cooled = smoothstep(0.14, 0.3, phase)
  has_rested = smoothstep(0.4, 0.7, phase)
  Cell(molecules_of(has_flashed - has_cooled), molecules_of(has_cooled - has_rested), fuel: fuel)
}

fn molecules_of(share: F32) -> Count {
  movable = molecules_at_first - 3 * survivors
  survivors + (share * F32(movable)).to_int_clamped(0, movable)
}
