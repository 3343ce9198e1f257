// The ruler and the probes, which are drawn over whatever is in the dish.
import gpu
import graphics { RenderPass }
import math { tau }
import shading { Quad, Rgba, Vec2, abs, direction, smoothstep, vec2, white }
import ../grid { distance_to_line }
import ../probe { Letter, Probe }
import ../ruler { Reading }
import ./camera
import ./glass
import ./marks { inked }

// A tick reaches this far to each side of the ruler.
const tick_reach: F32 = 4

data Line { from: Vec2, to: Vec2, half_width: F32 }

// The ruler has a tick across it at each front.
pub fn draw_ruler(edit pass: RenderPass, reading: Reading, blur: F32) {
  (from, to, heading) = (reading.ruler.from, reading.ruler.to, reading.ruler.heading())
  across = vec2(-heading.y, heading.x) * tick_reach
  var lines = reading.ticks.map(at => Line { from: at - across, to: at + across, half_width: 0.42 })
  lines.push(Line { from, to, half_width: 0.3 })
  pass.draw_quads(
    gpu.Buffer.of(lines),
    :premultiplied,
    line => Quad.stroke(line.from, line.to, 2),
    (pixel, line) => line_color(line, pixel.position_2d(), blur),
  )
}

// A tick lies on the brightest part of a wave, so it needs a wider dark edge than a tip's mark.
fn line_color(line: Line, place: Vec2, blur: F32) -> Rgba {
  outside = distance_to_line(place, line.from, line.to) - line.half_width
  backed(inked(white, outside, blur), outside - 0.8, blur)
}

// Puts a dark shape behind some ink. The pixel is `outside` that shape by this much.
fn backed(ink: Rgba, outside: F32, blur: F32) -> Rgba {
  ink + glass.bench.opaque() * (smoothstep(blur, -blur, outside) * (1 - ink.a))
}

// A probe is a ring round its cell, with its letter on a tag to one side.
data Pin { letter: Letter, at: Vec2, tag: Vec2 }

const ring_radius: F32 = 1.1
const tag_radius: F32 = 4.4
const tag_distance: F32 = 8

pub fn draw_probes(edit pass: RenderPass, probes: [Probe], blur: F32) {
  pass.draw_quads(
    gpu.Buffer.of(pins_for(probes)),
    :premultiplied,
    pin => Quad.stroke(pin.at, pin.tag, tag_radius + 1.5),
    (pixel, pin) => pin_color(pin, pixel.position_2d(), blur),
  )
}

// A tag goes above its probe if it can, or else to another side, or else farther off.
fn pins_for(probes: [Probe]) -> List<Pin> {
  places = probes.map(each => grid.place_of(each.cell))
  var pins = List<Pin>()
  for k, at in places {
    tag = List
        .filled_by(
          36,
          n => at + direction(F32(n % 12 - 3) * tau / 12) * tag_distance * F32(n.floor_div(12) + 1),
        )
        .filter(each => each.length() + tag_radius < camera.reach - 1)
        .min_by(each => crowding(each, places, pins))
      else panic("there's always room toward the middle")
    pins.push(Pin { letter: probes[k].letter, at, tag })
  }

  pins
}

// How far a tag would overlap the rings and the earlier tags.
fn crowding(tag: Vec2, rings: [Vec2], pins: [Pin]) -> F32 {
  rings.sum(ring => max(tag_radius + 2 - (ring - tag).length(), 0))
    + pins.sum(pin => max(2 * tag_radius + 1 - (pin.tag - tag).length(), 0))
}

// The letter is white on a dark tag of its own, so it doesn't matter what the liquid's color is.
fn pin_color(pin: Pin, place: Vec2, blur: F32) -> Rgba {
  heading = (pin.tag - pin.at).normalize_or_zero()
  stem = distance_to_line(place, pin.at + heading * ring_radius, pin.tag - heading * tag_radius)
  ring = abs((place - pin.at).length() - ring_radius)
  beyond_tag = (place - pin.tag).length() - tag_radius
  outline = min(min(stem, ring), abs(beyond_tag)) - 0.22
  lines = inked(white, min(outline, distance_to_letter(pin.letter, place - pin.tag) - 0.45), blur)
  backed(lines, beyond_tag, blur)
}

// Each letter is five cells tall, around (0, 0). Folding it over draws both its halves at once.
fn distance_to_letter(letter: Letter, place: Vec2) -> F32 {
  (across, down) = (vec2(abs(place.x), place.y), vec2(place.x, abs(place.y)))
  spine = distance_to_line(down, vec2(-1.4, 0), vec2(-1.4, 2.3))
  match letter {
    :a => min(
      distance_to_line(across, vec2(0, -2.5), vec2(1.9, 2.1)),
      distance_to_line(across, vec2(0, 0.9), vec2(1.3, 0.9)),
    )
    :b => min(spine, distance_to_bowl(down - vec2(0.6, 1.15), 1.15, 2))
    :c => if down.y < down.x {
      (down - vec2(1.63, 1.63)).length()
    } else {
      abs(place.length() - 2.3)
    }
    :d => min(spine, distance_to_bowl(place - vec2(-0.3, 0), 2.3, 1.1))
  }
}

// A bowl is the right half of a circle, whose two ends run on to the left for `length`.
fn distance_to_bowl(offset: Vec2, radius: F32, length: F32) -> F32 {
  if offset.x > 0 { return abs(offset.length() - radius) }
  distance_to_line(vec2(offset.x, abs(offset.y)), vec2(0, radius), vec2(-length, radius))
}
