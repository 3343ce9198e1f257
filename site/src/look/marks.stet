// The lines that are drawn over the dish: the tips, their paths, and the reach of a tool.
import gpu
import graphics { RenderPass }
import shading { Quad, Rgb, Rgba, Vec2, abs, direction, rgb, smoothstep, vec2 }
import ../grid { distance_to_line }
import ../tips { Spin }
import ../trails { Mark, Segment }

const ring_radius: F32 = 5.5

// Each line has a dark edge this wide, so that it shows on gold as well as on blue.
const edge: F32 = 0.5

fn ink(spin: Spin) -> Rgb {
  match spin {
    :clockwise => rgb(0.12, 1, 0.55)
    :counterclockwise => rgb(0.95, 0.95, 1)
  }
}

// The premultiplied color of a pixel that's this far outside a line. `blur` is the pixel's width.
pub fn inked(color: Rgb, outside: F32, blur: F32) -> Rgba {
  cover = smoothstep(blur * 0.7, -blur * 0.7, outside)
  (color * cover).with_alpha(max(cover, smoothstep(edge, 0, outside) * 0.7))
}

// Segments overlap at their ends. :max joins them without a bead, but needs a layer of its own.
pub fn draw_paths(edit pass: RenderPass, segments: [Segment], blur: F32) {
  pass.draw_quads(
    gpu.Buffer.of(segments),
    :max,
    segment => Quad.stroke(segment.from, segment.to, 1),
    (pixel, segment) => segment_color(segment, pixel.position_2d(), blur),
  )
}

fn segment_color(segment: Segment, place: Vec2, blur: F32) -> Rgba {
  half_width = 0.07 + segment.freshness * 0.11
  outside = distance_to_line(place, segment.from, segment.to) - half_width
  inked(ink(segment.spin), outside, blur) * smoothstep(0, 0.9, segment.freshness)
}

pub fn draw_tips(edit pass: RenderPass, marks: [Mark], seconds: F32, blur: F32) {
  pass.draw_quads(
    gpu.Buffer.of(marks),
    :premultiplied,
    mark => Quad.square(mark.at, ring_radius + 2),
    (pixel, mark) => mark_color(mark, pixel.position_2d(), seconds, blur),
  )
}

// A mark is a dot, with two arrows that circle it the way that the spiral turns.
fn mark_color(mark: Mark, place: Vec2, seconds: F32, blur: F32) -> Rgba {
  mirror = vec2(1, if mark.spin == :clockwise { 1 } else { -1 })
  offset = ((place - mark.at) * mirror).rotate(direction(seconds * -2))
  dot = offset.length() - 1
  inked(ink(mark.spin), min(dot, min(arrow(offset), arrow(-offset))), blur)
}

// How far a point is outside an arrow that's on the right of the dot, and points down.
fn arrow(offset: Vec2) -> F32 {
  off_ring = abs(offset.length() - ring_radius)
  along = offset.y.atan2(offset.x) * ring_radius
  head = max(off_ring * 0.9 + along * 0.42 - 0.55, -along)
  tail = max(off_ring - 0.2 - along * 0.04, abs(along + 2.5) - 2.5)
  min(head, tail)
}

pub fn draw_reach(edit pass: RenderPass, pointer: Vec2, reach: F32, blur: F32) {
  pass.draw_quads(
    gpu.Buffer.of([pointer]),
    :premultiplied,
    at => Quad.square(at, reach + 1),
    (pixel, at) => inked(
      shading.white,
      abs((pixel.position_2d() - at).length() - reach) - 0.1,
      blur,
    ) * 0.6,
  )
}
