// A magnifying glass, which shows the cells one by one, and a sample of the molecules in each.
import gpu
import graphics { RenderPass }
import shading { Quad, Rgb, Rgba, Vec2, direction, exp, rgb, saturate, smoothstep, sqrt, vec2 }
import ../cell { Form }
import ../grid
import ../sunflower { golden_angle }
import ../swatch
import ../trails { Mark }
import ./marks
import ./waves { toward_light }

const radius: F32 = 40
const power: F32 = 8
const frame_width: F32 = 1.6

// Each dot stands for about 500 molecules.
const dots = 19

const gold = rgb(1, 0.62, 0.08)
const rose = rgb(0.9, 0.07, 0.24)
const blue = rgb(0.05, 0.22, 0.85)
const brass = rgb(0.55, 0.42, 0.24)

// Magnifies the cells around `focus`. `corners` has a mark at the very corner of each tip.
pub fn draw(
  edit pass: RenderPass,
  focus: Vec2,
  picture: gpu.Buffer<u32>,
  corners: [Mark],
  seconds: F32,
  blur: F32,
) {
  // The frame stays over the dish, so that the canvas never cuts it off.
  center = focus.normalize_or_zero() * min(focus.length(), grid.radius + 2 - radius)
  pass.draw_quads(
    gpu.Buffer.of([center]),
    :premultiplied,
    at => Quad.square(at, radius + 8),
    (pixel, at) => {
      seen = cells_at(picture, focus.mix(pixel.position_2d(), 1 / power), seconds, blur / power)
      framed(seen, pixel.position_2d() - at, blur)
    },
  )

  in_view = corners
    .map(mark => Mark { ..mark, at: focus.mix(mark.at, power) })
    .filter(mark => (mark.at - center).length() < radius - 3)
  marks.draw_tips(edit pass, in_view, seconds, blur)
}

// Adds the frame and its shadow to what's seen at this offset from the middle of the glass.
fn framed(seen: Rgb, offset: Vec2, blur: F32) -> Rgba {
  outside = offset.length() - radius
  cover = smoothstep(blur, -blur, outside - frame_width)
  shadow = smoothstep(6, -1, (offset + toward_light * 2).length() - radius) * 0.9
  dimmed = seen * (1 - 0.8 * exp(min(outside, 0) * 0.3))
  color = dimmed.mix(frame_at(offset), smoothstep(-blur, blur, outside))
  (color * cover).with_alpha(max(cover, shadow))
}

// The frame is rounded, so its outer side catches the light at the top, and its inner at the
// bottom.
fn frame_at(offset: Vec2) -> Rgb {
  tilt = saturate((offset.length() - radius) / frame_width) * 2 - 1
  brass * (0.8 + tilt * offset.normalize_or_zero().dot(toward_light) * 0.6 - tilt * tilt * 0.15)
}

fn cells_at(picture: gpu.Buffer<u32>, place: Vec2, seconds: F32, blur: F32) -> Rgb {
  cell = grid.cell_at(place)
  shares = Rgba.from_bytes(picture.items()[cell])
  offset = place - grid.place_of(cell)
  from_wall = 0.5 - max(offset.abs().x, offset.abs().dot(vec2(0.5, 0.866)))
  within = smoothstep(0.015, 0.015 + blur * 1.5, from_wall)
  if shares.r + shares.g + shares.b == 0 { return shading.gray(0.04) * within }

  // The dots are shuffled in each cell, so that the forms look jumbled.
  var color = paint(swatch.color(picture.items()[cell])) * 0.18
  for dot in 0..dots {
    jiggle = direction(seconds * (4 + F32(dot % 5)) + F32(dot + cell % 7)) * 0.02
    at = direction(F32(dot + cell % 11) * golden_angle) * (sqrt((F32(dot) + 0.4) / dots) * 0.41)
      + jiggle
    rank = (F32((dot * 7 + cell) % dots) + 0.5) / dots
    form = if rank < shares.r { gold } else if rank < shares.r + shares.g { rose } else { blue }
    color = color.mix(form, smoothstep(blur, -blur, (offset - at).length() - 0.055))
  }

  color * within
}

fn paint(form: Form) -> Rgb {
  match form {
    :gold => gold
    :rose => rose
    :blue => blue
  }
}
