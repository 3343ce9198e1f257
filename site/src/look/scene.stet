// Draws a frame.
import browser
import gpu
import graphics { Frame, Texture }
import shading { Rgb, Vec2, black, direction, tanh, transparent }
import ../dish { Dish }
import ./camera
import ./glass
import ./waves

pub fn draw(canvas: HTMLCanvasElement, dish: Dish) {
  var frame = Frame.new(canvas)
  square = camera.fitting(1, 1)
  picture = gpu.Buffer.of(dish.picture())
  mixes = frame.render_to_texture(512, 512, transparent, (edit pass) => {
    pass.camera = square
    pass.fill_with_alpha(:replace, pixel => waves.blend_cells(picture, pixel.position_2d()))
  })

  glow = frame.render_to_texture(128, 128, transparent, (edit pass) => {
    pass.camera = square
    pass.fill(pixel => glow_at(mixes, pixel.position_2d()))
  })

  shown = camera.fitting(F32(frame.width), F32(frame.height))
  blur = shown.size.y / F32(frame.height)
  frame.render_to_screen(glass.bench, (edit pass) => {
    pass.camera = shown
    pass.fill(pixel => glass.color_at(mixes, glow, pixel.position_2d(), blur).map(tanh))
  })
}

const glow_samples = 48
const glow_radius: F32 = 8

// Turning by this much each time spreads samples evenly around a point.
const golden_angle: F32 = 2.4

fn glow_at(mixes: Texture, place: Vec2) -> Rgb {
  var sum = black
  for k in 0..glow_samples {
    offset = direction(F32(k) * golden_angle) * (F32(k) / glow_samples * glow_radius)
    sum += waves.tint(waves.read_at(mixes, place + offset))
  }

  sum / glow_samples
}
