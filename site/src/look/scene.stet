// Draws a frame.
import browser
import gpu
import graphics { Frame, Texture }
import shading { Camera2d, Rgb, Vec2, black, direction, tanh, transparent }
import ../dish { Dish }
import ../grid
import ../probe { Probe }
import ../props { Prop }
import ../ruler { Reading }
import ../sunflower { golden_angle }
import ../tools { Tool }
import ../trails { Segment }
import ./camera
import ./glass
import ./instruments
import ./lens
import ./marks
import ./objects
import ./waves

// What's drawn over the dish.
pub data Overlay {
  pointer: Vec2?,
  tool: Tool,
  lens_at: grid.Inside,
  shows_tips: Bool,
  probes: List<Probe>,
  ruler: Reading?,
}

pub fn draw(canvas: HTMLCanvasElement, dish: Dish, overlay: Overlay) {
  // While students hunt for the tips, no part of the picture is told where they are.
  claim if not overlay.shows_tips {
    Dish.marks never called and Dish.corners never called and Dish.paths never called
  }

  var frame = Frame.new(canvas)
  shown = camera.fitting(F32(frame.width), F32(frame.height))
  blur = shown.size.y / F32(frame.height)
  picture = gpu.Buffer.of(dish.picture())
  share_map = render_share_map(edit frame, picture)
  glow = render_glow(edit frame, share_map)
  (tips, corners, segments) = if overlay.shows_tips {
    (dish.marks(), dish.corners(), dish.paths())
  } else {
    ([], [], [])
  }

  paths = render_paths(edit frame, segments, shown, blur)
  seconds = F32(dish.seconds())
  props = dish.placed()
  lamp: Prop? = props.first_where(prop => prop.kind == :lamp)

  frame.render_to_screen(glass.bench, (edit pass) => {
    pass.camera = shown
    pass.fill(pixel => dish_at(share_map, glow, lamp, pixel.position_2d(), blur))
    if overlay.shows_tips {
      pass.fill_with_alpha(:premultiplied, pixel => paths.load(pixel.column(), pixel.row()))
    }

    objects.draw_solids(edit pass, props, picture, glow, blur)
    marks.draw_tips(edit pass, tips, seconds, blur)
    if overlay.ruler is some(reading) { instruments.draw_ruler(edit pass, reading, blur) }
    instruments.draw_probes(edit pass, overlay.probes, blur)

    if overlay.tool == :lens {
      lens.draw(edit pass, overlay.lens_at, picture, corners, seconds, blur)
    } else if overlay.pointer is some(at) {
      marks.draw_reach(edit pass, at, overlay.tool.reach(), blur)
    }
  })
}

fn dish_at(share_map: Texture, glow: Texture, lamp: Prop?, place: Vec2, blur: F32) -> Rgb {
  var color = glass.color_at(share_map, glow, place, blur)
  if lamp is some(lit) { color = objects.lit_by(lit, color, place) }

  // This lets the brightest colors fade gently toward white.
  color.map(tanh)
}

// Turns the honeycomb into an ordinary texture, which later passes can sample anywhere.
fn render_share_map(edit frame: Frame, picture: gpu.Buffer<u32>) -> Texture {
  frame.render_to_texture(512, 512, transparent, (edit pass) => {
    pass.camera = camera.fitting(1, 1)
    pass.fill_with_alpha(:replace, pixel => waves.blend_cells(picture, pixel.position_2d()))
  })
}

fn render_glow(edit frame: Frame, share_map: Texture) -> Texture {
  frame.render_to_texture(128, 128, transparent, (edit pass) => {
    pass.camera = camera.fitting(1, 1)
    pass.fill(pixel => glow_at(share_map, pixel.position_2d()))
  })
}

fn render_paths(edit frame: Frame, segments: [Segment], shown: Camera2d, blur: F32) -> Texture {
  frame.render_to_texture(frame.width, frame.height, transparent, (edit pass) => {
    pass.camera = shown
    marks.draw_paths(edit pass, segments, blur)
  })
}

const glow_samples = 48
const glow_radius: F32 = 8

fn glow_at(share_map: Texture, place: Vec2) -> Rgb {
  var sum = black
  for k in 0..glow_samples {
    offset = direction(F32(k) * golden_angle) * (F32(k) / glow_samples * glow_radius)
    sum += waves.tint(waves.read_at(share_map, place + offset))
  }

  sum / glow_samples
}
