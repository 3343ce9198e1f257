// How the liquid looks.
import gpu
import graphics { Texture }
import shading { Rgb, Rgba, Vec2, abs, fract, rgb, saturate, smoothstep, sqrt, transparent, vec2 }
import ../grid
import ./camera

const white_hot = rgb(2.2, 1.35, 0.36)
const amber = rgb(1.5, 0.42, 0.02)
const coral = rgb(1.0, 0.09, 0.06)
const crimson = rgb(0.5, 0.012, 0.1)
const plum = rgb(0.1, 0.006, 0.11)
const midnight = rgb(0.002, 0.012, 0.08)
const ghost = rgb(0.22, 0.28, 0.5)
const spent = rgb(0.009, 0.012, 0.026)
const teal = rgb(0.0, 0.17, 0.5)

// The shares of the forms at a place, blended from the cells around it. r, g and b are those of
// gold, rose and blue, and a is the vigor.
pub fn blend_cells(picture: gpu.Buffer<u32>, place: Vec2) -> Rgba {
  sum = weigh_cells(picture, place)
  sum / max(sum.r + sum.g + sum.b, 0.0001)
}

// The share of the cells around a place that are open. It's about 0.56 along the narrowest way
// that molecules can hop through, and 0.44 across the thinnest join that stops them.
pub fn openness(picture: gpu.Buffer<u32>, place: Vec2) -> F32 {
  sum = weigh_cells(picture, place)
  (sum.r + sum.g + sum.b) / whole_weight
}

// The weights of the cells around any place add up to about this.
const whole_weight: F32 = 2.9

fn weigh_cells(picture: gpu.Buffer<u32>, place: Vec2) -> Rgba {
  var sum = transparent
  for down in -1..3 {
    row = (grid.row_above(place.y) + down).clamp(0, grid.side - 1)
    for across in -2..2 {
      cell = grid.nearest_in_row(row, place.x + F32(across) + 0.5)
      weight = saturate(1 - (grid.place_of(cell) - place).length_squared() / 3.2).powi(3)
      sum += Rgba.from_bytes(picture.items()[cell]) * weight
    }
  }

  sum
}

// Reads a texture that was drawn of the square around the dish.
pub fn read_at(texture: Texture, place: Vec2) -> Rgba {
  texture.sample(place / (2 * camera.reach) + 0.5)
}

// The colors drain away to a cold ghost of themselves as the fuel runs low.
pub fn tint(shares: Rgba) -> Rgb {
  fresh = fresh_tint(shares)
  drained = (ghost * (fresh.r + fresh.b)).mix(fresh, smoothstep(0.1, 0.75, shares.a))
  spent.mix(drained, 0.03 + 0.97 * smoothstep(0, 0.7, shares.a))
}

// Each color is brightest where it's fresh. The edge of a gold front is kept sharp, and the others
// are left soft.
fn fresh_tint(shares: Rgba) -> Rgb {
  (gold, rose, blue) = (shares.r, shares.g, shares.b)
  resting = midnight + teal * smoothstep(0.012, 0.45, gold).pow(0.7)
  cooling = crimson.mix(plum, sqrt(saturate((blue - gold) * 1.9))).mix(coral, saturate(gold * 2))
  flashing = amber.mix(white_hot, smoothstep(-0.45, 0.5, blue - rose))
  resting
    .mix(cooling, smoothstep(-0.3, 0.25, rose - blue))
    .mix(flashing, smoothstep(-0.07, 0.07, gold - blue) * smoothstep(-0.2, 0.15, gold - rose))
}

// The light comes from the top left.
pub const toward_light = vec2(-0.6, -0.8)

// The fronts are shaded as if they stood a little above the resting liquid. `blur` is the width of
// a pixel.
pub fn color_at(share_map: Texture, place: Vec2, blur: F32) -> Rgb {
  shares = read_at(share_map, place)
  across = read_at(share_map, place + vec2(0.5, 0)) - read_at(share_map, place - vec2(0.5, 0))
  down = read_at(share_map, place + vec2(0, 0.5)) - read_at(share_map, place - vec2(0, 0.5))
  slope = vec2(across.b, down.b)
  tint(shares) * (1 + slope.dot(toward_light) * 1.3 + contour(shares, slope.length(), blur) * 0.45)
}

// Fine lines follow the blue as it returns, like the bands in an agate.
fn contour(shares: Rgba, steepness: F32, blur: F32) -> F32 {
  from_line = abs(fract(shares.b * 7) - 0.5) / max(steepness * 7, 0.001)
  smoothstep(0.05 + blur, 0, from_line) * smoothstep(0.005, 0.04, steepness)
    * smoothstep(0.06, 0.03, shares.r)
}
