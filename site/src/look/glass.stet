// The glass dish, and the bench that it stands on.
import graphics { Texture }
import shading { Rgb, Vec2, exp, rgb, saturate, smoothstep }
import ../grid
import ./camera
import ./waves { read_at, toward_light }

// This is the page's background too, so the canvas has no visible edge.
pub const bench = shading.srgb(0x0b0d16)

// The outermost cells reach about this far, and the glass mustn't hide a way that runs through
// them.
pub const inside: F32 = grid.radius + 0.4
const outside: F32 = grid.radius + 3
const sheen = rgb(0.7, 0.82, 1)

// `share_map` has the liquid's shares of the forms at each place, and `glow` has its light,
// blurred. `blur` is the width of a pixel.
pub fn color_at(share_map: Texture, glow: Texture, place: Vec2, blur: F32) -> Rgb {
  distance = place.length()
  if distance < inside - blur { return liquid_at(share_map, glow, place, blur) }
  if distance > outside + blur { return bench_at(glow, place) }

  liquid_at(share_map, glow, place, blur)
    .mix(rim_at(glow, place), smoothstep(-blur, blur, distance - inside))
    .mix(bench_at(glow, place), smoothstep(-blur, blur, distance - outside))
}

// The liquid dims where it climbs the wall, and its surface reflects a little of the room.
fn liquid_at(share_map: Texture, glow: Texture, place: Vec2, blur: F32) -> Rgb {
  from_wall = max(inside - place.length(), 0)
  shade = 1 - 0.2 * exp(-from_wall * 0.6) - 0.3 * exp(-from_wall * 0.05)
  reflection = smoothstep(0.8, 1, place.normalize_or_zero().dot(toward_light))
    * smoothstep(2, 3, from_wall) * exp(-from_wall * 0.25)
  (waves.color_at(share_map, place, blur) + read_at(glow, place).rgb() * 0.05) * shade
    + sheen * (reflection * 0.3)
}

// The wall pipes up the light of the liquid beside it, and its two edges glint.
fn rim_at(glow: Texture, place: Vec2) -> Rgb {
  outward = place.normalize_or_zero()
  across = saturate((place.length() - inside) / (outside - inside))
  piped = read_at(glow, outward * (inside - 1 - across * 6)).rgb()
  edges = exp(-((across - 0.12) * 11).powi(2)) * 0.6 + exp(-((across - 0.86) * 9).powi(2))
  facing = outward.dot(toward_light)
  glint = 0.07 + saturate(facing).powi(10) * 0.9 + saturate(-facing).powi(24) * 0.4
  bench + piped * (0.07 + edges * 0.3) + sheen * (glint * (edges + 0.1))
}

fn bench_at(glow: Texture, place: Vec2) -> Rgb {
  spill = read_at(glow, place.normalize_or_zero() * (inside - 4)).rgb()
  nearness = smoothstep(camera.reach, outside - 3, place.length())
  bench + (spill * 0.05 + sheen * 0.012) * (nearness * nearness)
}
