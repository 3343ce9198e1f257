// How pebbles, specks and the lamp's light look.
import gpu
import graphics { RenderPass, Texture }
import shading { Quad, Rgb, Rgba, Vec2, Vec3, abs, noise, rgb, saturate, smoothstep, sqrt }
import ../props { Prop }
import ./glass
import ./waves { read_at, toward_light }

// `picture` has the cells, `glow` has their light, and `blur` is the width of a pixel.
pub fn draw_solids(
  edit pass: RenderPass,
  props: [Prop],
  picture: gpu.Buffer<u32>,
  glow: Texture,
  blur: F32,
) {
  pass.draw_quads(
    gpu.Buffer.of(solids_from_the_bottom(props)),
    :premultiplied,
    prop => Quad.square(prop.at, prop.radius + 2),
    (pixel, prop) => color_at(prop, pixel.position_2d(), picture, glow, blur),
  )
}

// Each of these is drawn over those before it.
fn solids_from_the_bottom(props: [Prop]) -> List<Prop> {
  // Every pebble and speck is drawn, and no pebble hides a speck.
  claim is_permutation(result, props.filter(prop => prop.kind != :lamp))
  claim every upper in 0..result.size {
    every lower in 0..upper {
      not (result[lower].kind == :speck and result[upper].kind == :pebble)
    }
  }

  props.filter(prop => prop.kind != :lamp).sorted_by(prop => prop.kind == :speck)
}

fn color_at(prop: Prop, place: Vec2, picture: gpu.Buffer<u32>, glow: Texture, blur: F32) -> Rgba {
  color = if prop.kind == :pebble {
    // A pebble and its shadow stop where the open liquid starts, so they hide no way through.
    // Where pixels are large they stop sooner, or a narrow way could fall between two of them.
    openness = waves.openness(picture, place) + blur * 0.1
    pebble_at(prop, place, glow, blur) * smoothstep(0.54, 0.4, openness)
  } else {
    speck_at(place - prop.at, blur)
  }

  color * smoothstep(blur, -blur, place.length() - glass.inside)
}

// A pebble is a wet, veined stone that casts a shadow, and catches the light of passing waves.
fn pebble_at(pebble: Prop, place: Vec2, glow: Texture, blur: F32) -> Rgba {
  offset = place - pebble.at
  outward = offset.normalize_or_zero()

  // The cells that it shuts reach about half a cell past its circle.
  radius = pebble.radius + 0.6
  cover = smoothstep(blur, -blur, offset.length() - radius)
  shadow = smoothstep(radius + 0.7, radius - 0.7, (offset + toward_light * 0.9).length()) * 0.9

  steepness = saturate(offset.length() / radius).powi(2)
  normal = Vec3.of(outward * steepness, sqrt(saturate(1 - steepness * steepness)))
  facing = saturate(normal.dot(Vec3.of(toward_light * 0.66, 0.75)))
  waves = read_at(glow, pebble.at + outward * (radius + 2)).rgb() * (steepness * steepness)
  lit = stone_at(pebble, place) * (waves * 1.2 + (0.05 + facing * facing)) + facing.powi(70) * 0.22
  (lit * cover).with_alpha(max(cover, shadow))
}

// A pebble's place doubles as its random seed.
fn stone_at(pebble: Prop, place: Vec2) -> Rgb {
  stone =
    rgb(0.11, 0.13, 0.16).mix(rgb(0.5, 0.46, 0.4), smoothstep(0.2, 0.8, noise(pebble.at * 3.7)))
  vein = smoothstep(0.035, 0, abs(noise(place * 0.13 + pebble.at * 5) - 0.5))
  stone * (0.7 + noise(place * 0.7) * 0.25 + noise(place * 3.1) * 0.25 + vein * 0.5)
}

// A speck is a small green crystal, with four facets.
fn speck_at(offset: Vec2, blur: F32) -> Rgba {
  turned = offset.rotate(shading.direction(0.4))
  outside = abs(turned.x) * 0.8 + abs(turned.y) * 0.6 - 1.5
  cover = smoothstep(blur, -blur, outside)
  facing = turned.map(shading.sign).dot(toward_light)
  (rgb(0.22, 0.5, 0.07) * ((1 + facing * 0.55) * cover)).with_alpha(
    max(cover, smoothstep(1.2, -0.3, outside))
  )
}

// A color as it looks under the lamp. Scaling it, more than adding to it, keeps the waves distinct.
pub fn lit_by(lamp: Prop, color: Rgb, place: Vec2) -> Rgb {
  from_edge = (place - lamp.at).length() - lamp.radius
  beam = lamp.light_at(place) * 0.65 + smoothstep(0.3, -0.6, from_edge) * 0.25
  halo = smoothstep(14, -6, from_edge).powi(2) * 0.2
  color + (color * 2.4 + rgb(0.06, 0.11, 0.11)) * (beam + halo)
}
