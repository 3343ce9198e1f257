// The slow eddies of a liquid that's warmed from below. In still liquid a tip only runs round a
// small circle. The eddies draw that out into a wandering chain of loops.
import shading { Vec2, saturate, sin, vec2 }
import ./grid

// This carries the liquid up to about a cell in a second. Much more would tear the waves.
const strength: F32 = 5800

// The height whose contours the current follows, at a place, times `scale`. It's level for two
// cells in from the rim, so no liquid piles up against the glass.
pub fn stream_height_at(place: Vec2, seconds: F32, scale: F32) -> i16 {
  eddies = sin(place.dot(vec2(0.026, 0.006)) + seconds * 0.041 + 1)
    + sin(place.dot(vec2(-0.017, 0.021)) - seconds * 0.057 + 4)
    + sin(place.dot(vec2(-0.008, -0.024)) + seconds * 0.071 + 2)
  shelter = saturate(1 - (place.length() / (grid.radius - 2)).powi(2))
  i16((eddies * shelter * strength * scale).to_int_clamped(-32_000, 32_000))
}
