// The part of the bench that the canvas shows.
import shading { Camera2d, vec2 }
import ../grid

// The canvas shows at least this far from the middle of the dish, whatever its shape.
pub const reach: F32 = grid.radius + 10

pub fn fitting(width: F32, height: F32) -> Camera2d {
  half = vec2(width, height) * (reach / max(min(width, height), 1))
  Camera2d { top_left: -half, size: half * 2 }
}
