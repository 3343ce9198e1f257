// The honeycomb of cells. Waves spread far more roundly on hexagons than on squares, and just three
// hexagons meet at each corner, which is one for each color of a spiral's tip.
//
// The cells are numbered row by row across a rhombus that the round dish fits inside. Places are
// measured from the middle of the dish, in widths of a cell, with y running down.
import shading { Vec2, round, vec2 }

pub const radius = 96
pub const cells_in_dish = 33_397

const middle = 114
pub const side = 2 * middle + 1
pub const size = side * side
const row_height: F32 = 0.8660254

pub type Index = Int where 0 <= it < size

// What to add to a cell's number to get each of its neighbors', clockwise from the northeast.
pub const around: [Int; 6] = [1 - side, 1, side, side - 1, -1, -side]

pub fn place_of(cell: Index) -> Vec2 {
  (column, row) = (F32(cell % side - middle), F32(cell / side - middle))
  vec2(column + row / 2, row * row_height)
}

// This is worked out in whole numbers, so that the dish has the same cells on every machine.
pub fn is_in_dish(cell: Index) -> Bool {
  (column, row) = (cell % side - middle, cell / side - middle)
  column * column + column * row + row * row < radius * radius
}

// The cell that a place is in. For a place beyond the rhombus, it's one at the edge.
pub fn cell_at(place: Vec2) -> Index {
  row = row_above(place.y)
  (upper, lower) = (nearest_in_row(row, place.x), nearest_in_row(min(row + 1, side - 1), place.x))
  if (place_of(upper) - place).length() < (place_of(lower) - place).length() {
    upper
  } else {
    lower
  }
}

// A place whose cell is inside the rim, whether or not it's under a pebble.
pub type Inside = Vec2 where is_in_dish(cell_at(it))

pub type Row = Int where 0 <= it < side

pub fn row_above(y: F32) -> Row { (y / row_height + F32(middle)).to_int_clamped(0, side - 1) }

pub fn nearest_in_row(row: Row, x: F32) -> Index {
  row * side + round(x - F32(row - middle) / 2 + F32(middle)).to_int_clamped(0, side - 1)
}

// The cells of the dish that are within reach of the line from one place to another.
pub fn cells_along(from: Vec2, to: Vec2, reach: F32) -> List<Index> {
  (low, high) = (from.min(to) - reach, from.max(to) + reach)
  var found = List<Index>()
  for row in row_above(low.y)..=row_above(high.y) {
    for cell in nearest_in_row(row, low.x)..=nearest_in_row(row, high.x) {
      if is_in_dish(cell) and distance_to_line(place_of(cell), from, to) < reach {
        found.push(cell)
      }
    }
  }

  found
}

pub fn cells_near(place: Vec2, reach: F32) -> List<Index> { cells_along(place, place, reach) }

pub fn distance_to_line(place: Vec2, from: Vec2, to: Vec2) -> F32 {
  along = (place - from).dot(to - from) / max((to - from).length_squared(), 0.000001)
  (place - from.mix(to, shading.saturate(along))).length()
}
