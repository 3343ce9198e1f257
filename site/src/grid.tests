import math { tau }

test "a cell's six neighbors are one width away, in clockwise order" {
  cell = cell_at(vec2(30, -20))
  for k in 0..6 {
    expected = shading.direction(F32(k - 1) * tau / 6)
    expect (place_of(cell + around[k]) - place_of(cell) - expected).length() < 0.001
  }
}

test "the dish keeps clear of the edges of the rhombus, so no row wraps round to the next" {
  for k in 0..side {
    expect not [k, size - 1 - k, k * side, k * side + side - 1].any(cell => is_in_dish(cell))
  }
}

test "a place is in the cell whose middle is nearest" (x: i8, y: i8) {
  place = vec2(F32(x) * 0.37, F32(y) * 0.53)
  cell = cell_at(place)
  for step in around {
    expect (place_of(cell) - place).length() <= (place_of(cell + step) - place).length() + 0.001
  }
}

test "a stroke reaches the same cells as a search of the whole grid finds" {
  (from, to) = each((vec2(-20, 7), vec2(33, -41)), (vec2(80, 0), vec2(900, 40)))
  everywhere = List.filled_by(size, cell => Index(cell))
  expect cells_along(from, to, 6) == everywhere.filter(
    cell => is_in_dish(cell) and distance_to_line(place_of(cell), from, to) < 6
  )
}

test "a place is inside the rim just when its cell is, however far off it is" {
  for k in 0..360 {
    way = shading.direction(F32(k) * tau / 360)
    for distance in [0.0, 95.4, 96.6, 115.0, 200.0, 5000.0] {
      expect (Inside.of(way * F32(distance)) is not none) == (distance < 96.0)
    }
  }
}

expect cells_near(vec2(0, 0), 500).size == cells_in_dish
expect cells_near(vec2(0, 0), 1.1).size == 7
expect cells_near(vec2(-500, 500), 9).is_empty()
expect distance_to_line(vec2(5, 2), vec2(0, 0), vec2(10, 0)) == 2
expect distance_to_line(vec2(13, 4), vec2(0, 0), vec2(10, 0)) == 5
