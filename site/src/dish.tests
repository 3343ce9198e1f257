import shading { Vec2, vec2 }
import ./cell { Form }

fn Dish.color_at(self, place: Vec2) -> Form { @liquid.cells[grid.cell_at(place)].color() }

test "passing waves take a place through the colors in order" {
  var dish = Dish(1), changes = 0
  for _ in 0..140 {
    before = dish.color_at(vec2(-60, 20))
    dish.advance(4)
    after = dish.color_at(vec2(-60, 20))
    expect after == before or after.prey() == before
    if after != before { changes += 1 }
  }

  expect changes >= 6
}

fn Dish.run(edit self, seconds: Int) {
  for _ in 0..seconds * 15 { @advance(4) }
}

test "the current carries the tips along, and piles no liquid up" {
  var dish = Dish(1)
  dish.run(1)
  before = dish.marks()
  dish.run(12)
  expect dish.marks().size == 2
  expect dish.marks().any(mark => before.all(start => (mark.at - start.at).length() > 8))
  for at in grid.cells_near(vec2(0, 0), 100) {
    expect 9800 < dish.liquid.cells[at].molecules() < 10_200
  }
}
