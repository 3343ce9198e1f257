import shading { Vec2, vec2 }
import ./cell { Form }

fn Dish.color_at(self, place: Vec2) -> Form { @liquid.cells[grid.cell_at(place)].color() }

test "passing waves take a place through the colors in order" {
  var dish = Dish(1), changes = 0
  for _ in 0..140 {
    before = dish.color_at(vec2(-60, 20))
    dish.advance(4)
    after = dish.color_at(vec2(-60, 20))
    expect after == before or after.prey() == before
    if after != before { changes += 1 }
  }

  expect changes >= 6
}
