import shading { Vec2, vec2 }
import ./cell { Count, Form }

fn Dish.color_at(self, place: Vec2) -> Form { @liquid.cells[grid.cell_at(place)].color() }

test "passing waves take a place through the colors in order" {
  var dish = Dish(1), changes = 0
  for _ in 0..140 {
    before = dish.color_at(vec2(-60, 20))
    dish.advance(4)
    after = dish.color_at(vec2(-60, 20))
    expect after == before or after.prey() == before
    if after != before { changes += 1 }
  }

  expect changes >= 6
}

fn Dish.run(edit self, seconds: Int) {
  for _ in 0..seconds * 15 { @advance(4) }
}

// A dish with one straight gold front, which runs down the middle and is heading east.
fn straight_front(fuel: Count = cell.full_fuel) -> Dish {
  var dish = Dish(1)
  dish.liquid = Liquid(List.filled_by(grid.size, at => {
    x = grid.place_of(at).x
    if not grid.is_in_dish(at) { return cell.dry }
    Cell(if -4 < x < 0 { 9000 } else { 120 }, if -16 < x <= -4 { 9000 } else { 120 }, fuel: fuel)
  }))

  dish.advance(10)
  dish
}

const across_the_front = Stroke { tool: :cut, from: vec2(-20, 0), to: vec2(20, 0) }

test "a stroke breaks a front into a pair of spirals that turn opposite ways, and last" {
  var dish = straight_front()
  expect dish.marks().is_empty()
  dish.apply(across_the_front)
  dish.run(each(1, 10))
  [north, south] = dish.marks() else panic("there should be two tips")
  expect north.at.y < 0 < south.at.y
  expect (north.spin, south.spin) == (:clockwise, :counterclockwise)
}

test "without fuel, not even a cut converts anything" {
  var dish = straight_front(fuel: 0)
  before = dish.picture()
  dish.apply(across_the_front)
  expect dish.picture() == before
}

test "the current carries the tips along, and piles no liquid up" {
  var dish = Dish(1)
  dish.run(1)
  before = dish.marks()
  dish.run(12)
  expect dish.marks().size == 2
  expect dish.marks().any(mark => before.all(start => (mark.at - start.at).length() > 8))
  for at in grid.cells_near(vec2(0, 0), 100) {
    expect 9800 < dish.liquid.cells[at].molecules() < 10_200
  }
}
