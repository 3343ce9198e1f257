import math { tau }
import shading { direction }
import ./dish { Dish, cells_of, run_steps, sites_of, tips_of }
import ./liquid { open_sites }

// Gold lies to the east of the center. With a `turn` of 1, rose comes next going clockwise.
fn pinwheel(center: Vec2, turn: F32) -> List<Cell> {
  List.filled_by(grid.size, at => {
    offset = grid.place_of(at) - center
    lean = offset * (2000 / max(offset.length(), 4))
    gold = 3333 + lean.x
    rose = 3333 + lean.dot(direction(turn * tau / 3))
    Cell(gold.to_int_clamped(0, 10_000), rose.to_int_clamped(0, 10_000))
  })
}

test "a pinwheel has one tip, at its center" {
  center = each(vec2(0.5, 0.3), vec2(-40.1, 22.7), vec2(13, -60.2))
  cells = pinwheel(center, 1)
  tips = find(cells, open_sites())
  expect tips.size == 1
  expect (tips[0].place(cells) - center).length() < 0.02
}

test "a spiral turns away from the rose that its gold front leaves behind" {
  expect find(pinwheel(vec2(3, 4), 1), open_sites())[0].spin == :counterclockwise
  expect find(pinwheel(vec2(3, 4), -1), open_sites())[0].spin == :clockwise
}

test "stripes of all three colors have no tips" {
  bands = [Cell(9000, 500), Cell(500, 9000), Cell(500, 500)]
  expect find(List.filled_by(grid.size, at => bands[at / grid.side % 3]), open_sites()).is_empty()
}

test "a spiral that's wound around a pebble has no tip" {
  var sites = open_sites()
  for at in grid.cells_near(vec2(3, 4), 3) { sites[at].is_open = false }
  expect find(pinwheel(vec2(3, 4), 1), sites).is_empty()
}

test "a corner is no tip if any one of its cells has less than 0.5% of its fuel" {
  var cells = pinwheel(vec2(3, 4), 1)
  Corner { first, second, third } = find(cells, open_sites())[0].corner
  at = each(first, second, third)
  (fuel, tips) = each((cell.Count(15_000), 1), (14_999, 0))
  cells[at] = Cell(cells[at].gold, cells[at].rose, fuel: fuel)
  expect find(cells, open_sites()).size == tips
}

// A poured cell has just 10,000 molecules, so these hop into an empty one.
fn holding(gold: Int, rose: Int, blue: Int) -> Cell {
  var filled = cell.dry
  for source in [Cell(10_000, 0), Cell(0, 10_000), Cell(0, 0)] {
    var from = copy source
    cell.exchange(edit from, edit filled, cell.Hops { gold, rose, blue, fuel: 10_000 })
  }

  filled
}

// How many tips there are when these are the only open cells, and meet at a corner.
fn tips_among(three: [Cell]) -> Int {
  Corner { first, second, third } = corner_of(grid.cell_at(vec2(0, 0)), each(1, 2))
  var cells = List.filled(grid.size, cell.dry)
  var sites = List.filled(grid.size, Site { is_open: false })
  for k, at in [first, second, third] {
    (cells[at], sites[at]) = (three[k], Site { is_open: true })
  }

  find(cells, sites).size
}

test "three colors are a tip only if two of the cells differ by more than 50 molecules of a form" {
  (rose, blue) = (holding(3317, 3367, 3317), holding(3317, 3317, 3367))
  (gold, tips) = each((3367, 0), (3368, 1))
  expect tips_among([holding(gold, 3317, 3317), rose, blue]) == tips
}

test "a mark is within a cell's width of its corner" (a: (u8, u8), b: (u8, u8), c: (u8, u8)) {
  tip = Tip { corner: corner_of(0, 1), spin: :clockwise }
  var cells = List.filled(grid.side + 1, Cell(Int(a.0) * 19, Int(a.1) * 19))
  cells[1] = Cell(Int(b.0) * 19, Int(b.1) * 19)
  cells[grid.side] = Cell(Int(c.0) * 19, Int(c.1) * 19)
  expect (tip.place(cells) - tip.corner.place()).length() < 1.001
}

test "a mark is at its corner if the three forms are level nowhere" {
  tip = Tip { corner: corner_of(0, 1), spin: :clockwise }
  var cells = List.filled(grid.side + 1, Cell(5000, 1000))
  cells[1] = each(Cell(5000, 1000), Cell(1000, 5000))
  expect tip.place(cells) == tip.corner.place()
}

// The corners at which three open cells have the three colors, and each has this much fuel. Two of
// them have to differ by `least_gap` molecules of some form.
pub fn full_cycles(dish: Dish, least_fuel: Int, least_gap: Int = 0) -> List<Vec2> {
  (cells, sites) = (cells_of(dish), sites_of(dish))
  var corners = List<Vec2>()
  for at in grid.cells_near(vec2(0, 0), 100) {
    for way in 1..3 {
      three = [Int(at), at + grid.around[way], at + grid.around[way + 1]]
      if three.all(k => sites[k].is_open and cells[k].fuel >= least_fuel)
          and Form.all.all(form => three.any(k => cells[k].color() == form))
          and Form.all.any(form => {
            counts = three.map(k => Int(cells[k].count(form))).sorted()
            counts[2] - counts[0] >= least_gap
          }) {
        [a, b, c] = three.map(k => grid.place_of(k)) else panic("there are three")
        corners.push((a + b + c) / 3)
      }
    }
  }

  corners
}

test "each mark in a storm is beside three cells of three colors, and turns from rose to gold" {
  var dish = Dish(:storm, 3)
  run_steps(edit dish, 20)
  expect dish.marks().size == 16 and dish.corners().size == 16
  for k, corner in dish.corners() {
    [gold, rose, _] = Form.all.map(form => {
      at = grid.cells_near(corner.at, 0.58)
          .first_where(near => cells_of(dish)[near].color() == form)
        else panic("a color is missing")
      grid.place_of(at) - corner.at
    }) else panic("there are three")

    mark = dish.marks()[k]
    expect (mark.at - corner.at).length() < 1.001 and mark.spin == corner.spin
    expect (mark.spin == :clockwise) == (rose.cross(gold) > 0)
  }
}

// The number is a fingerprint of every tip at every step. It comes out the same without the rule of
// 50 molecules, so that rule hides no tip of a real spiral here.
test "unmixed, Last drops has each tip at an exact corner and spin at every step, until it fades" {
  set_time_limit(480s)
  var dish = Dish(:dregs, 2), fingerprint = 0
  for _ in 0..90 * 60 {
    run_steps(edit dish, 1)
    for tip in tips_of(dish) {
      for number in [dish.steps_taken(), tip.corner.first, tip.corner.second, Int(tip.spin)] {
        fingerprint = (fingerprint * 31 + number) % 1_000_000_007
      }
    }
  }

  expect dish.readings().supply == :spent and dish.marks().is_empty()
  expect fingerprint == 923_141_207
}
