// Finds the tips of the spirals. A tip is a corner of the honeycomb around which the colors make a
// full cycle, haven't faded, and aren't all but even.
import shading { Vec2, vec2 }
import ./cell { Cell, Form, full_fuel }
import ./grid { Index, around }
import ./liquid { Site, lacks_color }

// Cells that differ by no more than this many molecules of any form look alike. As a mixed dish's
// forms pass each other, its odd molecules can give such cells all three colors.
const faint_difference = 50

pub type Spin = clockwise | counterclockwise

// The three cells that meet at a corner, in clockwise order.
pub data Corner { first: Index, second: Index, third: Index }

pub data Tip { corner: Corner, spin: Spin }

// Each cell has two of the corners to its name: 1 is at its southeast, and 2 is at its south.
fn corner_of(at: Int, way: Int) -> Corner {
  require 0 <= at < grid.size - grid.side, 1 <= way <= 2

  Corner { first: at, second: at + around[way], third: at + around[way + 1] }
}

// Whether the three cells are all neighbors of each other, and in clockwise order.
pub spec fn Corner.is_real(self) -> Bool {
  around.has(@third - @second) and around.has(@first - @third) and any way in 0..6 {
    @second - @first == around[way] and @third - @first == around[(way + 1) % 6]
  }
}

// Whether it's the same corner, whichever of its cells comes first.
spec fn Corner.is_same_as(self, other: Corner) -> Bool {
  other == self
    or other == Corner { first: @second, second: @third, third: @first }
    or other == Corner { first: @third, second: @first, third: @second }
}

// Whether a cell's color can be seen: it's open, and has at least 0.5% of a full cell's fuel.
spec fn shows_color(cell: Cell, site: Site) -> Bool {
  site.is_open and 1000 * cell.fuel >= 5 * full_fuel
}

// Whether a corner's three colors can be seen, and each has its prey just ahead of it, going round
// the way that it spins.
spec fn makes_full_cycle(cells: [Cell], sites: [Site], tip: Tip) -> Bool {
  require cells.size == grid.size, sites.size == grid.size

  Corner { first, second, third } = tip.corner
  (a, b, c) = (cells[first].color(), cells[second].color(), cells[third].color())
  shows_color(cells[first], sites[first])
    and shows_color(cells[second], sites[second])
    and shows_color(cells[third], sites[third])
    and match tip.spin {
      :clockwise => a.prey() == b and b.prey() == c and c.prey() == a
      :counterclockwise => a.prey() == c and c.prey() == b and b.prey() == a
    }
}

// Whether there's a full cycle, and two of its cells differ by more than 50 molecules of some form.
pub spec fn is_tip(cells: [Cell], sites: [Site], tip: Tip) -> Bool {
  require cells.size == grid.size, sites.size == grid.size

  (a, b, c) = (cells[tip.corner.first], cells[tip.corner.second], cells[tip.corner.third])
  makes_full_cycle(cells, sites, tip) and any form: Form {
    (a.count(form) - b.count(form)).abs() > 50
      or (b.count(form) - c.count(form)).abs() > 50
      or (c.count(form) - a.count(form)).abs() > 50
  }
}

// Whether each tip at this cell's corners is among these.
spec fn has_tips_of(at: Int, cells: [Cell], sites: [Site], tips: [Tip]) -> Bool {
  require cells.size == grid.size, sites.size == grid.size, 0 <= at < grid.size - grid.side

  every way in 1..3 {
    every spin: Spin {
      tip = Tip { corner: corner_of(at, way), spin }
      if is_tip(cells, sites, tip) { tips.has(tip) }
    }
  }
}

spec fn are_distinct(tips: [Tip]) -> Bool {
  every later in 0..tips.size {
    every earlier in 0..later { not tips[earlier].corner.is_same_as(tips[later].corner) }
  }
}

pub fn find(cells: [Cell], sites: [Site]) -> List<Tip> {
  require cells.size == grid.size, sites.size == grid.size

  // A tip is found only where the colors make a full cycle in uneven liquid.
  claim every tip in result { tip.corner.is_real() and is_tip(cells, sites, tip) }

  // And it's found wherever they do, with the lowest-numbered of its cells first.
  claim every tip: Tip {
    if tip.corner.is_real() and is_tip(cells, sites, tip) {
      any found in result {
        found.spin == tip.spin
          and found.corner.is_same_as(tip.corner)
          and found.corner.first < min(found.corner.second, found.corner.third)
      }
    }
  }

  // No tip is counted twice.
  claim are_distinct(result)

  // Nobody is shown a spiral in a dish whose open liquid lacks one of the colors.
  claim every form: Form {
    if lacks_color(cells, sites, form) { result.is_empty() }
  }

  // Nor is anyone shown one in a dish that has gone dark all over.
  claim if cells.all(each => each.fuel < 15_000) { result.is_empty() }

  var tips = List<Tip>()
  for at in 0..grid.size - grid.side {
    invariant every tip in tips {
      tip.corner.first < min(at, min(tip.corner.second, tip.corner.third))
    }

    invariant are_distinct(tips)
    invariant every done in 0..at { has_tips_of(done, cells, sites, tips) }

    if not sites[at].is_open { continue }
    if tip_at(corner_of(at, 1), cells, sites) is some(tip) { tips.push(tip) }
    if tip_at(corner_of(at, 2), cells, sites) is some(tip) { tips.push(tip) }
  }

  tips
}

inline fn tip_at(corner: Corner, cells: [Cell], sites: [Site]) -> Tip? {
  Corner { first, second, third } = corner
  (a, b, c) = (cells[first].color(), cells[second].color(), cells[third].color())
  if a == b or b == c or c == a { return none }
  if not (sites[second].is_open and sites[third].is_open) { return none }
  if cells[first].has_faded() or cells[second].has_faded() or cells[third].has_faded() {
    return none
  }

  if not are_uneven(cells[first], cells[second], cells[third]) { return none }
  Tip { corner, spin: if a.prey() == b { :clockwise } else { :counterclockwise } }
}

fn are_uneven(a: Cell, b: Cell, c: Cell) -> Bool { differ(a, b) or differ(b, c) or differ(c, a) }

fn differ(a: Cell, b: Cell) -> Bool {
  Form.all.any(form => (a.count(form) - b.count(form)).abs() > faint_difference)
}

pub fn Corner.place(self) -> Vec2 {
  (grid.place_of(@first) + grid.place_of(@second) + grid.place_of(@third)) / 3
}

// A mark is never put farther than this from its corner.
const most_offset: F32 = 1.0

// Where to mark a tip. It's the point at which the three forms would be level if the cells blended
// into each other, so the mark glides from one corner to the next.
pub fn Tip.place(self, cells: [Cell]) -> Vec2 {
  claim (result - @corner.place()).length() < 1.001

  Corner { first, second, third } = @corner
  (a, b, c) = (lean(cells[first]), lean(cells[second]), lean(cells[third]))
  (at_a, at_b, at_c) = (grid.place_of(first), grid.place_of(second), grid.place_of(third))
  middle = @corner.place()
  area = (b - a).cross(c - a)
  nudged(middle, (at_a * b.cross(c) + at_b * c.cross(a) + at_c * a.cross(b)) / area - middle)
}

fn nudged(middle: Vec2, offset: Vec2) -> Vec2 {
  proved require middle.x.abs() <= 200, middle.y.abs() <= 200
  claim (result - middle).length() < 1.001

  // If the forms are level nowhere, the area is 0, and the offset is infinite or not a number.
  if not (offset.x.abs() < 1e12 and offset.y.abs() < 1e12) { return middle }
  nudge = offset * (most_offset / max(offset.length(), most_offset))
  proof rounding_adds_little(middle, nudge)
  middle + nudge
}

proof fn rounding_adds_little(middle: Vec2, nudge: Vec2) {
  require middle.x.abs() <= 200, middle.y.abs() <= 200
  require nudge.x.abs() <= 1.001, nudge.y.abs() <= 1.001
  require nudge.x * nudge.x + nudge.y * nudge.y <= 1.0001
  claim (middle + nudge - middle).length() < 1.001

  moved = middle + nudge - middle
  prove (moved.x - nudge.x).abs() <= 0.0001 and (moved.y - nudge.y).abs() <= 0.0001
}

// How far a cell is from having as much of each form.
fn lean(cell: Cell) -> Vec2 { vec2(F32(cell.gold - cell.blue), F32(cell.rose - cell.blue)) }
