// All the liquid in the dish. Other modules can only change it through these methods, so its rules
// hold whatever a student does.
import ./cell { Cell, Count, Form, Hops, Pool, exchange, is_paid_for, is_refueled }
import ./grid { Index, around }
import ./reaction { has_same_forms, is_quenched, is_step }

pub const molecule_count = grid.cells_in_dish * cell.molecules_at_first

// `conversions` and `fuel_poured` count from when the dish was filled.
pub type Liquid {
  pub readonly cells: List<Cell>,
  pub readonly conversions: Int,
  pub readonly fuel_poured: Int,
} where cells.size == grid.size
  // The three forms always add up to the same number of molecules.
  claim @cells.sum(Cell.molecules) == molecule_count
  // Each unit of fuel is still in the dish, or was spent on one conversion.
  claim fuel_in(@cells) + @conversions == @fuel_poured
  claim every method except [refuel] { @fuel_poured == old @fuel_poured }

// What a cell's surroundings are like. A cell that isn't open is beyond the rim or under a pebble.
// `pace` scales the reaction. The current runs along the contours of `stream_height`, as wind does
// along those of a weather map, so it brings a cell as much as it takes away.
pub data Site { is_open: Bool, pace: F32 = 1.0, stream_height: i16 = 0 }

pub spec fn fuel_in(cells: [Cell]) -> Int { cells.sum(each => each.fuel) }

pub spec fn count_in(cells: [Cell], form: Form) -> Int { cells.sum(each => each.count(form)) }

pub spec fn have_same_totals(a: [Cell], b: [Cell]) -> Bool {
  count_in(a, :gold) == count_in(b, :gold)
    and count_in(a, :rose) == count_in(b, :rose)
    and count_in(a, :blue) == count_in(b, :blue)
    and fuel_in(a) == fuel_in(b)
}

// Whether a unit of fuel has gone for each molecule that any form's total has gained or lost.
pub spec fn are_totals_paid_for(before: [Cell], after: [Cell]) -> Bool {
  spent = fuel_in(before) - fuel_in(after)
  (count_in(after, :gold) - count_in(before, :gold)).abs() <= spent
    and (count_in(after, :rose) - count_in(before, :rose)).abs() <= spent
    and (count_in(after, :blue) - count_in(before, :blue)).abs() <= spent
}

// Whether a cell has taken one step of the reaction, whichever way its numbers were rounded.
spec fn has_reacted(before: Cell, after: Cell, pace: F64) -> Bool {
  has_same_forms(before, after)
    and any luck: F64 { 0.0 <= luck < 1.0 and is_step(before, after, pace, luck) }
}

pub fn Liquid.new(take cells: List<Cell>) -> Liquid {
  require cells.size == grid.size, cells.sum(Cell.molecules) == molecule_count

  Liquid { fuel_poured: cells.sum(each => each.fuel), conversions: 0, cells }
}

// Runs a step of the reaction in each open cell. `dice` is the state of the random numbers.
pub fn Liquid.react(edit self, sites: [Site], edit dice: u32) {
  require sites.size == grid.size
  claim every at in 0..grid.size { is_paid_for((old @cells)[at], @cells[at]) }
  claim are_totals_paid_for(old @cells, @cells)

  // Each open cell takes one step at its own pace, and no other cell changes.
  claim every at, before in old @cells {
    if sites[at].is_open {
      has_reacted(before, @cells[at], sites[at].pace)
    } else {
      @cells[at] == before
    }
  }

  // A cell with no fuel doesn't change at all.
  claim every at, before in old @cells {
    if before.fuel == 0 { @cells[at] == before }
  }

  for at in 0..grid.size {
    if not sites[at].is_open { continue }
    luck = F64(roll(edit dice)) / F64(certain)
    @conversions += reaction.react(edit @cells[at], sites[at].pace, luck)
  }
}

// Turns a cell blue, as far as its fuel allows.
pub fn Liquid.quench(edit self, at: Index) {
  claim every other in 0..grid.size { is_paid_for((old @cells)[other], @cells[other]) }
  claim is_quenched((old @cells)[at], @cells[at])
  claim every other, before in old @cells { other == at or @cells[other] == before }

  @conversions += reaction.quench(edit @cells[at])
}

pub fn Liquid.refuel(edit self, at: Index, wanted: Count) {
  claim every form: Form { count_in(@cells, form) == count_in(old @cells, form) }
  claim @conversions == old @conversions
  claim is_refueled((old @cells)[at], @cells[at])
  claim every other, before in old @cells { other == at or @cells[other] == before }

  @fuel_poured += @cells[at].refuel(wanted)
}

// Lets molecules and fuel hop between each pair of open neighbors.
pub fn Liquid.hop(edit self, sites: [Site], edit dice: u32) {
  require sites.size == grid.size

  // Hopping converts nothing, and spends nothing.
  claim have_same_totals(@cells, old @cells)

  // Nothing leaks through the glass or under a pebble.
  claim every at in 0..grid.size { sites[at].is_open or @cells[at] == (old @cells)[at] }

  // Going by the cells as they were keeps the order of the loop from favoring any direction.
  before = copy @cells
  for at in grid.side..grid.size - grid.side {
    invariant have_same_totals(@cells, before)

    if not sites[at].is_open { continue }

    // The other three neighbors have had their turn with this cell already.
    for way in 1..4 {
      invariant have_same_totals(@cells, before)

      next = at + around[way]
      if not sites[next].is_open { continue }
      flow =
        i32(sites[at + around[way - 1]].stream_height) - sites[at + around[way + 1]].stream_height
      hops = hops_between(before[at], before[next], flow, roll(edit dice))
      @cells.edit_two(at, next, (edit from, edit to) => exchange(edit from, edit to, hops))
    }
  }
}

// Whether all the open cells are alike, and one of the colors is in none of them.
pub spec fn is_mixed(cells: [Cell], sites: [Site]) -> Bool {
  require cells.size == grid.size, sites.size == grid.size

  (any form: Form { lacks_color(cells, sites, form) }) and every a in 0..grid.size {
    every b in 0..grid.size {
      if sites[a].is_open and sites[b].is_open { are_alike(cells[a], cells[b]) }
    }
  }
}

pub spec fn lacks_color(cells: [Cell], sites: [Site], form: Form) -> Bool {
  require cells.size == grid.size, sites.size == grid.size

  every at in 0..grid.size {
    if sites[at].is_open { cells[at].color() != form }
  }
}

spec fn are_alike(a: Cell, b: Cell) -> Bool {
  (a.fuel - b.fuel).abs() <= 1 and every form: Form { (a.count(form) - b.count(form)).abs() <= 4 }
}

// Whether every open cell has the color of the form that led the others by a molecule a cell. With
// a smaller lead, there may be too few odd molecules to put it ahead in all of them.
pub spec fn takes_leading_color(before: [Cell], after: [Cell], sites: [Site]) -> Bool {
  require before.size == grid.size, after.size == grid.size, sites.size == grid.size

  every form: Form {
    rival = max(
      held_up_to(before, sites, grid.size, form.prey()),
      held_up_to(before, sites, grid.size, form.prey().prey()),
    )
    if held_up_to(before, sites, grid.size, form) >= rival + open_up_to(sites, grid.size) {
      every at in 0..grid.size {
        if sites[at].is_open { after[at].color() == form }
      }
    }
  }
}

// Spreads each form, and the fuel, evenly over the open cells.
pub fn Liquid.mix(edit self, sites: [Site]) {
  require sites.size == grid.size

  // Mixing converts nothing, spends nothing, and loses nothing to rounding.
  claim have_same_totals(@cells, old @cells) and @conversions == old @conversions
  claim every at in 0..grid.size { sites[at].is_open or @cells[at] == (old @cells)[at] }
  claim is_mixed(@cells, sites) and takes_leading_color(old @cells, @cells, sites)

  var pool = Pool()
  for at in 0..grid.size {
    invariant pool.cells == open_up_to(sites, at)
    invariant pool.gold == held_up_to(@cells, sites, at, :gold)
    invariant pool.rose == held_up_to(@cells, sites, at, :rose)
    invariant pool.blue == held_up_to(@cells, sites, at, :blue)
    invariant pool.fuel == fuel_up_to(@cells, sites, at)
    invariant if pool.cells == 0 { pool == Pool() }

    if sites[at].is_open { pool.add(@cells[at]) }
  }

  var served = 0
  for at in 0..grid.size {
    invariant served == open_up_to(sites, at)
    invariant @cells.size == grid.size and every k in 0..grid.size {
      if k < at and sites[k].is_open {
        pool.is_fair(@cells[k]) and @cells[k].color() != pool.missing_color() and every form: Form {
          if pool.is_led_by(form) { @cells[k].color() == form }
        }
      } else {
        @cells[k] == (old @cells)[k]
      }
    }

    invariant count_in(@cells, :gold)
      == count_in(old @cells, :gold)
        + pool.gold_for_first(served)
        - held_up_to(old @cells, sites, at, :gold)
    invariant count_in(@cells, :rose)
      == count_in(old @cells, :rose)
        + pool.rose_for_first(served)
        - held_up_to(old @cells, sites, at, :rose)
    invariant count_in(@cells, :blue)
      == count_in(old @cells, :blue)
        + pool.blue_for_first(served)
        - held_up_to(old @cells, sites, at, :blue)
    invariant fuel_in(@cells)
      == fuel_in(old @cells) + pool.fuel_for_first(served) - fuel_up_to(old @cells, sites, at)

    if not sites[at].is_open { continue }
    @cells[at] = pool.portion(served)
    served += 1
  }
}

// How many of the cells numbered below `end` are open, and what those hold.
spec fn open_up_to(sites: [Site], end: Int) -> Int {
  require 0 <= end <= sites.size

  sites[..end].count(site => site.is_open)
}

spec fn held_up_to(cells: [Cell], sites: [Site], end: Int, form: Form) -> Int {
  require 0 <= end <= cells.size <= sites.size

  range_list(0, end).sum(at => if sites[at].is_open { Int(cells[at].count(form)) } else { 0 })
}

spec fn fuel_up_to(cells: [Cell], sites: [Site], end: Int) -> Int {
  require 0 <= end <= cells.size <= sites.size

  range_list(0, end).sum(at => if sites[at].is_open { Int(cells[at].fuel) } else { 0 })
}

// Chances are counted in 65,536ths.
const certain = 1 << 16
const hop_chance = certain / 16

// Each molecule has the same chance of hopping to a neighbor, which `flow` raises in one direction
// and lowers in the other. These are the numbers that are left once the two ways have canceled.
inline fn hops_between(from: Cell, to: Cell, flow: i32, luck: u16) -> Hops {
  (out, back) = (hop_chance + Int(flow), hop_chance - Int(flow))
  Hops {
    gold: (from.gold * out - to.gold * back + luck) >> 16,
    rose: (from.rose * out - to.rose * back + luck) >> 16,
    blue: (from.blue * out - to.blue * back + luck) >> 16,
    fuel: (from.fuel * out - to.fuel * back + luck) >> 16,
  }
}

// This is called 130,000 times in a step, so it's about the cheapest generator that there is.
inline fn roll(edit dice: u32) -> u16 {
  dice = dice *% 1_664_525 +% 1_013_904_223
  u16(dice >> 16)
}
