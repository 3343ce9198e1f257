// One cell of the dish, and the only four ways in which it can change: molecules convert, they hop
// to a neighbor, fuel is added, or cells are pooled and shared out again. Other modules decide how
// much of each they'd like, and can't break the rules here whatever they ask for.

// The limit is far more than a cell ever holds. It spares the hot loops their tests for overflow.
pub type Count = Int where 0 <= it <= 1_000_000_000

pub const molecules_at_first = 10_000
pub const full_fuel = 3_000_000

// The three forms of the substance, in the order in which a cell passes through them.
pub type Form = gold | rose | blue

// The form that this one converts into more of itself.
pub fn Form.prey(self) -> Form {
  match self {
    :gold => :blue
    :rose => :gold
    :blue => :rose
  }
}

pub type Cell {
  pub readonly gold: Count,
  pub readonly rose: Count,
  pub readonly blue: Count,
  pub readonly fuel: Count,
}

// What lies beyond the rim of the dish.
pub const dry = Cell { gold: 0, rose: 0, blue: 0, fuel: 0 }

// A freshly poured cell. Whatever isn't gold or rose is blue.
pub fn Cell.new(gold: Count, rose: Count, fuel: Count = full_fuel) -> Cell {
  require gold + rose <= molecules_at_first

  Cell { gold, rose, blue: molecules_at_first - gold - rose, fuel }
}

pub fn Cell.count(self, form: Form) -> Count {
  match form {
    :gold => @gold
    :rose => @rose
    :blue => @blue
  }
}

pub fn Cell.molecules(self) -> Int { @gold + @rose + @blue }

// A cell's color is the form that it has most of. A tie goes to the earlier form.
pub fn Cell.color(self) -> Form {
  claim every form: Form { @count(result) >= @count(form) }

  if @gold >= @rose and @gold >= @blue { :gold } else if @rose >= @blue { :rose } else { :blue }
}

// With less than 0.5% of its fuel, a cell is too dark for its color to be seen.
pub fn Cell.has_faded(self) -> Bool { @fuel < full_fuel / 200 }

// Whether a cell has kept all its molecules, and has spent a unit of fuel for each one that any
// form has gained or lost.
pub spec fn is_paid_for(before: Cell, after: Cell) -> Bool {
  after.molecules() == before.molecules() and every form: Form {
    (after.count(form) - before.count(form)).abs() <= before.fuel - after.fuel
  }
}

// Whether all that has happened to a cell is that each form has converted this many molecules of
// its own prey, at a unit of fuel for each.
pub spec fn has_converted(before: Cell, after: Cell, gold: Int, rose: Int, blue: Int) -> Bool {
  after.gold == before.gold + gold - rose
    and after.rose == before.rose + rose - blue
    and after.blue == before.blue + blue - gold
    and after.fuel == before.fuel - (gold + rose + blue)
    and can_convert(before.gold, gold)
    and can_convert(before.rose, rose)
    and can_convert(before.blue, blue)
}

// No conversion runs backward, and a form that isn't there converts nothing.
spec fn can_convert(present: Int, converted: Int) -> Bool {
  converted == 0 or (converted > 0 and present > 0)
}

// Has a form convert up to `wanted` molecules of its prey, and returns how many it did convert.
pub inline fn Cell.convert(edit self, form: Form, wanted: Count) -> Count {
  spec before = old self
  spec possible = if before.count(form) == 0 {
    0
  } else {
    min(before.count(form.prey()), before.fuel)
  }

  claim result == min(wanted, possible)
  claim @count(form) == before.count(form) + result
  claim @count(form.prey()) == before.count(form.prey()) - result
  claim @fuel == before.fuel - result
  claim @molecules() == before.molecules()
  claim if before.fuel == 0 { self == before }

  if @count(form) == 0 { return 0 }
  converted = min(wanted, min(@count(form.prey()), @fuel))
  match form {
    :gold => (@gold, @blue) = (@gold + converted, @blue - converted)
    :rose => (@rose, @gold) = (@rose + converted, @gold - converted)
    :blue => (@blue, @rose) = (@blue + converted, @rose - converted)
  }

  @fuel -= converted
  converted
}

// How many of each kind hop from one cell to another. A negative number hop the other way.
pub data Hops { gold: Int, rose: Int, blue: Int, fuel: Int }

// Moves molecules and fuel between two cells. Each arrives as what it was when it left.
pub inline fn exchange(edit from: Cell, edit to: Cell, hops: Hops) {
  claim every form: Form {
    from.count(form) + to.count(form) == (old from).count(form) + (old to).count(form)
  }

  claim from.fuel + to.fuel == old from.fuel + old to.fuel

  move(edit from.gold, edit to.gold, hops.gold)
  move(edit from.rose, edit to.rose, hops.rose)
  move(edit from.blue, edit to.blue, hops.blue)
  move(edit from.fuel, edit to.fuel, hops.fuel)
}

inline fn move(edit from: Count, edit to: Count, wanted: Int) {
  moved = max(min(wanted, from), -to)
  from -= moved
  to += moved
}

// Whether a cell has the same molecules, has lost no fuel, and hasn't been filled past full.
pub spec fn is_refueled(before: Cell, after: Cell) -> Bool {
  after == Cell { ..before, fuel: after.fuel }
    and before.fuel <= after.fuel <= max(before.fuel, full_fuel)
}

// Adds up to `wanted` units of fuel, stopping when the cell is full, and returns how many it added.
pub fn Cell.refuel(edit self, wanted: Count) -> Count {
  claim @fuel == old @fuel + result
  claim every form: Form { @count(form) == (old self).count(form) }

  added = min(wanted, max(full_fuel - @fuel, 0))
  @fuel += added
  added
}

// All that some cells hold between them, and how many cells they are.
pub type Pool {
  pub readonly cells: Int = 0,
  pub readonly gold: Int = 0,
  pub readonly rose: Int = 0,
  pub readonly blue: Int = 0,
  pub readonly fuel: Int = 0,
}
  claim @cells >= 0 and @gold >= 0 and @rose >= 0 and @blue >= 0 and @fuel >= 0

pub fn Pool.new() -> Pool { Pool {} }

pub fn Pool.add(edit self, cell: Cell) {
  @cells += 1
  @gold += cell.gold
  @rose += cell.rose
  @blue += cell.blue
  @fuel += cell.fuel
}

// What the cell at this place in the line gets when the pool is shared out. The odd molecules of
// every form go to the head of the line, so a form that leads in the pool trails in no cell.
pub fn Pool.portion(self, place: Int) -> Cell {
  require 0 <= place < @cells
  claim @is_fair(result) and result.color() != @missing_color()
  claim every form: Form {
    if @is_led_by(form) { result.color() == form }
  }

  claim result.gold == @gold_before(place + 1) - @gold_before(place)
  claim result.rose == @rose_before(place + 1) - @rose_before(place)
  claim result.blue == @blue_before(place + 1) - @blue_before(place)
  claim result.fuel == @fuel_before(place + 1) - @fuel_before(place)

  proof shares_keep_order(@gold, @rose, @cells, place)
  proof shares_keep_order(@blue, @gold, @cells, place)
  tilt = @tilt(place)
  Cell {
    gold: even_share(@gold, @cells, place) + tilt,
    rose: even_share(@rose, @cells, place) - tilt,
    blue: even_share(@blue, @cells, place),
    fuel: even_share(@fuel, @cells, place),
  }
}

fn even_share(total: Int, cells: Int, place: Int) -> Int {
  require total >= 0, 0 <= place < cells
  claim result == shared_before(total, cells, place + 1) - shared_before(total, cells, place)

  total / cells + if place < total % cells { 1 } else { 0 }
}

proof fn shares_keep_order(a: Int, b: Int, cells: Int, place: Int) {
  require a >= 0, b >= 0, 0 <= place < cells

  spec gap = even_share(a, cells, place) - even_share(b, cells, place)
  claim if a >= b + cells {
    gap >= 1
  } else if a >= b {
    0 <= gap <= 1
  } else if a > b - cells {
    -1 <= gap <= 0
  } else {
    gap <= -1
  }
}

// Whether the forms are so nearly level that their odd molecules could give cells all three colors.
fn Pool.is_level(self) -> Bool { @gold < @rose < @blue < @gold + @cells }

// Three colors could meet in a tip. So half of a level pool's cells trade a rose for a gold with
// the other half, which leaves none of them blue. If there's an odd cell, the first trades twice.
fn Pool.tilt(self, place: Int) -> Int {
  if not @is_level() { return 0 }
  if place == 0 { 1 + @cells % 2 } else if place < @cells / 2 { 1 } else { -1 }
}

// Whether a cell has the pool's average of everything, give or take the odd molecules and the tilt.
pub spec fn Pool.is_fair(self, cell: Cell) -> Bool {
  @cells > 0
    and -1 <= cell.gold - @gold / @cells <= 3
    and -2 <= cell.rose - @rose / @cells <= 2
    and 0 <= cell.blue - @blue / @cells <= 1
    and 0 <= cell.fuel - @fuel / @cells <= 1
}

// Whether a form is ahead of both the others by at least a molecule for each cell.
pub spec fn Pool.is_led_by(self, form: Form) -> Bool {
  match form {
    :gold => @gold >= max(@rose, @blue) + @cells
    :rose => @rose >= max(@gold, @blue) + @cells
    :blue => @blue >= max(@gold, @rose) + @cells
  }
}

// A color that no portion has.
pub spec fn Pool.missing_color(self) -> Form {
  if @rose <= @gold {
    :rose
  } else if @blue >= @gold + @cells and @blue > @rose {
    :gold
  } else {
    :blue
  }
}

// How much has been shared out by the time that this place in the line is reached.
pub spec fn Pool.gold_before(self, place: Int) -> Int {
  shared_before(@gold, @cells, place) + @tilted_before(place)
}

pub spec fn Pool.rose_before(self, place: Int) -> Int {
  shared_before(@rose, @cells, place) - @tilted_before(place)
}

pub spec fn Pool.blue_before(self, place: Int) -> Int { shared_before(@blue, @cells, place) }
pub spec fn Pool.fuel_before(self, place: Int) -> Int { shared_before(@fuel, @cells, place) }

spec fn shared_before(total: Int, cells: Int, place: Int) -> Int {
  if cells <= 0 { 0 } else { place * (total / cells) + min(place, total % cells) }
}

spec fn Pool.tilted_before(self, place: Int) -> Int {
  if place == 0 or not @is_level() { 0 } else { @cells % 2 + min(place, 2 * (@cells / 2) - place) }
}
