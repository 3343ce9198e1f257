// One cell of the dish, and the only four ways in which it can change: molecules convert, they hop
// to a neighbor, fuel is added, or cells are pooled and shared out again. Other modules decide how
// much of each they'd like, and can't break the rules here whatever they ask for.
part pool

// The limit is far more than a cell ever holds. It spares the hot loops their tests for overflow.
pub type Count = Int where 0 <= it <= 1_000_000_000

pub const molecules_at_first = 10_000
pub const full_fuel = 3_000_000

// The three forms of the substance, in the order in which a cell passes through them.
pub type Form = gold | rose | blue

// The form that this one converts into more of itself.
pub fn Form.prey(self) -> Form {
  match self {
    :gold => :blue
    :rose => :gold
    :blue => :rose
  }
}

pub type Cell {
  pub readonly gold: Count,
  pub readonly rose: Count,
  pub readonly blue: Count,
  pub readonly fuel: Count,
}

// What lies beyond the rim of the dish.
pub const dry = Cell { gold: 0, rose: 0, blue: 0, fuel: 0 }

// A freshly poured cell. Whatever isn't gold or rose is blue.
pub fn Cell.new(gold: Count, rose: Count, fuel: Count = full_fuel) -> Cell {
  require gold + rose <= molecules_at_first

  Cell { gold, rose, blue: molecules_at_first - gold - rose, fuel }
}

pub fn Cell.count(self, form: Form) -> Count {
  match form {
    :gold => @gold
    :rose => @rose
    :blue => @blue
  }
}

pub fn Cell.molecules(self) -> Int { @gold + @rose + @blue }

// A cell's color is the form that it has most of. A tie goes to the earlier form.
pub fn Cell.color(self) -> Form {
  claim every form: Form { @count(result) >= @count(form) }

  if @gold >= @rose and @gold >= @blue { :gold } else if @rose >= @blue { :rose } else { :blue }
}

// With less than 0.5% of its fuel, a cell is too dark for its color to be seen.
pub fn Cell.has_faded(self) -> Bool { @fuel < full_fuel / 200 }

// Whether a cell has kept all its molecules, and has spent a unit of fuel for each one that any
// form has gained or lost.
pub spec fn is_paid_for(before: Cell, after: Cell) -> Bool {
  after.molecules() == before.molecules() and every form: Form {
    (after.count(form) - before.count(form)).abs() <= before.fuel - after.fuel
  }
}

// Whether all that has happened to a cell is that each form has converted this many molecules of
// its own prey, at a unit of fuel for each.
pub spec fn has_converted(before: Cell, after: Cell, gold: Int, rose: Int, blue: Int) -> Bool {
  after.gold == before.gold + gold - rose
    and after.rose == before.rose + rose - blue
    and after.blue == before.blue + blue - gold
    and after.fuel == before.fuel - (gold + rose + blue)
    and can_convert(before.gold, gold)
    and can_convert(before.rose, rose)
    and can_convert(before.blue, blue)
}

// No conversion runs backward, and a form that isn't there converts nothing.
spec fn can_convert(present: Int, converted: Int) -> Bool {
  converted == 0 or (converted > 0 and present > 0)
}

// Has a form convert up to `wanted` molecules of its prey, and returns how many it did convert.
pub inline fn Cell.convert(edit self, form: Form, wanted: Count) -> Count {
  spec before = old self
  spec possible = if before.count(form) == 0 {
    0
  } else {
    min(before.count(form.prey()), before.fuel)
  }

  claim result == min(wanted, possible)
  claim @count(form) == before.count(form) + result
  claim @count(form.prey()) == before.count(form.prey()) - result
  claim @fuel == before.fuel - result
  claim @molecules() == before.molecules()
  claim if before.fuel == 0 { self == before }

  if @count(form) == 0 { return 0 }
  converted = min(wanted, min(@count(form.prey()), @fuel))
  match form {
    :gold => (@gold, @blue) = (@gold + converted, @blue - converted)
    :rose => (@rose, @gold) = (@rose + converted, @gold - converted)
    :blue => (@blue, @rose) = (@blue + converted, @rose - converted)
  }

  @fuel -= converted
  converted
}

// How many of each kind hop from one cell to another. A negative number hop the other way.
pub data Hops { gold: Int, rose: Int, blue: Int, fuel: Int }

// Moves molecules and fuel between two cells. Each arrives as what it was when it left.
pub inline fn exchange(edit from: Cell, edit to: Cell, hops: Hops) {
  claim every form: Form {
    from.count(form) + to.count(form) == (old from).count(form) + (old to).count(form)
  }

  claim from.fuel + to.fuel == old from.fuel + old to.fuel

  move(edit from.gold, edit to.gold, hops.gold)
  move(edit from.rose, edit to.rose, hops.rose)
  move(edit from.blue, edit to.blue, hops.blue)
  move(edit from.fuel, edit to.fuel, hops.fuel)
}

inline fn move(edit from: Count, edit to: Count, wanted: Int) {
  moved = max(min(wanted, from), -to)
  from -= moved
  to += moved
}

// Whether a cell has the same molecules, has lost no fuel, and hasn't been filled past full.
pub spec fn is_refueled(before: Cell, after: Cell) -> Bool {
  after == Cell { ..before, fuel: after.fuel }
    and before.fuel <= after.fuel <= max(before.fuel, full_fuel)
}

// Adds up to `wanted` units of fuel, stopping when the cell is full, and returns how many it added.
pub fn Cell.refuel(edit self, wanted: Count) -> Count {
  claim @fuel == old @fuel + result
  claim every form: Form { @count(form) == (old self).count(form) }

  added = min(wanted, max(full_fuel - @fuel, 0))
  @fuel += added
  added
}
