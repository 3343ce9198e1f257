// Pools some cells and shares them out again, for Mix. It's a part of cell.stet, since no other
// module may choose all of a cell's counts.
part of cell

// All that some cells hold between them, and how many cells they are.
pub type Pool {
  pub readonly cells: Int = 0,
  pub readonly gold: Int = 0,
  pub readonly rose: Int = 0,
  pub readonly blue: Int = 0,
  pub readonly fuel: Int = 0,
}
  claim @cells >= 0 and @gold >= 0 and @rose >= 0 and @blue >= 0 and @fuel >= 0

pub fn Pool.new() -> Pool { Pool {} }

pub fn Pool.add(edit self, cell: Cell) {
  @cells += 1
  @gold += cell.gold
  @rose += cell.rose
  @blue += cell.blue
  @fuel += cell.fuel
}

// What the cell at this place in the line gets when the pool is shared out. The odd molecules of
// every form go to the head of the line, so a form that leads in the pool trails in no cell.
pub fn Pool.portion(self, place: Int) -> Cell {
  require 0 <= place < @cells
  claim @is_fair(result) and result.color() != @missing_color()
  claim every form: Form {
    if @is_led_by(form) { result.color() == form }
  }

  claim result.gold == @gold_for_first(place + 1) - @gold_for_first(place)
  claim result.rose == @rose_for_first(place + 1) - @rose_for_first(place)
  claim result.blue == @blue_for_first(place + 1) - @blue_for_first(place)
  claim result.fuel == @fuel_for_first(place + 1) - @fuel_for_first(place)

  proof shares_keep_order(@gold, @rose, @cells, place)
  proof shares_keep_order(@blue, @gold, @cells, place)
  tilt = @tilt(place)
  Cell {
    gold: even_share(@gold, @cells, place) + tilt,
    rose: even_share(@rose, @cells, place) - tilt,
    blue: even_share(@blue, @cells, place),
    fuel: even_share(@fuel, @cells, place),
  }
}

fn even_share(total: Int, cells: Int, place: Int) -> Int {
  require total >= 0, 0 <= place < cells
  claim result == share_for_first(total, cells, place + 1) - share_for_first(total, cells, place)

  total / cells + if place < total % cells { 1 } else { 0 }
}

proof fn shares_keep_order(a: Int, b: Int, cells: Int, place: Int) {
  require a >= 0, b >= 0, 0 <= place < cells

  spec gap = even_share(a, cells, place) - even_share(b, cells, place)
  claim if a >= b + cells {
    gap >= 1
  } else if a >= b {
    0 <= gap <= 1
  } else if a > b - cells {
    -1 <= gap <= 0
  } else {
    gap <= -1
  }
}

// Whether the forms are so nearly level that their odd molecules could give cells all three colors.
fn Pool.is_level(self) -> Bool { @gold < @rose < @blue < @gold + @cells }

// Half of a level pool's cells trade a rose for a gold with the other half, which leaves none of
// them blue. If there's an odd cell, the first trades twice. This keeps a dish that's just been
// mixed to two colors at most, as `is_mixed` says. Its cells are too alike to make a tip either
// way, but the tilt decides their exact counts, and so all the figures that follow.
fn Pool.tilt(self, place: Int) -> Int {
  if not @is_level() { return 0 }
  if place == 0 { 1 + @cells % 2 } else if place < @cells / 2 { 1 } else { -1 }
}

// Whether a cell has the pool's average of everything, give or take the odd molecules and the tilt.
pub spec fn Pool.is_fair(self, cell: Cell) -> Bool {
  @cells > 0
    and -1 <= cell.gold - @gold / @cells <= 3
    and -2 <= cell.rose - @rose / @cells <= 2
    and 0 <= cell.blue - @blue / @cells <= 1
    and 0 <= cell.fuel - @fuel / @cells <= 1
}

// Whether a form is ahead of both the others by at least a molecule for each cell.
pub spec fn Pool.is_led_by(self, form: Form) -> Bool {
  match form {
    :gold => @gold >= max(@rose, @blue) + @cells
    :rose => @rose >= max(@gold, @blue) + @cells
    :blue => @blue >= max(@gold, @rose) + @cells
  }
}

// A color that no portion has.
pub spec fn Pool.missing_color(self) -> Form {
  if @rose <= @gold {
    :rose
  } else if @blue >= @gold + @cells and @blue > @rose {
    :gold
  } else {
    :blue
  }
}

// How much the first `count` cells in the line get between them.
pub spec fn Pool.gold_for_first(self, count: Int) -> Int {
  share_for_first(@gold, @cells, count) + @tilt_for_first(count)
}

pub spec fn Pool.rose_for_first(self, count: Int) -> Int {
  share_for_first(@rose, @cells, count) - @tilt_for_first(count)
}

pub spec fn Pool.blue_for_first(self, count: Int) -> Int { share_for_first(@blue, @cells, count) }
pub spec fn Pool.fuel_for_first(self, count: Int) -> Int { share_for_first(@fuel, @cells, count) }

spec fn share_for_first(total: Int, cells: Int, count: Int) -> Int {
  if cells <= 0 { 0 } else { count * (total / cells) + min(count, total % cells) }
}

spec fn Pool.tilt_for_first(self, count: Int) -> Int {
  if count == 0 or not @is_level() { 0 } else { @cells % 2 + min(count, 2 * (@cells / 2) - count) }
}
