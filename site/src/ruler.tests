import shading { vec2 }
import ./cell { Form }
import ./dish { press, run_steps, still_spiral }

fn laid(from: Vec2, to: Vec2) -> Ruler { Ruler.between(from, to) else panic("it's too short") }

expect Ruler.between(vec2(5, 5), vec2(5, 6.9)) is none
expect laid(vec2(5, 5), vec2(5, 7)).length() == 2

// Compares the cells that it finds with those at every twentieth of a cell along it.
fn expect_true_crossings(ruler: Ruler) {
  crossings = ruler.crossings()
  for k in 1..crossings.size {
    expect around.has(crossings[k].cell - crossings[k - 1].cell)
    expect crossings[k].along >= crossings[k - 1].along
  }

  for k in 0..(ruler.length() * 20).to_int_clamped(0, 100_000) {
    along = (F32(k) + 0.5) / 20
    place = ruler.from + ruler.heading() * along
    nearest = grid.cell_at(place)
    if not grid.is_in_dish(nearest) { continue }

    // On the line between two cells, either will do.
    found = crossings.last_where(each => each.along <= along) else panic("it missed a cell")
    expect (grid.place_of(found.cell) - place).length()
      < (grid.place_of(nearest) - place).length() + 0.01
  }
}

test "it finds the cells that it passes through, in order" (x: i8, y: i8, to_x: i8, to_y: i8) {
  ruler = Ruler.between(vec2(F32(x), F32(y)) * 1.03, vec2(F32(to_x), F32(to_y)) * 0.97) else return
  expect_true_crossings(ruler)
}

test "so it does along the cells' sides, through their corners, and from far beyond the rim" {
  way = each(0..12)
  through = each(vec2(0, 0), vec2(0.5, 0), vec2(0, 0.57735), vec2(95.9, 0), vec2(0, -96.9))
  heading = direction(F32(way) * tau / 12 + F32(each(0.0, 0.0009)))
  expect_true_crossings(laid(through - heading * 600, through + heading * 600))
}

// Each letter is a cell that's one wide: g, r or b for its color, in capitals if it has faded, or x
// for gold that's covered.
fn wavelength_along(row: Str) -> Text {
  spots = row.bytes.map(code => {
    color: Form = if code is 'r' | 'R' { :rose } else if code is 'b' | 'B' { :blue } else { :gold }
    Spot {
      color,
      fuel: 0,
      sight: if code == 'x' { :covered } else if code is 'A'..='Z' { :faded } else { :clear },
    }
  })

  wavelength_of(spots, List.filled_by(spots.size, k => F32(k))).describe()
}

test "the wavelength is the mean gap between fronts, or else the first reason that there's none" {
  (row, said) = each(
    ("", "Too few fronts"),
    ("grbrgrb", "Too few fronts"),
    ("gbrxb", "Too few fronts"),
    ("gbrgBrGb", "Too few fronts"),
    ("gbrgb", "3.0 cells"),
    ("bgrbgrrbbg", "4.0 cells"),
    ("xGgbrgbBx", "3.0 cells"),
    ("bgb", "Fronts face both ways"),
    ("gbrgbxbg", "Fronts face both ways"),
    ("gbxgb", "Blocked"),
    ("gbrgbRgb", "Blocked"),
  )

  expect wavelength_along(row) == said
}

test "it ticks the fronts of One spiral from either end, and a pebble blocks it" {
  var dish = Dish(:single, 2)
  (outward, inward) = (laid(vec2(10, 0), vec2(94, 0)), laid(vec2(400, 0), vec2(10, 0)))
  expect outward.read(dish).ticks.map(tick => (tick.x * 2).round() / 2) == [29.5, 60.5, 91.5]
  expect inward.read(dish).ticks.map(tick => (tick.x * 2).round() / 2) == [91.5, 60.5, 29.5]
  for ruler in [outward, inward] {
    expect ruler.read(dish).wavelength.describe() == "31.0 cells"
  }

  expect laid(vec2(-200, 99), vec2(200, 99)).read(dish).wavelength == :too_few_fronts

  press(edit dish, :pebble, vec2(45, 0))
  expect outward.read(dish).wavelength == :blocked and outward.read(dish).ticks.size == 3
}

test "a ruler that slants across the fronts reads long" {
  reading = laid(vec2(0, 40), vec2(85, 40)).read(Dish(:single, 2))
  expect reading.wavelength is :cells(length) and length > 35
}

test "by 30 seconds, the wavelength of a still spiral has settled" {
  set_time_limit(240s)
  var dish = still_spiral()
  run_steps(edit dish, 1800)
  expect laid(vec2(10, 0), vec2(94, 0)).read(dish).wavelength.describe() == "25.0 cells"
}
