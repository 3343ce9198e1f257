import shading { Vec2, vec2 }
import test_tabs { BrowserTab, TestColor, css, open_tab, wait }
import ./dish { Dish, run_steps }
import ./grid
import ./looking {
  brightness_at, color_at, conversions, drag, form_at, ink_at, is_green, is_in_view, is_stone, look,
  open_dish, open_paused, pixel_of, point_at, run_to, set_probes, tip_counts, use_tool,
}
import ./readings { Readings }
import ./recipes { Recipe }
import ./cell { Form }

with test_tabs

test "each form is drawn in its own color, where the dish has it" {
  set_time_limit(480s)
  tab = each(open_dish(), open_dish(390, 800))
  look(tab)
  cells = Recipe.pair.liquid(1).cells
  var seen = Set<Text>()
  for k in 0..60 {
    place = vec2(F32(k) * 2 - 50, F32(k) - 10)
    cell = cells[grid.cell_at(place)]
    if cell.count(cell.color()) < 9000 { continue }
    expect form_at(tab, place) == cell.color()
    seen.add(cell.color().name)
  }

  expect seen.size == 3
}

test "the dish has a glass rim, and stands on a dark bench" {
  set_time_limit(480s)
  tab = open_dish()
  look(tab)
  expect brightness_at(tab, vec2(-0.6, -0.8) * 98.5) > 450
  expect color_at(tab, vec2(95, 95)) == TestColor { r: 11, g: 13, b: 22, a: 255 }
}

test "each tip is marked in the ink of its spin, and leaves a path" {
  set_time_limit(480s)
  tab = open_dish(1200, 1000)
  wait(1500ms)
  look(tab)

  var dish = Dish(:pair, 1)
  for _ in 0..92 { run_steps(edit dish, 1) }
  expect dish.marks().size == 2
  for mark in dish.marks() {
    expect ink_at(tab, mark.at) == mark.spin
    path = dish.paths().filter(piece => piece.spin == mark.spin)
    expect path.count(piece => ink_at(tab, piece.to) == mark.spin) > path.size * 2 / 3
  }

  tab.click("Trace the tips")
  look(tab)
  expect dish.paths().all(piece => ink_at(tab, piece.to) is none)
}

test "at Fast, a spiral under the light is drawn with a path all the way round it" {
  set_time_limit(6400s)
  tab = open_paused(1200, 1000, stirring: 0, pouring: "One spiral")
  use_tool(tab, "Light", vec2(0, 0))
  tab.set_frame_rate(30)
  run_to(tab, 61.0)
  tab.set_frame_rate(60)
  look(tab)
  expect tip_counts(tab) == ["1", "0"]

  // The orbit is about 16 cells from the middle, and its line is about a pixel wide.
  for k in 0..6 {
    across = List.filled_by(20, n => shading.direction(F32(k)) * (14 + F32(n) * 0.2))
    expect across.any(place => ink_at(tab, place) == :clockwise)
  }
}

test "a mark's arrows point the way that its spiral turns" {
  set_time_limit(480s)
  tab = open_paused(1800, 1300)
  look(tab)

  // Going clockwise, the arrow on the right points down, so its long tail is above it.
  var dish = Dish(:pair, 1)
  dish.find_tips()
  for mark in dish.marks() {
    (above, below) = (mark.at + vec2(5.18, -1.86), mark.at + vec2(5.18, 1.86))
    (tail, ahead) = if mark.spin == :clockwise { (above, below) } else { (below, above) }
    expect ink_at(tab, tail) == mark.spin and ink_at(tab, ahead) is none
  }
}

test "a pebble that's dropped on a tip takes its mark away, even while the dish is paused" {
  set_time_limit(480s)
  tab = open_paused(pouring: "One spiral")
  look(tab)
  expect ink_at(tab, vec2(0, 0)) == :clockwise
  use_tool(tab, "Pebble", vec2(0, 0))
  wait(300ms)
  look(tab)
  expect is_stone(color_at(tab, vec2(0, 0))) and tip_counts(tab) == ["0", "0"]
}

// Some places, well apart, at which the first dish has plenty of rose.
fn rose_places() -> List<Vec2> {
  cells = Recipe.pair.liquid(1).cells
  List
    .filled_by(49, k => vec2(F32(k % 7 - 3), F32(k.floor_div(7) - 3)) * 24)
    .filter(place => cells[grid.cell_at(place)].rose > 9500)
}

test "a drag wipes the waves that it crosses, and a pointer that's only passing doesn't" {
  set_time_limit(480s)
  tab = open_dish()
  [wiped, .., passed] = rose_places() else panic("there should be rose")
  drag(tab, wiped - vec2(0, 12), wiped + vec2(0, 12))
  point_at(tab, passed)
  look(tab)
  expect (form_at(tab, wiped), form_at(tab, passed)) == (:blue, :rose)
}

test "two fingers each make a stroke of their own" {
  set_time_limit(480s)
  tab = open_dish()
  places = rose_places()
  ends = [places[0], places[places.size - 1]]
  for finger, end in ends {
    (x, y) = pixel_of(tab, end - vec2(0, 12))
    tab.finger_down(css("canvas"), x, y, finger: finger + 1)
  }

  for finger, end in ends {
    (x, y) = pixel_of(tab, end + vec2(0, 12))
    tab.finger_move(css("canvas"), x, y, finger: finger + 1)
  }

  look(tab)
  expect ends.all(end => form_at(tab, end) == :blue)
  expect [0.3, 0.4, 0.5, 0.6].any(part => form_at(tab, ends[0].mix(ends[1], F32(part))) == :rose)
}

test "a ring round the pointer shows the tool's reach" {
  set_time_limit(480s)
  tab = open_dish()
  point_at(tab, vec2(90, 90))
  look(tab)
  expect brightness_at(tab, vec2(99, 90)) > 200 and brightness_at(tab, vec2(95, 90)) < 60
}

test "pebbles, specks and light show where they're put, until they're lifted" {
  set_time_limit(480s)
  tab = open_dish()
  [pebble, speck, .., lamp] = rose_places() else panic("there should be rose")
  use_tool(tab, "Pebble", pebble)
  expect tab.has_text(css(".hint"), "Drop a pebble")
  expect tab.texts(css(".tools [aria-pressed=true]")) == ["Pebble"]
  use_tool(tab, "Speck", speck)
  use_tool(tab, "Light", lamp)
  look(tab)
  expect is_stone(color_at(tab, pebble)) and is_green(color_at(tab, speck))
  expect brightness_at(tab, lamp) > 480

  for place in [pebble, speck, lamp] { use_tool(tab, "Lift", place) }
  look(tab)
  for place in [pebble, speck, lamp] { expect form_at(tab, place) == :rose }
}

test "the panel counts the molecules, the fuel and the tips" {
  set_time_limit(480s)
  tab = open_dish()
  tab.type("Stirring", "200")
  wait(3s)

  // The panel lags by up to a fifth of a second, so run a second dish up to the step that it shows.
  shown = conversions(tab)
  var dish = Dish(:pair, 1)
  dish.stir(2)
  while dish.readings().conversions < shown { run_steps(edit dish, 1) }
  expect 2.75 <= dish.seconds() <= 3.0

  Readings { gold, rose, blue, .. } = dish.readings()
  expect tab.texts(css("#molecules dt"))
    == ["gold converts blue", "rose converts gold", "blue converts rose", "Always in all"]
  expect tab.texts(css("#molecules dd"))
    == [gold, rose, blue, 333_970_000].map(n => n.with_commas())
  expect tab.texts(css("#fuel dd")) == ["99.2%", shown.with_commas()]
  expect tip_counts(tab) == ["1", "1"]

  bar = tab.bounding_box(css("#fuel .bar")).width
  shares = [gold, rose, blue].map(count => F64(count) / 333_970_000.0) + [0.992]
  widths = tab.bounding_boxes(css(".bar span")).map(box => box.width)
  for k, share in shares { expect (widths[k] / bar - share).abs() < 0.02 }
}

fn drag_five_walls(tab: BrowserTab, tool: Str) {
  tab.click(tool)
  for x in -60..=60 by 30 { drag(tab, vec2(F32(x), -104), vec2(F32(x), 104)) }
  wait(300ms)
}

test "the fuel under pebbles has a row of its own, and is left out of the figure and the bar" {
  set_time_limit(480s)
  tab = open_paused(pouring: "A pair")
  drag_five_walls(tab, "Pebble")
  expect tab.texts(css("#fuel dl div")) == ["Left 67.5%", "Under pebbles 32.5%", "Conversions 0"]
  share = tab.bounding_box(css("#fuel .fuel")).width / tab.bounding_box(css("#fuel .bar")).width
  expect (share - 0.675).abs() < 0.005

  drag_five_walls(tab, "Lift")
  expect tab.texts(css("#fuel dl div")) == ["Left 100.0%", "Conversions 0"]
}

test "pouring a fresh dish replaces the liquid and all that was in it" {
  set_time_limit(480s)
  tab = open_dish()
  use_tool(tab, "Pebble", vec2(50, 0))
  wait(1s)
  tab.click("One spiral")
  look(tab)
  expect tip_counts(tab) == ["1", "0"]
  expect tab.texts(css("#fuel dd"))[0] == "100.0%"
  expect ink_at(tab, vec2(0, 0)) == :clockwise and not is_stone(color_at(tab, vec2(50, 0)))
}

fn brightest_near(tab: BrowserTab, place: Vec2) -> Int {
  List.filled_by(9, k => brightness_at(tab, place + vec2(F32(k - 4) * 3, 0))).max() else 0
}

test "the dish fades as its fuel runs out, and a drop of fuel revives just a patch" {
  set_time_limit(1600s)
  tab = open_dish()
  tab.set_frame_rate(15)
  tab.click("Last drops")
  wait(1s)
  expect tab.texts(css("#fuel dt"))[0] == "Running low"
  expect tab.count(css(".notice")) == 0

  wait(90s)
  expect tab.is_visible("The dish has faded. Add some fuel, or pour a fresh one.")
  expect tip_counts(tab) == ["0", "0"]
  expect tab.texts(css("#fuel dt")) == ["Too little left", "Conversions"]

  tab.set_frame_rate(60)
  use_tool(tab, "Fuel", vec2(0, 0))
  wait(300ms)
  look(tab)
  expect brightest_near(tab, vec2(0, 0)) > 220 and brightest_near(tab, vec2(0, 60)) < 170
  expect tab.count(css(".notice")) == 0
}

// Each wait is long enough for the panel to catch up.
fn conversions_in_a_second(tab: BrowserTab) -> Int {
  wait(300ms)
  before = conversions(tab)
  wait(1s)
  conversions(tab) - before
}

test "the dish can be paused, slowed and hurried" {
  set_time_limit(480s)
  tab = open_dish()
  usual = conversions_in_a_second(tab)
  tab.click("Pause")
  expect conversions_in_a_second(tab) == 0
  tab.click("Slow")
  expect 0 < conversions_in_a_second(tab) < usual / 2
  tab.click("Fast")
  expect conversions_in_a_second(tab) > usual * 2
}

// The color of a cell beside a tip. No dot reaches its far corner, so its own color shows there.
fn color_in_lens(tab: BrowserTab, center: Vec2, tip: Vec2, cell: grid.Index) -> Form {
  far_corner = tip.mix(grid.place_of(cell), 1.86)
  TestColor { r, g, b, .. } = color_at(tab, center + (far_corner - center) * 8)
  if b > r { :blue } else if g > b { :gold } else { :rose }
}

test "the lens shows a tip eight times as far out, with a cell of each color around it" {
  set_time_limit(480s)
  tab = open_paused(1400, 900)
  var dish = Dish(:pair, 1)
  dish.find_tips()
  tip = dish.corners()[0]
  center = tip.at - vec2(1, 0.5)
  use_tool(tab, "Lens", center)
  look(tab)
  expect ink_at(tab, center + vec2(8, 4)) == tip.spin
  expect ink_at(tab, tip.at) is none

  cells = Recipe.pair.liquid(1).cells
  for at in grid.cells_near(tip.at, 0.7) {
    expect color_in_lens(tab, center, tip.at, at) == cells[at].color()
  }
}

test "the lens marks a tip only while the tips are traced, and the panel counts it all along" {
  set_time_limit(480s)
  tab = open_paused(1400, 900, pouring: "One spiral")
  var dish = Dish(:single, 1)
  dish.find_tips()
  tip = dish.corners()[0]
  use_tool(tab, "Lens", tip.at)

  tab.click("Trace the tips")
  wait(300ms)
  look(tab)
  expect ink_at(tab, tip.at) is none and tip_counts(tab) == ["1", "0"]
  cells = grid.cells_near(tip.at, 0.7)
  expect Set.of(cells.map(at => color_in_lens(tab, tip.at, tip.at, at))).size == 3

  tab.click("Trace the tips")
  look(tab)
  expect ink_at(tab, tip.at) == :clockwise
}

test "the lens shows three colors round a tip, even where two forms in a cell are nearly level" {
  set_time_limit(480s)
  tab = open_dish(1400, 900)
  wait(400ms)
  tab.click("Pause")
  wait(300ms)
  var dish = Dish(:pair, 1)
  run_steps(edit dish, 24)
  expect conversions(tab) == dish.readings().conversions

  tip = dish.corners()[0]
  cells = grid.cells_near(tip.at, 0.7)
  expect cells.any(at => {
    [_, second, first] = dish.counts_at(grid.place_of(at)).sorted() else panic("there are three")
    first - second < 39
  })

  use_tool(tab, "Lens", tip.at)
  look(tab)
  expect Set.of(cells.map(at => color_in_lens(tab, tip.at, tip.at, at))).size == 3
}

test "over a band of rose, the lens shows mostly rose molecules" {
  set_time_limit(480s)
  tab = open_dish(1400, 900)
  place = rose_places().min_by(each => each.length()) else panic("there should be rose")
  use_tool(tab, "Lens", place)
  look(tab)

  // A dot is much brighter than the cell behind it.
  colors = List.filled_by(30, k => color_at(tab, place + shading.direction(F32(k)) * 3))
  expect colors.count(color => color.r > 200) > 3 + 2 * colors.count(color => color.b > 200)
}

test "the chart has a line for each form in the cell under the lens" {
  set_time_limit(480s)
  tab = open_paused()
  place = grid.place_of(grid.cell_at(rose_places()[0]))
  use_tool(tab, "Lens", place)
  tab.click("A pair")
  wait(100ms)

  watched = Recipe.pair.liquid(1).cells[grid.cell_at(place)]
  for form in Form.all {
    y = 80.0 - F64(watched.count(form)) * 0.008
    expect tab.attribute(css("polyline.{form.name}"), "points") == "240.0,{y.to_fixed(1)}"
  }
}

test "the chart has scales that agree with its lines, and names its cell's place" {
  set_time_limit(480s)
  tab = open_paused()
  wait(100ms)
  expect tab.has_text(css("#chart small"), "The cell at (0.0, 0.0).")
  use_tool(tab, "Lens", vec2(-20.4, 9.6))
  wait(100ms)
  expect tab.has_text(css("#chart small"), "The cell at (-20.5, 9.5).")

  // A line is 240 wide and 80 high, with y running down.
  for (label, y) in [("0", "80"), ("5,000", "40"), ("10,000", "0")] {
    expect tab.attribute(css("#chart text", text: label), "y") == y
  }

  for (label, x) in [("10 s ago", "0"), ("5 s ago", "120"), ("now", "240")] {
    expect tab.attribute(css("#chart text", text: label), "x") == x
  }
}

test "when the lens moves, the chart shows the new cell and nothing of the last, even while paused" {
  set_time_limit(480s)
  tab = open_dish()
  wait(400ms)
  tab.click("Pause")
  wait(300ms)
  var dish = Dish(:pair, 1)
  run_steps(edit dish, 24)
  expect conversions(tab) == dish.readings().conversions
  expect tab.attribute(css("polyline.gold"), "points")?.has(' ') == true

  place = grid.place_of(grid.cell_at(vec2(60, 20)))
  use_tool(tab, "Lens", place)
  wait(100ms)
  for form in Form.all {
    y = 80.0 - F64(dish.counts_at(place)[Int(form)]) * 0.008
    expect tab.attribute(css("polyline.{form.name}"), "points") == "240.0,{y.to_fixed(1)}"
  }
}

test "on a phone, the whole dish and its clock stay in view while the panels scroll" {
  set_time_limit(480s)
  (width, height) = each((390, 800), (320, 520), (800, 390))
  tab = open_paused(width, height)
  set_probes(tab, [-30, -10, 10, 30])
  for control in ["Cut", "Last drops", "Save readings", "Remove probe D", "Pause"] {
    tab.click(control)
    for part in ["canvas", "#clock"] { expect is_in_view(tab, part, height) }
  }

  tab.scroll_by("Pause", 0.0, 5000.0)
  (dish, chart) = (tab.bounding_box(css("canvas")), tab.bounding_box(css("#chart svg")))
  expect dish.y == 0.0 and dish.height > 280.0 and not dish.overlaps(chart)
  expect chart.y >= 0.0 and chart.y + chart.height <= F64(height)
  expect not tab.overflows_horizontally(css("html"))
}

test "keys pick up a tool, pause, hide the tips and open the help" {
  tab = open_tab("/")
  for key in ["2", "p", "t"] { tab.press(key) }
  expect tab.texts(css(".tools [aria-pressed=true]")) == ["Light"]
  expect tab.attribute("Pause", "aria-pressed") == "true" and not tab.is_checked("Trace the tips")

  each(tab.press("?"), tab.click("How it works"))
  expect tab.has_text(css("dialog"), "Each conversion spends a unit of fuel.")
  expect tab.has_text(css("dialog"), "The speed is the wavelength divided by the period")
  expect tab.has_text(css("dialog"), "one that slants across them reads long")
  expect tab.has_text(css("dialog"), "across the light can span a missing front and read double")
  expect tab.has_text(css("dialog"), "Pause, or go on")
  expect tab.texts(css("dialog dl div")).has("Mix the dish M")
  expect tab.has_text(css("dialog"), "Time a mixed dish against a spiral")
  tab.click("Close")
  expect tab.count(css("dialog")) == 0
}

test "the dish is still there when a lost GPU comes back" {
  set_time_limit(480s)
  tab = open_dish()
  use_tool(tab, "Speck", vec2(60, 0))
  look(tab)
  tab.lose_gpu()
  wait(8s)
  look(tab)
  expect is_green(color_at(tab, vec2(60, 0))) and tab.count(css(".notice")) == 0
}

test "a browser with no GPU is told what's wrong" {
  expect open_tab("/").is_visible("This page needs WebGPU.")
}
