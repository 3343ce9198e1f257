// The tests of Mix, from the liquid outward. pool.tests has the sums that share a pool out.
import shading { vec2 }
import test_tabs { BrowserTab, css, wait }
import ./cell { Cell, Form, full_fuel }
import ./dish {
  Dish, cell_at, cells_of, dish_of, drag_tool, press, run_seconds, run_steps, sites_of,
  still_spiral,
}
import ./grid
import ./liquid { Liquid, Site, gold_drop, open_sites, poured }
import ./looking {
  clock, colors_at, drag, ink_at, lay_ruler, look, open_dish, open_paused, open_still_spiral,
  probes, ruler, run_for, run_to, saved_rows, tip_counts, use_tool,
}
import ./notebook { probing, rows_of, watch_until }
import ./readings { Readings }
import ./recipes { Recipe }
import ./tips { full_cycles }
import ./tools { Effect, Stroke }

// What it does to the liquid.

test "mixing spreads each form and the fuel over the open cells, and leaves the rest alone" {
  var liquid = poured(place => if place.x > 0 { Cell(9000, 200) } else { Cell(120, 7000, fuel: 5) })
  var sites = open_sites()
  for at in grid.cells_along(vec2(30, -110), vec2(30, 110), 6) { sites[at].is_open = false }
  before = copy liquid
  liquid.mix(sites)

  open = grid.cells_near(vec2(0, 0), 100).filter(at => sites[at].is_open)
  for k in 0..4 {
    [was, now] = [before, liquid].map(either => open.map(at => {
      Cell { gold, rose, blue, fuel } = either.cells[at]
      Int([gold, rose, blue, fuel][k])
    })) else panic("there are two")

    expect now.sum() == was.sum()
    mean = was.sum() / open.size
    expect now.all(count => mean <= count <= mean + 1)
  }

  for at, site in sites { expect site.is_open or liquid.cells[at] == before.cells[at] }
  expect (liquid.conversions, liquid.fuel_poured) == (0, before.fuel_poured)
}

test "with no cell open, mixing changes nothing" {
  var liquid = gold_drop(7)
  liquid.mix(List.filled(grid.size, Site { is_open: false }))
  expect liquid == gold_drop(7)
}

// What it does to a dish and its tips.

fn open_cells(dish: Dish) -> List<Cell> {
  (cells, sites) = (cells_of(dish), sites_of(dish))
  grid.cells_near(vec2(0, 0), 100).filter(at => sites[at].is_open).map(at => cells[at])
}

test "mixing leaves one color and no tip in any recipe, with the same totals, props and time" {
  set_time_limit(120s)
  var dish = Dish(Recipe.all[each(0..6)], 1)
  drag_tool(edit dish, :pebble, vec2(20, -110), vec2(20, 110))
  for effect in [Effect.lamp, :speck, :cut] { press(edit dish, effect, vec2(-50, 20)) }
  run_steps(edit dish, 8)
  (before, placed) = (dish.readings(), dish.placed())
  dish.mix()
  expect dish.readings() == Readings { ..before, clockwise: 0, counterclockwise: 0 }
  expect dish.placed() == placed and dish.steps_taken() == 8
  expect dish.marks().is_empty() and dish.corners().is_empty()
  expect Set.of(open_cells(dish).map(Cell.color)).size == 1
}

test "mixing leaves the liquid under a new pebble alone, and takes in what was just uncovered" {
  (covered, uncovered) = (vec2(40, 0), vec2(-40, 0))
  var dish = Dish(:single, 1)
  press(edit dish, :pebble, uncovered)
  dish.find_tips()
  before = cell_at(dish, covered)
  press(edit dish, :pebble, covered)
  press(edit dish, :lift, uncovered)
  dish.mix()
  expect cell_at(dish, covered) == before
  expect (cell_at(dish, uncovered).gold - cell_at(dish, vec2(0, 0)).gold).abs() <= 1
}

test "a fresh spiral mixes to about 1,855 gold, 3,301 rose and 4,844 blue in every cell" {
  var dish = Dish(:single, 2)
  dish.mix()
  for each in open_cells(dish) {
    expect (each.gold - 1855).abs() <= 1 and (each.rose - 3301).abs() <= 1
    expect (each.blue - 4844).abs() <= 1 and each.fuel == full_fuel
  }
}

test "mixing leaves no tip even when the three forms are level to within a molecule a cell" {
  // Of 33,397 odd molecules, gold gets 11,100, rose 11,101 and blue the rest. Shared out plainly,
  // they'd leave a single rose cell between a band of gold and one of blue.
  inside = grid.cells_near(vec2(0, 0), 100)
  var cells = List.filled(grid.size, cell.dry)
  for k, at in inside {
    cells[at] =
      Cell(if k < 11_100 { 3334 } else { 3333 }, if 11_100 <= k < 22_201 { 3334 } else { 3333 })
  }

  var dish = dish_of(Liquid(cells))
  dish.find_tips()
  before = dish.readings()
  dish.mix()
  expect dish.marks().is_empty() and full_cycles(dish, 0).is_empty()
  expect dish.readings() == Readings { ..before, clockwise: 0, counterclockwise: 0 }
}

test "where blue only just leads rose, mixing leaves them a molecule apart at most, and no tip" {
  set_time_limit(120s)
  var dish = Dish(:storm, 2)
  run_steps(edit dish, 135)
  dish.mix()
  expect dish.marks().is_empty()
  expect Form.all.filter(form => open_cells(dish).any(each => each.color() == form))
    == [:rose, :blue]
  expect open_cells(dish).all(each => (each.rose - each.blue).abs() <= 1)
}

test "a mixed spiral's mark goes at once, and its path fades as any other's does" {
  set_time_limit(120s)
  var dish = Dish(:single, 1)
  run_seconds(edit dish, 1)
  path = dish.paths()
  dish.mix()
  expect dish.marks().is_empty() and not path.is_empty() and dish.paths() == path
  run_steps(edit dish, 100)
  expect dish.paths().size == path.size and dish.paths().all(piece => piece.freshness == 0.5)
  run_steps(edit dish, 100)
  expect dish.paths().is_empty()
}

test "a mixed dish sprouts no tip as its three forms pass each other" {
  set_time_limit(240s)
  var dish = Dish(:dregs, each(u32(2), 3))
  run_steps(edit dish, 851)
  dish.mix()
  for _ in 0..600 {
    run_steps(edit dish, 1)
    expect dish.marks().size == 0
  }
}

// Down the middle of the dish, from rim to rim.
fn drag_down(edit dish: Dish, effect: Effect) {
  drag_tool(edit dish, effect, vec2(0, -104), vec2(0, 104))
}

fn spins(dish: Dish) -> (Int, Int) {
  (dish.readings().clockwise, dish.readings().counterclockwise)
}

test "lifting a wall after mixing starts spirals, and lifting it before starts none" {
  set_time_limit(240s)
  (is_lifted_first, at_once, later) = each((false, 7, 5), (true, 0, 0))
  var dish = Dish(:single, 2)
  drag_down(edit dish, :pebble)
  if is_lifted_first { drag_down(edit dish, :lift) }
  dish.mix()
  if not is_lifted_first { drag_down(edit dish, :lift) }
  dish.find_tips()
  expect spins(dish) == (at_once, at_once)
  run_steps(edit dish, 1200)
  expect spins(dish) == (later, later)
}

test "a stirred dish that's cut, lit, mixed, specked and fueled comes to exact totals" {
  set_time_limit(240s)
  var dish = Dish(:gaps, 2)
  dish.stir(2.5)
  run_steps(edit dish, 600)
  drag_tool(edit dish, :cut, vec2(20, -40), vec2(60, 40))
  press(edit dish, :lamp, vec2(-50, 30))
  run_steps(edit dish, 300)
  expect spins(dish) == (4, 4)

  dish.mix()
  press(edit dish, :speck, vec2(40, 0))
  drag_tool(edit dish, :fuel, vec2(0, -50), vec2(60, -50))
  run_steps(edit dish, 600)
  Readings { gold, rose, blue, conversions: converted, .. } = dish.readings()
  expect (gold, rose, blue) == (150_780_647, 134_527_728, 48_661_625)
  expect converted == 6_601_561_332 and spins(dish) == (2, 2)
}

// What the probes see afterward.

// Where the two probes go.
const a_and_b = [vec2(40, 0), vec2(-50, 30)]

// The expected times are good to about 0.1 seconds.
fn is_about(steps: Int?, seconds: F64) -> Bool {
  (F64(steps else return false) / 60.0 - seconds).abs() <= 0.1
}

test "a mixed dish flashes as one, more slowly than a spiral, and grows no tip" {
  set_time_limit(240s)
  var dish = still_spiral()
  dish.stir(each(F32(0), 1))
  var notebook = probing(dish, a_and_b)
  dish.mix()
  while dish.steps_taken() < 30 * 60 {
    notebook.step(edit dish)
    dish.find_tips()
    expect dish.marks().is_empty()
  }

  for each in notebook.probes {
    steps = notebook.flashes.filter(flash => flash.letter == each.letter).map(flash => flash.step)
    expect steps.size == 6 and is_about(each.period, 4.75)
    for k, seconds in [2.87, 7.48, 12.2, 16.9, 21.7, 26.4] { expect is_about(steps[k], seconds) }
  }
}

test "new rings grow from the specks in a mixed dish" {
  set_time_limit(240s)
  var dish = Dish(:rings, 2)
  dish.stir(0)
  var notebook = probing(dish, a_and_b)
  dish.mix()
  expect dish.placed().map(prop => prop.kind) == [:speck, :speck]
  watch_until(edit notebook, edit dish, 30)
  expect notebook.probes.map(each => each.flashes) == [9, 8]
  expect notebook.probes.all(each => is_about(each.period, 3.0))
}

test "a speck that's dropped on a wall in a mixed dish sends rings out on both sides" {
  set_time_limit(240s)
  has_speck = each(true, false)
  var dish = still_spiral()
  dish.mix()
  drag_down(edit dish, :pebble)
  if has_speck { press(edit dish, :speck, vec2(0, 0)) }
  var notebook = probing(dish, [vec2(-30, 0), vec2(30, 0)])
  watch_until(edit notebook, edit dish, 30)
  expect rows_of(notebook)
    == if has_speck { ["A 8 3.45 s", "B 8 3.30 s"] } else { ["A 6 4.73 s", "B 6 4.75 s"] }
}

test "the light stays over a mixed dish, and slows the liquid under it" {
  set_time_limit(240s)
  var dish = still_spiral()
  press(edit dish, :lamp, vec2(50, 0))
  var notebook = probing(dish, a_and_b)
  dish.mix()
  watch_until(edit notebook, edit dish, 30)
  expect notebook.probes.map(each => each.flashes) == [3, 6]
  expect is_about(notebook.probes[0].period, 8.4) and is_about(notebook.probes[1].period, 4.75)
}

test "mixing doesn't revive a faded dish, until there's fuel for it to spread" {
  set_time_limit(960s)
  var dish = Dish(:dregs, 2)
  var notebook = probing(dish, [vec2(0, 70)])
  watch_until(edit notebook, edit dish, 130)
  dish.mix()
  expect dish.readings().supply == :spent
  dish.apply(Stroke { effect: :fuel, from: vec2(-60, 0), to: vec2(60, 0) })
  notebook.glance(dish)
  expect notebook.probes[0].status() == "Faded"
  dish.mix()
  notebook.glance(dish)
  expect notebook.probes[0].status() == "Waiting"

  flashes = notebook.flashes.size
  while notebook.flashes.size == flashes and dish.seconds() < 135.0 { notebook.step(edit dish) }
  for _ in 0..6 { notebook.step(edit dish) }
  expect notebook.flashes.size == flashes + 1 and dish.seconds() < 135.0
  expect grid.cells_near(vec2(0, 0), 100).all(at => dish.spot(at).color == :gold)
}

test "a cell that mixing turns gold hasn't flashed, since no step did that" {
  set_time_limit(240s)
  var dish = still_spiral()
  press(edit dish, :pebble, vec2(-20, 0))
  dish.mix()
  var notebook = probing(dish, [])
  watch_until(edit notebook, edit dish, 3)

  // The liquid that was shut in has sat out the flash.
  press(edit dish, :lift, vec2(-20, 0))
  at = grid.cells_near(vec2(-20, 0), 4).first_where(near => dish.spot(near).color != :gold)
    else panic("some of it should be another color")
  expect notebook.set_probe(at, dish) is none
  dish.mix()
  notebook.glance(dish)
  notebook.step(edit dish)
  expect dish.spot(at).color == :gold and notebook.flashes.is_empty()
}

// The button and its key.

fn open_probed_spiral() -> BrowserTab {
  tab = open_still_spiral()
  for place in a_and_b { use_tool(tab, "Probe", place) }
  tab
}

// Waits until the panel has caught up, too.
fn mix(tab: BrowserTab) {
  tab.click("Mix")
  wait(300ms)
}

// The dish darkens toward the glass, so this compares places that are as far from the middle.
fn is_flat(tab: BrowserTab) -> Bool {
  look(tab)
  [20, 45].all(distance => {
    colors = colors_at(
      tab,
      List.filled_by(10, k => shading.direction(0.5 + F32(k) * 0.58) * F32(distance)),
    )
    colors.all(
      color => (color.r - colors[0].r).abs()
          + (color.g - colors[0].g).abs()
          + (color.b - colors[0].b).abs()
        <= 3
    )
  })
}

test "Mix wipes a spiral away to one flat color, and leaves the dish paused" with test_tabs {
  set_time_limit(480s)
  tab = open_probed_spiral()
  lay_ruler(tab, 10, 94)
  expect ruler(tab) == ["84.0 cells", "31.0 cells"] and tip_counts(tab) == ["1", "0"]
  expect not is_flat(tab) and ink_at(tab, vec2(0, 0)) == :clockwise
  totals = tab.texts(css("#molecules dd, #fuel dd"))

  mix(tab)
  expect is_flat(tab) and ink_at(tab, vec2(0, 0)) is none
  expect ruler(tab) == ["84.0 cells", "Too few fronts"] and tip_counts(tab) == ["0", "0"]
  expect tab.texts(css("#molecules dd, #fuel dd")) == totals
  expect probes(tab) == ["A 0 Waiting", "B 0 Waiting"] and clock(tab) == "0.0 s"
  expect tab.texts(css(".tools [aria-pressed=true]")) == ["Ruler"] and tab.value("Stirring") == "0"
  expect tab.attribute("Pause", "aria-pressed") == "true"
}

test "M mixes a running storm, which runs on with the same tool in hand and no tip" with test_tabs {
  set_time_limit(960s)
  tab = open_dish()
  tab.set_frame_rate(10)
  tab.click("Storm")
  wait(10s)
  expect tip_counts(tab).sum(count => count.to_int() else panic("it should be a number")) > 10

  tab.press("m")
  for _ in 0..60 {
    wait(500ms)
    expect tip_counts(tab) == ["0", "0"]
  }

  expect clock(tab) == "40.0 s" and tab.value("Stirring") == "100"
  expect tab.texts(css(".controls [aria-pressed=true]")) == ["Cut", "Normal"]
}

test "Last drops shows no tip when it's paused just as its mixed forms are level" with test_tabs {
  set_time_limit(480s)
  tab = open_paused(pouring: "Last drops")
  wait(100ms)
  run_for(tab, 14_183ms)
  expect tab.texts(css("#fuel dd"))[1] == "2,857,238,588"
  mix(tab)
  run_for(tab, 1650ms)
  expect clock(tab) == "15.8 s"
  expect tip_counts(tab) == ["0", "0"]

  // It's in the top third of the dish that cells of all three colors are jumbled together.
  look(tab)
  for x in -50..=50 by 5 { expect ink_at(tab, vec2(F32(x), -60)) is none }
}

test "in one frame, Mix reaches a dish that was just poured, and not one that's poured next"
    with test_tabs {
  set_time_limit(480s)
  (clicks, left) = each((["One spiral", "Mix"], "0"), (["Mix", "One spiral"], "1"))
  tab = open_still_spiral()
  for label in clicks { tab.click(label) }
  wait(300ms)
  expect tip_counts(tab) == [left, "0"]
}

test "in one frame, Mix takes its turn among the strokes" with test_tabs {
  set_time_limit(480s)
  is_cut_last = each(false, true)
  tab = open_still_spiral()
  tab.click("Cut")
  if is_cut_last { tab.click("Mix") }
  drag(tab, vec2(45, -30), vec2(45, 30))
  if not is_cut_last { tab.click("Mix") }
  expect is_flat(tab) == not is_cut_last
}

test "the clock, the probes, the chart and the file go on through a mixing, as one dish"
    with test_tabs {
  set_time_limit(960s)
  tab = open_probed_spiral()
  tab.set_frame_rate(20)
  run_to(tab, 30.0)
  before = (clock(tab), probes(tab), tab.attribute(css("polyline.gold"), "points"))
  expect probes(tab) == ["A 10 2.90 s", "B 10 2.90 s"]
  mix(tab)
  expect (clock(tab), probes(tab), tab.attribute(css("polyline.gold"), "points")) == before

  run_to(tab, 40.0)
  expect probes(tab).map(row => row[..4]) == ["A 13", "B 13"]
  rows = saved_rows(tab).map(row => row.split(',').list().map(field => Text(field)))
  expect rows.size == 26 and rows.all(row => row[0] == "2")
  for letter in ["A", "B"] {
    times = rows.filter(row => row[1] == letter).filter_map(row => row[4].to_float())
    for k, seconds in [30.9, 34.8, 39.55] { expect (times[10 + k] - seconds).abs() <= 0.1 }
  }
}
