import random
import shading { Vec2, vec2 }
import ./dish { press, run_steps, still_spiral }
import ./tools { Stroke, Tool }

// A notebook with a probe at each of these places.
pub fn probing(dish: Dish, places: [Vec2]) -> Notebook {
  var notebook = Notebook()
  notebook.start_dish()
  for place in places { expect notebook.set_probe(grid.cell_at(place), dish) is none }
  notebook
}

// Steps the dish, with the probes watching, until its clock shows this time.
pub fn watch_until(edit notebook: Notebook, edit dish: Dish, seconds: Int) {
  while dish.steps_taken() < seconds * 60 { notebook.step(edit dish) }
}

// Each probe as the panel lists it.
pub fn rows_of(notebook: Notebook) -> List<Text> {
  notebook.probes.map(each => "{each.letter.label} {each.flashes} {each.status()}")
}

test "a probe takes the first free letter, and is refused where there's no room for it" {
  var dish = still_spiral()
  var notebook = probing(dish, [vec2(0, 0), vec2(10, 0), vec2(20, 0), vec2(30, 0)])
  expect notebook.set_probe(grid.cell_at(vec2(40, 0)), dish) == :full
  for letter in [Letter.d, :b] { notebook.remove_probe(letter) }

  press(edit dish, :pebble, vec2(-40, 0))
  answers =
    [100, 900, -40, 20, 21, 10].map(x => notebook.set_probe(grid.cell_at(vec2(F32(x), 0)), dish))
  expect answers == [:beyond_rim, :beyond_rim, :covered, :taken, none, none]
  expect notebook.probes.map(each => (each.letter, grid.place_of(each.cell).x))
    == [(:a, 0), (:b, 21), (:c, 20), (:d, 10)]
}

test "the light more than doubles the period under it" {
  set_time_limit(240s)
  var dish = still_spiral()
  press(edit dish, :lamp, vec2(50, 0))
  var notebook = probing(dish, [vec2(-50, 0), vec2(50, 0)])
  watch_until(edit notebook, edit dish, 44)
  expect rows_of(notebook) == ["A 15 2.92 s", "B 7 6.10 s"]
}

test "no period spans the time under a pebble" {
  set_time_limit(240s)
  var dish = still_spiral()
  var notebook = probing(dish, [vec2(40, 0)])
  watch_until(edit notebook, edit dish, 20)
  press(edit dish, :pebble, vec2(40, 0))
  notebook.glance(dish)
  expect rows_of(notebook) == ["A 7 Covered"]

  watch_until(edit notebook, edit dish, 30)
  press(edit dish, :lift, vec2(40, 0))
  notebook.glance(dish)
  expect rows_of(notebook) == ["A 7 Waiting"]
  watch_until(edit notebook, edit dish, 33)
  expect rows_of(notebook) == ["A 8 Waiting"]
  watch_until(edit notebook, edit dish, 36)
  expect rows_of(notebook) == ["A 9 2.90 s"]

  [.., eighth, ninth] = notebook.flashes else panic("there should be nine")
  expect (eighth.step - 1914).abs() <= 6 and eighth.period is none
  expect (ninth.step - 2088).abs() <= 6 and ninth.period == 174
}

test "a cell that's cut flashes again when it next turns gold, and not before" {
  var dish = still_spiral()
  var notebook = probing(dish, [vec2(40, 0)])
  while notebook.flashes.is_empty() { notebook.step(edit dish) }
  press(edit dish, :cut, vec2(40, 0))
  notebook.glance(dish)
  while dish.spot(grid.cell_at(vec2(40, 0))).color != :gold {
    expect notebook.flashes.size == 1
    notebook.step(edit dish)
  }

  expect notebook.flashes.map(flash => flash.step) == [75, dish.steps_taken()]
}

test "a dish that's measured stays the same as one that isn't, whatever is done to both" {
  set_time_limit(240s)
  var measured = Dish(:storm, 7), plain = Dish(:storm, 7), luck = random.new(7)
  var notebook = probing(measured, [])
  for _ in 0..150 {
    [from, to, probed] = List.filled_by(
      3,
      _ => vec2(F32(luck.float()), F32(luck.float())) * 160 - 80,
    ) else panic("there are three")
    if Tool.all[luck.below(Tool.all.size)].effect is some(effect) {
      stroke = Stroke { effect, from, to: from.mix(to, 0.1) }
      plain.apply(stroke)
      measured.apply(stroke)
    }

    _ = notebook.set_probe(grid.cell_at(probed), measured)
    if luck.below(20) == 0 { notebook.remove_probe(Letter.all[luck.below(4)]) }

    steps = luck.below(7)
    run_steps(edit plain, steps)
    for _ in 0..steps { notebook.step(edit measured) }
    measured.find_tips()
    notebook.glance(measured)
    expect measured.readings() == plain.readings() and measured.picture() == plain.picture()
  }

  expect notebook.flashes.size > 4
  expect grid.cells_near(vec2(0, 0), 100)
    .map(grid.place_of)
    .all(place => { measured.counts_at(place) == plain.counts_at(place) })
}
