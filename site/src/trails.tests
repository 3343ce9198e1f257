import math { tau }
import random
import shading { direction, vec2 }
import ./dish { Dish, press, run_steps, run_to_step, still_spiral }

fn mark(x: F32, spin: Spin = :clockwise) -> Mark { Mark { at: vec2(x, 0), spin } }

fn Trails.spans(self) -> List<(F32, F32)> { @segments().map(piece => (piece.from.x, piece.to.x)) }

test "a moving tip leaves an unbroken path, however small its moves are" {
  var trails = Trails()
  for step in 0..=6 { trails.follow([mark(F32(step) * 0.25)], step) }
  expect trails.spans() == [(0, 0.75), (0.75, 1.5)]
}

test "each tip continues the nearest trail, in whatever order they're found" {
  var trails = Trails()
  trails.follow([mark(0), mark(4)], 0)
  trails.follow([mark(3), mark(1)], 1)
  expect trails.spans() == [(4, 3), (0, 1)]
}

test "a tip doesn't continue a trail that's far away, or that spins the other way" {
  var trails = Trails()
  trails.follow([mark(0)], 0)
  trails.follow([mark(1, spin: :counterclockwise), mark(20)], 1)
  expect trails.spans().is_empty()
}

test "the old end of a path fades over a minute" {
  var trails = Trails()
  trails.follow([mark(0)], 0)
  trails.follow([mark(1)], 0)
  trails.follow([mark(2)], 1800)
  expect trails.segments().map(piece => piece.freshness) == [0.5, 1]
  trails.follow([mark(3)], 3600)
  expect trails.spans() == [(2, 3)]
}

test "a path outlasts its tip by a few seconds" {
  var trails = Trails()
  trails.follow([mark(0)], 0)
  trails.follow([mark(1)], 0)
  trails.follow([], 100)
  expect trails.segments().map(piece => piece.freshness) == [0.5]
  trails.follow([], 200)
  expect trails.segments().is_empty()
}

// A tip that began at step 0 comes to 1. Another is first seen at `born`, and the first goes
// at 100.
fn after_losing_tip(other: Mark, born: Int) -> List<(F32, F32)> {
  var trails = Trails()
  trails.follow([mark(0)], 0)
  trails.follow([mark(1)], 1)
  if born < 100 { trails.follow([mark(1), other], born) }
  trails.follow([other], 100)
  trails.spans()
}

test "a path passes to a tip of its spin within 15 cells, whose own is half a second old at most" {
  expect after_losing_tip(mark(16), 70) == [(0, 1), (1, 16)]
  expect after_losing_tip(mark(16), 100) == [(0, 1), (1, 16)]
  expect after_losing_tip(mark(16.01), 70) == [(0, 1)]
  expect after_losing_tip(mark(16), 69) == [(0, 1)]
  expect after_losing_tip(mark(2, spin: :counterclockwise), 70) == [(0, 1)]
}

test "a path doesn't pass to a tip whose own is as old, or older" {
  var trails = Trails()
  trails.follow([mark(10)], 0)
  trails.follow([mark(10), mark(0)], each(0, 1))
  trails.follow([mark(10)], 2)
  expect trails.spans().is_empty()
}

test "when two tips go at once, the older path takes the nearest new tip, and the other the next" {
  var trails = Trails()
  trails.follow([mark(0)], 0)
  trails.follow([mark(17), mark(0)], 1)
  trails.follow([mark(-12), mark(30), mark(10)], 2)
  expect trails.spans() == [(17, 30), (0, 10)]
}

test "paths of the same age choose in the order that their tips were found" {
  (first, second) = each((F32(0), F32(20)), (20, 0))
  var trails = Trails()
  trails.follow([mark(first), mark(second)], 0)
  trails.follow([mark(12)], 1)
  expect trails.spans() == [(first, 12)]
}

test "a path that's been passed on keeps its age, and the one that it replaces fades" {
  var trails = Trails()
  trails.follow([mark(-20)], 0)
  trails.follow([mark(-20), mark(0)], 1)
  trails.follow([mark(-20), mark(0), mark(-7)], 50)
  trails.follow([mark(-20), mark(-8)], 51)
  trails.follow([mark(-8)], 52)
  expect trails.spans() == [(-7, -8), (0, -8)]
  trails.follow([mark(-8)], 251)
  expect trails.spans() == [(0, -8)]
}

// A slow model of the rule in README.md, for runs too short for anything to fade away.
data Path { tip: Mark, first_step: Int, places: List<Vec2> }
data Model { living: List<Path> = [], fading: List<Path> = [] }

fn Path.gap_to(self, tip: Mark) -> F32 { (@tip.at - tip.at).length() }

fn Path.led_to(self, tip: Mark) -> Path {
  is_new_place = (tip.at - @places[@places.size - 1]).length() >= 0.6
  Path { ..self, tip, places: if is_new_place { @places + [tip.at] } else { @places } }
}

fn Model.see(edit self, tips: [Mark], step: Int) {
  var gone = replace(edit @living, [])
  for tip in tips {
    near = gone.filter(path => path.tip.spin == tip.spin and path.gap_to(tip) < 5)
    own = near.min_by(path => path.gap_to(tip))
      else Path { tip, first_step: step, places: [tip.at] }
    gone.retain(path => path != own)
    @living.push(own.led_to(tip))
  }

  for lost in gone.sorted_by(path => path.first_step) {
    heirs = @living
      .filter(path => path.tip.spin == lost.tip.spin and lost.gap_to(path.tip) <= 15)
      .filter(path => path.first_step > lost.first_step and F64(step - path.first_step) / 60 <= 0.5)
    if heirs.min_by(path => lost.gap_to(path.tip)) is some(heir) {
      @living = @living.map(path => if path == heir { lost.led_to(heir.tip) } else { path })
      @fading.push(heir)
    } else {
      @fading.push(lost)
    }
  }
}

fn Model.lines(self) -> List<(Vec2, Vec2, Spin)> {
  (@fading + @living).flat_map(path => {
    List.filled_by(path.places.size - 1, k => (path.places[k], path.places[k + 1], path.tip.spin))
  })
}

test "however tips come, go and leap, their paths are those that the rule gives" (seed: u32) {
  var luck = random.new(seed), trails = Trails(), model = Model {}, tips = List<Mark>(), step = 0
  while step < 190 {
    tips.retain(_ => luck.below(10) > 0)
    for edit tip in tips {
      farthest = if luck.below(10) == 0 { 20.0 } else { 1.0 }
      tip.at += direction(F32(luck.float()) * tau) * F32(luck.float() * farthest)
    }

    for _ in 0..luck.below(3) {
      at = vec2(F32(luck.float()), F32(luck.float())) * 40
      tips.push(Mark { at, spin: Spin.all[luck.below(2)] })
    }

    luck.shuffle(edit tips)
    trails.follow(tips, step)
    model.see(tips, step)
    (drawn, lines) = (trails.segments(), model.lines())
    expect drawn.size == lines.size
    expect drawn.all(piece => lines.has((piece.from, piece.to, piece.spin)))

    // A frame has no step while the dish is paused, and at most six.
    step += luck.below(7)
  }
}

// Whether the line that's drawn behind a mark runs unbroken back to this time, and no further.
fn traces_back(dish: Dish, tip: Mark, seconds: F64) -> Bool {
  pieces = dish.paths()
  var first = pieces.find_last_where(
    piece => piece.spin == tip.spin and (piece.to - tip.at).length() < 0.6
  ) else return false

  while first > 0 and pieces[first - 1].to == pieces[first].from { first -= 1 }
  (dish.seconds() - 60.0 * F64(1 - pieces[first].freshness) - seconds).abs() <= 0.5
}

test "a spiral under the light builds up its orbit, and a distant tip's path isn't joined on" {
  set_time_limit(480s)
  pace = each(Size(1), 3)
  var dish = still_spiral()
  press(edit dish, :lamp, vec2(0, 0))
  run_to_step(edit dish, 61 * 60, steps_in_a_frame: pace)
  expect dish.marks().size == 1 and traces_back(dish, dish.marks()[0], 16.7)
}

test "a stirred spiral keeps its path when the light is put on it" {
  set_time_limit(480s)
  var dish = Dish(:single, 2)
  run_to_step(edit dish, 5 * 60)
  press(edit dish, :lamp, vec2(0, 0))
  run_to_step(edit dish, 20 * 60)
  expect dish.marks().size == 1 and traces_back(dish, dish.marks()[0], 0.0)
  run_to_step(edit dish, 58 * 60)
  expect dish.marks().size == 1 and traces_back(dish, dish.marks()[0], 39.7)
}

fn mark_at(dish: Dish, place: Vec2) -> Mark {
  dish.marks().first_where(tip => (tip.at - place).length() < 0.1) else panic("no tip is there")
}

test "a tip that hard stirring moves six cells in a step keeps its path" {
  set_time_limit(960s)
  var dish = Dish(:single, 2)
  dish.stir(2.5)
  run_to_step(edit dish, 13_691)
  expect mark_at(dish, vec2(-35.9, 24.9)).spin == :counterclockwise
  run_steps(edit dish, 1)
  moved = mark_at(dish, vec2(-39.1, 30))
  expect moved.spin == :counterclockwise and traces_back(dish, moved, 205.1)
}
