import random
import test_tabs { BrowserTab, wait }
import ../looking {
  brightness_at, colors_at, form_at, lay_ruler, look, open_paused, point_at, use_tool,
}

test "no tag is cut off or hides another, wherever the probes are and however close" {
  var luck = random.new(1)
  for _ in 0..2000 {
    middle = direction(F32(luck.float()) * tau) * F32(min(luck.float() * 130.0, 95.0))
    near = grid.cells_near(middle, F32(2 + luck.below(15)))
    pins = pins_for(Letter.all.map(letter => Probe { letter, cell: near[luck.below(near.size)] }))
    for k, pin in pins {
      expect max(abs(pin.tag.x), abs(pin.tag.y)) + tag_radius < camera.reach

      // No part of a letter is more than 3.3 from the middle of its tag.
      expect pins[..k].all(other => (other.tag - pin.tag).length() > tag_radius + 3.3)
    }
  }
}

// Reads a tag by its middle, its foot, its right side and its top. Its left side is always dark.
fn letter_at(tab: BrowserTab, tag: Vec2) -> Letter? {
  if brightness_at(tab, tag + vec2(-3.2, -1)) > 200 { return none }
  match [vec2(0, 0), vec2(0, 2.3), vec2(2, 0), vec2(0, -2.3)].map(offset => {
    brightness_at(tab, tag + offset) > 480
  }) {
    [false, false, false, true] => :a
    [true, true, false, true] => :b
    [false, true, false, true] => :c
    [false, true, true, true] => :d
    else => none
  }
}

test "each probe's letter shows on the dish, over any color or a pebble, until it's removed"
    with test_tabs {
  set_time_limit(480s)
  tab = open_paused(1400, 900, pouring: "One spiral")
  tab.click("Trace the tips")
  look(tab)
  places = [vec2(57, 0), vec2(-68, 0), vec2(36, 0), vec2(-30, 0)]
  tags = places.map(place => place - vec2(0, tag_distance))
  expect tags[..3].map(tag => form_at(tab, tag)) == [:gold, :rose, :blue]

  for place in places { use_tool(tab, "Probe", place) }
  use_tool(tab, "Pebble", places[3] - vec2(0, 4))
  point_at(tab, vec2(104, 104))
  look(tab)
  expect tags.map(tag => letter_at(tab, tag)) == [:a, :b, :c, :d]
  expect places.all(place => brightness_at(tab, place + vec2(ring_radius, 0)) > 600)

  tab.click("Remove probe B")
  look(tab)
  expect tags.map(tag => letter_at(tab, tag)) == [:a, none, :c, :d]
}

// The runs of white along a line that's this far south of the middle, by where each begins.
fn white_runs(tab: BrowserTab, y: F32) -> List<F32> {
  var starts = List<F32>(), was_white = false
  places = List.filled_by(182, k => vec2(5 + F32(k) / 2, y))
  for k, color in colors_at(tab, places) {
    is_white = min(color.r, min(color.g, color.b)) > 235
    if is_white and not was_white { starts.push(places[k].x) }
    was_white = is_white
  }

  starts
}

test "the ruler shows on the dish, with a tick that follows each front" with test_tabs {
  set_time_limit(1600s)
  tab = open_paused(1400, 900, stirring: 0, pouring: "One spiral")
  tab.click("Trace the tips")
  lay_ruler(tab, 10, 94)
  point_at(tab, vec2(104, 104))
  look(tab)
  expect white_runs(tab, 0) == [10] and white_runs(tab, 2) == [29.5, 60.5, 91.5]

  tab.click("Normal")
  wait(1s)
  tab.click("Pause")
  look(tab)
  ticks = white_runs(tab, 2)
  expect ticks.size >= 2 and ticks.any(x => 35 < x < 40)
  for x in ticks {
    expect form_at(tab, vec2(x - 2, 2)) == :gold and form_at(tab, vec2(x + 3, 2)) == :blue
  }

  tab.click("Remove the ruler")
  look(tab)
  expect white_runs(tab, 0).is_empty() and white_runs(tab, 2).is_empty()
}
