import shading { Vec2, vec2 }
import test_tabs { BrowserTab, css, wait }
import ./looking {
  clock, colors_at, drag, ink_at, is_in_view, lay_ruler, look, open_dish, open_paused,
  open_still_spiral, probes, ruler, run_for, run_to, saved_rows, set_probes, tip_counts, use_tool,
}
import ./tools { Tool }

with test_tabs

fn open_probed_spiral() -> BrowserTab {
  tab = open_still_spiral()
  for place in [vec2(40, 0), vec2(-50, 30)] { use_tool(tab, "Probe", place) }
  tab
}

// Waits until the panel has caught up, too.
fn mix(tab: BrowserTab) {
  tab.click("Mix")
  wait(300ms)
}

// The dish darkens toward the glass, so this compares places that are as far from the middle.
fn is_flat(tab: BrowserTab) -> Bool {
  look(tab)
  [20, 45].all(distance => {
    colors = colors_at(
      tab,
      List.filled_by(10, k => shading.direction(0.5 + F32(k) * 0.58) * F32(distance)),
    )
    colors.all(
      color => (color.r - colors[0].r).abs()
          + (color.g - colors[0].g).abs()
          + (color.b - colors[0].b).abs()
        <= 3
    )
  })
}

test "Mix wipes a spiral away to one flat color, and leaves the dish paused" {
  set_time_limit(480s)
  tab = open_probed_spiral()
  lay_ruler(tab, 10, 94)
  expect ruler(tab) == ["84.0 cells", "31.0 cells"] and tip_counts(tab) == ["1", "0"]
  expect not is_flat(tab) and ink_at(tab, vec2(0, 0)) == :clockwise
  totals = tab.texts(css("#molecules dd, #fuel dd"))

  mix(tab)
  expect is_flat(tab) and ink_at(tab, vec2(0, 0)) is none
  expect ruler(tab) == ["84.0 cells", "Too few fronts"] and tip_counts(tab) == ["0", "0"]
  expect tab.texts(css("#molecules dd, #fuel dd")) == totals
  expect probes(tab) == ["A 0 Waiting", "B 0 Waiting"] and clock(tab) == "0.0 s"
  expect tab.texts(css(".tools [aria-pressed=true]")) == ["Ruler"] and tab.value("Stirring") == "0"
  expect tab.attribute("Pause", "aria-pressed") == "true"
}

test "M mixes a running storm, which runs on with the same tool in hand and no tip" {
  set_time_limit(960s)
  tab = open_dish()
  tab.set_frame_rate(10)
  tab.click("Storm")
  wait(10s)
  expect tip_counts(tab).sum(count => count.to_int() else panic("it should be a number")) > 10

  tab.press("m")
  for _ in 0..60 {
    wait(500ms)
    expect tip_counts(tab) == ["0", "0"]
  }

  expect clock(tab) == "40.0 s" and tab.value("Stirring") == "100"
  expect tab.texts(css(".controls [aria-pressed=true]")) == ["Cut", "Normal"]
}

test "Last drops shows no tip when it's paused just as its mixed forms are level" {
  set_time_limit(480s)
  tab = open_paused(pouring: "Last drops")
  wait(100ms)
  run_for(tab, 14_183ms)
  expect tab.texts(css("#fuel dd"))[1] == "2,857,238,588"
  mix(tab)
  run_for(tab, 1650ms)
  expect clock(tab) == "15.8 s"
  expect tip_counts(tab) == ["0", "0"]

  // It's in the top third of the dish that cells of all three colors are jumbled together.
  look(tab)
  for x in -50..=50 by 5 { expect ink_at(tab, vec2(F32(x), -60)) is none }
}

test "in one frame, Mix reaches a dish that was just poured, and not one that's poured next" {
  set_time_limit(480s)
  (clicks, left) = each((["One spiral", "Mix"], "0"), (["Mix", "One spiral"], "1"))
  tab = open_still_spiral()
  for label in clicks { tab.click(label) }
  wait(300ms)
  expect tip_counts(tab) == [left, "0"]
}

test "in one frame, Mix takes its turn among the strokes" {
  set_time_limit(480s)
  is_cut_last = each(false, true)
  tab = open_still_spiral()
  tab.click("Cut")
  if is_cut_last { tab.click("Mix") }
  drag(tab, vec2(45, -30), vec2(45, 30))
  if not is_cut_last { tab.click("Mix") }
  expect is_flat(tab) == not is_cut_last
}

test "the clock, the probes, the chart and the file go on through a mixing, as one dish" {
  set_time_limit(960s)
  tab = open_probed_spiral()
  tab.set_frame_rate(20)
  run_to(tab, 30.0)
  before = (clock(tab), probes(tab), tab.attribute(css("polyline.gold"), "points"))
  expect probes(tab) == ["A 10 2.90 s", "B 10 2.90 s"]
  mix(tab)
  expect (clock(tab), probes(tab), tab.attribute(css("polyline.gold"), "points")) == before

  run_to(tab, 40.0)
  expect probes(tab).map(row => row[..4]) == ["A 13", "B 13"]
  rows = saved_rows(tab).map(row => row.split(',').list().map(field => Text(field)))
  expect rows.size == 26 and rows.all(row => row[0] == "2")
  for letter in ["A", "B"] {
    times = rows.filter(row => row[1] == letter).filter_map(row => row[4].to_float())
    for k, seconds in [30.9, 34.8, 39.55] { expect (times[10 + k] - seconds).abs() <= 0.1 }
  }
}

test "on a laptop, picking up the Lens brings the whole chart into view, and the dish stays put" {
  set_time_limit(480s)
  tab = open_paused(1366, 650)
  set_probes(tab, [-30, -10, 10, 30])
  dish = tab.bounding_box(css("canvas"))
  tab.press("5")
  expect probes(tab).size == 4 and not is_in_view(tab, "#chart", 650)

  each(tab.press("6"), tab.click("Lens"))
  expect is_in_view(tab, "#chart", 650) and tab.bounding_box(css("canvas")) == dish
}

test "where the readings scroll with the page, picking up the Lens scrolls nothing" {
  set_time_limit(480s)
  (width, height) = each((390, 800), (800, 1100), (1000, 600))
  tab = open_paused(width, height)
  wait(100ms)
  before = tab.bounding_boxes(css("canvas, .tools, #chart"))
  tab.press("6")
  expect tab.texts(css(".tools [aria-pressed=true]")) == ["Lens"]
  expect tab.bounding_boxes(css("canvas, .tools, #chart")) == before
  expect not is_in_view(tab, "#chart", height)
}

// The panel is at its longest with four probes and a ruler.
fn fill_the_panel(tab: BrowserTab) {
  set_probes(tab, [-30, -10, 10, 30])
  lay_ruler(tab, 10, 94)
  expect ruler(tab).size == 2 and probes(tab).size == 4
}

test "on a laptop, the Probe and the Ruler each bring the readings of both back after the Lens" {
  set_time_limit(480s)
  tab = open_paused(1366, 650)
  fill_the_panel(tab)
  dish = tab.bounding_box(css("canvas"))
  for (key, label) in [("8", "Probe"), ("9", "Ruler")] {
    for is_by_key in [true, false] {
      tab.press("6")
      expect not is_in_view(tab, "#probes table", 650)
      if is_by_key { tab.press(key) } else { tab.click(css(".tools button", text: label)) }
      expect is_in_view(tab, "#probes", 650) and is_in_view(tab, "#ruler", 650)
      expect tab.bounding_box(css("canvas")) == dish
    }
  }
}

// The parts of the panel that a student reads while holding a tool.
table readings_for(tool: Tool) -> List<Text> {
  :lens            => ["#chart"]
  :probe or :ruler => ["#probes", "#ruler"]
  :cut or :lamp or :pebble or :speck or :fuel or :lift => []
}

test "however the page is scrolled, a tool shows its readings beside the dish, and moves nothing else" {
  set_time_limit(960s)
  (width, height, scrolls_alone) = each(
    (1366, 650, true),
    (1160, 400, true),
    (390, 800, false),
    (800, 1100, false),
    (1000, 600, false),
  )
  tab = open_paused(width, height)
  fill_the_panel(tab)
  for tool in Tool.all {
    for distance in [-5000.0, 150.0, 5000.0] {
      tab.scroll_by(css("#molecules"), 0.0, distance)
      shown = if scrolls_alone { readings_for(tool) } else { [] }
      still = css(if shown.is_empty() { "canvas, .tools, #probes" } else { "canvas, .tools" })
      before = tab.bounding_boxes(still)
      tab.press("{Int(tool) + 1}")
      expect tab.texts(css(".tools [aria-pressed=true]")) == [tool.label]
      expect shown.filter(part => not is_in_view(tab, part, height)) == []
      expect tab.bounding_boxes(still) == before
    }
  }
}
