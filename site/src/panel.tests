import test_tabs { BrowserTab, css, wait }
import ./looking { is_in_view, lay_ruler, open_paused, probes, ruler, set_probes }

with test_tabs

test "on a laptop, picking up the Lens brings the whole chart into view, and the dish stays put" {
  set_time_limit(480s)
  tab = open_paused(1366, 650)
  set_probes(tab, [-30, -10, 10, 30])
  dish = tab.bounding_box(css("canvas"))
  tab.press("5")
  expect probes(tab).size == 4 and not is_in_view(tab, "#chart", 650)

  each(tab.press("6"), tab.click("Lens"))
  expect is_in_view(tab, "#chart", 650) and tab.bounding_box(css("canvas")) == dish
}

test "where the readings scroll with the page, picking up the Lens scrolls nothing" {
  set_time_limit(480s)
  (width, height) = each((390, 800), (800, 1100), (1000, 600))
  tab = open_paused(width, height)
  wait(100ms)
  before = tab.bounding_boxes(css("canvas, .tools, #chart"))
  tab.press("6")
  expect tab.texts(css(".tools [aria-pressed=true]")) == ["Lens"]
  expect tab.bounding_boxes(css("canvas, .tools, #chart")) == before
  expect not is_in_view(tab, "#chart", height)
}

// The panel is at its longest with four probes and a ruler.
fn fill_the_panel(tab: BrowserTab) {
  set_probes(tab, [-30, -10, 10, 30])
  lay_ruler(tab, 10, 94)
  expect ruler(tab).size == 2 and probes(tab).size == 4
}

test "on a laptop, the Probe and the Ruler each bring the readings of both back after the Lens" {
  set_time_limit(480s)
  tab = open_paused(1366, 650)
  fill_the_panel(tab)
  dish = tab.bounding_box(css("canvas"))
  for (key, label) in [("8", "Probe"), ("9", "Ruler")] {
    for is_by_key in [true, false] {
      tab.press("6")
      expect not is_in_view(tab, "#probes table", 650)
      if is_by_key { tab.press(key) } else { tab.click(css(".tools button", text: label)) }
      expect is_in_view(tab, "#probes", 650) and is_in_view(tab, "#ruler", 650)
      expect tab.bounding_box(css("canvas")) == dish
    }
  }
}

// The parts of the panel that a student reads while holding a tool.
table readings_for(tool: Tool) -> List<Text> {
  :lens            => ["#chart"]
  :probe or :ruler => ["#probes", "#ruler"]
  :cut or :lamp or :pebble or :speck or :fuel or :lift => []
}

test "however the page is scrolled, a tool shows its readings beside the dish, and moves nothing else" {
  set_time_limit(960s)
  (width, height, scrolls_alone) = each(
    (1366, 650, true),
    (1160, 400, true),
    (390, 800, false),
    (800, 1100, false),
    (1000, 600, false),
  )
  tab = open_paused(width, height)
  fill_the_panel(tab)
  for tool in Tool.all {
    for distance in [-5000.0, 150.0, 5000.0] {
      tab.scroll_by(css("#molecules"), 0.0, distance)
      shown = if scrolls_alone { readings_for(tool) } else { [] }
      still = css(if shown.is_empty() { "canvas, .tools, #probes" } else { "canvas, .tools" })
      before = tab.bounding_boxes(still)
      tab.press("{Int(tool) + 1}")
      expect tab.texts(css(".tools [aria-pressed=true]")) == [tool.label]
      expect shown.filter(part => not is_in_view(tab, part, height)) == []
      expect tab.bounding_boxes(still) == before
    }
  }
}
