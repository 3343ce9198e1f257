import shading { vec2 }
import test_tabs { BrowserTab, css, wait }
import ./looking { drag, open_dish, use_tool }

with test_tabs

// What the ticket's cases call "Set up".
fn set_up() -> BrowserTab {
  tab = open_dish()
  tab.click("Pause")
  tab.type("Stirring", "0")
  tab.click("One spiral")
  wait(100ms)
  tab
}

fn clock(tab: BrowserTab) -> Text { tab.texts(css("#clock dd"))[0] }

test "the clock gives the dish's own seconds, and starts over when one is poured" {
  set_time_limit(480s)
  tab = set_up()
  wait(1s)
  expect clock(tab) == "0.0 s"
  tab.click("Slow")
  wait(2s)
  expect clock(tab) == "0.5 s"
  tab.click("Fast")
  wait(1s)
  expect clock(tab) == "3.5 s"

  tab.click("Pause")
  tab.click("Rings")
  wait(100ms)
  expect clock(tab) == "0.0 s"
}

// Presses the Probe tool at each of these distances east of the middle.
fn set_probes(tab: BrowserTab, xs: [F32]) {
  for x in xs { use_tool(tab, "Probe", vec2(x, 0)) }
  wait(100ms)
}

fn probes(tab: BrowserTab) -> List<Text> {
  tab.texts(css("#probes tbody tr")).map(row => row.replace(" Remove", ""))
}

// The newest toast comes first, and ends with its button.
fn refusal(tab: BrowserTab) -> Text? { tab.texts(css(".toast")).first()?.replace(" ×", "") }

test "a press sets one probe, even with a drag, and the page says why it refuses one" {
  set_time_limit(480s)
  tab = set_up()
  tab.press("8")
  drag(tab, vec2(-40, 0), vec2(-40, 30))
  wait(100ms)
  expect probes(tab) == ["A 0 Waiting"] and refusal(tab) is none
  set_probes(tab, [-40])
  expect refusal(tab) == "That cell already has a probe."

  four: List<Text> = ["A 0 Waiting", "B 0 Waiting", "C 0 Waiting", "D 0 Waiting"]
  set_probes(tab, [40, 50, 60, 70])
  expect probes(tab) == four and refusal(tab) == "There can only be four probes. Remove one first."

  tab.click("Remove probe B")
  set_probes(tab, [100])
  expect refusal(tab) == "A probe has to go inside the rim."
  use_tool(tab, "Pebble", vec2(20, 0))
  set_probes(tab, [20])
  expect refusal(tab) == "That cell is under a pebble."
  expect probes(tab) == ["A 0 Waiting", "C 0 Waiting", "D 0 Waiting"]
  set_probes(tab, [40])
  expect probes(tab) == four
}

test "a pebble covers a probe even while the dish is paused, and Lift leaves the probe alone" {
  set_time_limit(480s)
  tab = set_up()
  tab.click("Trace the tips")
  set_probes(tab, [40])
  tab.click("Fast")
  wait(1700ms)
  tab.click("Pause")
  expect probes(tab) == ["A 2 3.47 s"]

  use_tool(tab, "Pebble", vec2(40, 0))
  wait(100ms)
  expect probes(tab) == ["A 2 Covered"]
  use_tool(tab, "Lift", vec2(40, 0))
  wait(100ms)
  expect probes(tab) == ["A 2 Waiting"]
}
