import shading { vec2 }
import test_tabs { css, wait }
import ./looking {
  clock, drag, lay_ruler, open_dish, open_paused, open_still_spiral, pixel_of, point_at, probes,
  refusal, ruler, run_to, saved_rows, set_probes, use_tool,
}

with test_tabs

test "the clock gives the dish's own seconds, and starts over when one is poured" {
  set_time_limit(480s)
  tab = open_still_spiral()
  wait(1s)
  expect clock(tab) == "0.0 s"
  tab.click("Slow")
  wait(2s)
  expect clock(tab) == "0.5 s"
  tab.click("Fast")
  wait(1s)
  expect clock(tab) == "3.5 s"

  tab.click("Pause")
  tab.click("Rings")
  wait(100ms)
  expect clock(tab) == "0.0 s"
}

test "a press sets one probe, even with a drag, and the page says why it refuses one" {
  set_time_limit(480s)
  tab = open_still_spiral()
  tab.press("8")
  drag(tab, vec2(-40, 0), vec2(-40, 30))
  wait(100ms)
  expect probes(tab) == ["A 0 Waiting"] and refusal(tab) is none
  set_probes(tab, [-40])
  expect refusal(tab) == "That cell already has a probe."

  four: List<Text> = ["A 0 Waiting", "B 0 Waiting", "C 0 Waiting", "D 0 Waiting"]
  set_probes(tab, [40, 50, 60, 70])
  expect probes(tab) == four and refusal(tab) == "There can only be four probes. Remove one first."

  tab.click("Remove probe B")
  set_probes(tab, [100])
  expect refusal(tab) == "A probe has to go inside the rim."
  use_tool(tab, "Pebble", vec2(20, 0))
  set_probes(tab, [20])
  expect refusal(tab) == "That cell is under a pebble."
  expect probes(tab) == ["A 0 Waiting", "C 0 Waiting", "D 0 Waiting"]
  set_probes(tab, [40])
  expect probes(tab) == four
}

test "a pebble covers a probe even while the dish is paused, and Lift leaves the probe alone" {
  set_time_limit(480s)
  tab = open_still_spiral()
  tab.click("Trace the tips")
  set_probes(tab, [40])
  tab.click("Fast")
  wait(1700ms)
  tab.click("Pause")
  expect probes(tab) == ["A 2 3.47 s"]

  use_tool(tab, "Pebble", vec2(40, 0))
  wait(100ms)
  expect probes(tab) == ["A 2 Covered"]
  use_tool(tab, "Lift", vec2(40, 0))
  wait(100ms)
  expect probes(tab) == ["A 2 Waiting"]
}

test "within one frame, a probe is set or refused by the pebbles that came before it" {
  set_time_limit(480s)
  tab = open_paused(pouring: "One spiral")
  for tool in ["Probe", "Pebble"] { use_tool(tab, tool, vec2(40, 0)) }
  for tool in ["Pebble", "Probe"] { use_tool(tab, tool, vec2(-40, 0)) }
  wait(100ms)
  expect probes(tab) == ["A 0 Covered"] and refusal(tab) == "That cell is under a pebble."
}

test "where two reasons to refuse a probe apply, the page gives the first" {
  set_time_limit(480s)
  tab = open_paused(pouring: "One spiral")
  set_probes(tab, [40])
  use_tool(tab, "Pebble", vec2(40, 0))
  wait(100ms)
  set_probes(tab, [40])
  expect refusal(tab) == "That cell is under a pebble."
  set_probes(tab, [-20, -40, -60, 100])
  expect refusal(tab) == "There can only be four probes. Remove one first."
}

test "a pebble that's dropped on a probe and lifted in one pause leaves its next flash a period" {
  set_time_limit(480s)
  tab = open_still_spiral()
  set_probes(tab, [40])
  run_to(tab, 5.0)
  expect probes(tab) == ["A 2 3.47 s"]
  for tool in ["Pebble", "Lift"] {
    use_tool(tab, tool, vec2(40, 0))
    wait(100ms)
  }

  expect probes(tab) == ["A 2 Waiting"]
  run_to(tab, 8.0)
  expect probes(tab) == ["A 3 2.98 s"]
}

test "the ruler gives a length and a wavelength, or says why it can't" {
  set_time_limit(480s)
  tab = open_still_spiral()
  tab.click("Trace the tips")
  lay_ruler(tab, 10, 94)
  expect ruler(tab) == ["84.0 cells", "31.0 cells"]
  use_tool(tab, "Pebble", vec2(45, 0))
  expect ruler(tab) == ["84.0 cells", "Blocked"]
  use_tool(tab, "Lift", vec2(45, 0))
  expect ruler(tab) == ["84.0 cells", "31.0 cells"]
  use_tool(tab, "Pebble", vec2(45, 0))

  lay_ruler(tab, 10, 50)
  expect ruler(tab) == ["40.0 cells", "Too few fronts"]
  lay_ruler(tab, -70, 70)
  expect ruler(tab) == ["140.0 cells", "Fronts face both ways"]
  for end in [20.0, 21.9] { lay_ruler(tab, 20, F32(end)) }
  expect ruler(tab) == ["140.0 cells", "Fronts face both ways"]
  expect clock(tab) == "0.0 s"

  tab.click("Remove the ruler")
  expect ruler(tab).is_empty()
}

test "the ruler runs straight from the press, and a drag that comes back changes nothing" {
  set_time_limit(480s)
  tab = open_still_spiral()
  tab.press("9")
  drag(tab, vec2(10, 0), vec2(94, 0))
  point_at(tab, vec2(0, 0))
  tab.pointer_down()
  point_at(tab, vec2(30, 0))
  expect ruler(tab)[0] == "30.0 cells"
  point_at(tab, vec2(30, 40))
  expect ruler(tab)[0] == "50.0 cells"
  point_at(tab, vec2(1, 0))
  tab.pointer_up()
  expect ruler(tab)[0] == "84.0 cells"
}

test "each finger sets a probe of its own, and one that rests doesn't disturb another's ruler" {
  set_time_limit(480s)
  tab = open_still_spiral()
  [a, b, c, d] = [vec2(-40, 0), vec2(-39, 0), vec2(10, 0), vec2(94, 0)].map(at => pixel_of(tab, at))
    else panic("there are four")
  for tool in ["Probe", "Ruler"] {
    tab.click(tool)
    tab.finger_down(css("canvas"), a.0, a.1, finger: 1)
    tab.finger_down(css("canvas"), c.0, c.1, finger: 2)
    tab.finger_move(css("canvas"), d.0, d.1, finger: 2)
    tab.finger_up(finger: 2)
    tab.finger_move(css("canvas"), b.0, b.1, finger: 1)
    tab.finger_up(finger: 1)
  }

  expect ruler(tab) == ["84.0 cells", "31.0 cells"]
  expect probes(tab) == ["A 0 Waiting", "B 0 Waiting"]
}

fn column(rows: [Text], k: Int) -> List<Text> { rows.map(row => Text(row.split(',').list()[k])) }

test "the file has only its header before any flash, and keeps a removed probe's rows" {
  set_time_limit(480s)
  tab = open_still_spiral()
  set_probes(tab, [40, 50])
  expect saved_rows(tab).is_empty()
  run_to(tab, 3.0)
  tab.click("Remove probe B")
  set_probes(tab, [-50])
  expect probes(tab) == ["A 1 Waiting", "B 0 Waiting"]
  run_to(tab, 5.0)
  rows = saved_rows(tab)
  expect rows[..2] == ["2,A,40.0,0.0,1.25,,99.8", "2,B,50.0,0.0,2.38,,99.5"]
  expect rows[2].starts_with("2,B,-50.0,0.0,") and column(rows, 5)[2] == ""
  expect rows[3..] == ["2,A,40.0,0.0,4.72,3.47,98.8"]
}

test "dishes count from 1, even those that are poured over at once" {
  set_time_limit(480s)
  tab = open_dish()
  set_probes(tab, [40])
  run_to(tab, 4.0)
  for _ in 0..2 { tab.click("One spiral") }
  wait(100ms)
  run_to(tab, 2.0)
  expect column(saved_rows(tab), 0) == ["1", "3"]
}

const thirty_seconds: List<Text> = [
  "2,A,40.0,0.0,1.25,,99.8", "2,B,50.0,0.0,2.38,,99.5",
  "2,A,40.0,0.0,4.72,3.47,98.8", "2,B,50.0,0.0,5.72,3.33,98.5",
  "2,A,40.0,0.0,7.70,2.98,97.7", "2,B,50.0,0.0,8.88,3.17,97.5",
  "2,A,40.0,0.0,10.58,2.88,96.8", "2,B,50.0,0.0,11.73,2.85,96.5",
  "2,A,40.0,0.0,13.57,2.98,95.8", "2,B,50.0,0.0,14.70,2.97,95.5",
  "2,A,40.0,0.0,16.43,2.87,94.8", "2,B,50.0,0.0,17.62,2.92,94.5",
  "2,A,40.0,0.0,19.32,2.88,93.8", "2,B,50.0,0.0,20.47,2.85,93.5",
  "2,A,40.0,0.0,22.22,2.90,92.8", "2,B,50.0,0.0,23.38,2.92,92.5",
  "2,A,40.0,0.0,25.10,2.88,91.8", "2,B,50.0,0.0,26.28,2.90,91.5",
  "2,A,40.0,0.0,28.00,2.90,90.8", "2,B,50.0,0.0,29.17,2.88,90.5",
]

test "the rows are the same at any speed and frame rate, and pouring repeats the experiment" {
  set_time_limit(1600s)
  (speed, frames) = each(("Normal", 60), ("Fast", 60), ("Fast", 20))
  tab = open_still_spiral()
  tab.set_frame_rate(frames)
  set_probes(tab, [40, 50])
  lay_ruler(tab, 10, 94)
  run_to(tab, 30.0, speed: speed)

  // The clock reads 30.0 for several steps, and the fronts move on a cell at a time. The ruler's
  // own tests have the figure for the very step.
  expect ruler(tab)[1] is "24.5 cells" | "25.0 cells"

  // Each period is a whole number of steps, so they waver around 2.90.
  expect probes(tab) == ["A 10 2.90 s", "B 10 2.88 s"]
  expect saved_rows(tab) == thirty_seconds

  tab.click("One spiral")
  wait(300ms)
  expect clock(tab) == "0.0 s" and probes(tab) == ["A 0 Waiting", "B 0 Waiting"]
  expect ruler(tab) == ["84.0 cells", "31.0 cells"]
  run_to(tab, 3.0)
  rows = saved_rows(tab)
  expect rows[..20] == thirty_seconds
  expect rows[20..] == ["3,A,40.0,0.0,1.25,,99.8", "3,B,50.0,0.0,2.38,,99.5"]
}

test "in Last drops the periods grow as the fuel falls, until the probe's cell fades" {
  set_time_limit(1600s)
  tab = open_paused(pouring: "Last drops")
  tab.set_frame_rate(10)
  set_probes(tab, [40])
  run_to(tab, 130.0)
  expect probes(tab) == ["A 9 Faded"] and tab.texts(css("#fuel dt"))[0] == "Too little left"
  rows = saved_rows(tab)
  expect rows[0] == "2,A,40.0,0.0,3.78,,9.3" and rows[8] == "2,A,40.0,0.0,78.62,20.82,0.7"
  expect column(rows, 5) == ["", "4.47", "5.18", "6.13", "6.85", "7.85", "9.93", "13.60", "20.82"]
}
