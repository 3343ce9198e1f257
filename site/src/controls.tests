import shading { vec2 }
import test_tabs { css, wait }
import ./cell { Form }
import ./looking { charted, clock, open_paused, use_tool }

with test_tabs

test "pouring keeps the pause, the speed, Stirring, tracing and the lens, and restarts the chart" {
  set_time_limit(480s)
  tab = open_paused(stirring: 200)
  for label in ["Fast", "Trace the tips"] { tab.click(label) }
  use_tool(tab, "Lens", vec2(30, 0))
  wait(300ms)
  expect charted(tab, :gold).size > 1
  for label in ["Pause", "Rings"] { tab.click(label) }
  wait(300ms)

  expect tab.attribute("Pause", "aria-pressed") == "true" and clock(tab) == "0.0 s"
  expect tab.value("Stirring") == "200" and not tab.is_checked("Trace the tips")
  expect tab.texts(css(".tools [aria-pressed=true]")) == ["Lens"]
  expect tab.has_text(css("#chart small"), "The cell at (30.0, 0.0)")
  expect Form.all.all(form => charted(tab, form).size == 1)

  tab.press("p")
  wait(1s)
  expect tab.texts(css(".speeds [aria-pressed=true]")) == ["Fast"] and clock(tab) == "3.0 s"
}
