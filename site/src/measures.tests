import test_tabs { BrowserTab, css, wait }
import ./looking { open_dish }

with test_tabs

// What the ticket's cases call "Set up".
fn set_up() -> BrowserTab {
  tab = open_dish()
  tab.click("Pause")
  tab.type("Stirring", "0")
  tab.click("One spiral")
  wait(100ms)
  tab
}

fn clock(tab: BrowserTab) -> Text { tab.texts(css("#clock dd"))[0] }

test "the clock gives the dish's own seconds, and starts over when one is poured" {
  set_time_limit(480s)
  tab = set_up()
  wait(1s)
  expect clock(tab) == "0.0 s"
  tab.click("Slow")
  wait(2s)
  expect clock(tab) == "0.5 s"
  tab.click("Fast")
  wait(1s)
  expect clock(tab) == "3.5 s"

  tab.click("Pause")
  tab.click("Rings")
  wait(100ms)
  expect clock(tab) == "0.0 s"
}
