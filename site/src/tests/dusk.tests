// From sunset until it's dark, a late step does nothing.
import test_tabs { BrowserTab, becomes_true, css, wait }
import ../helpers { open_game, progress_key, reload, totals }

with test_tabs

test "presses that run on past sunset don't start the next day" {
  tab = open_game()
  tab.press("space")
  wait(43_500ms)
  for _ in 0..3 { tab.press("space") }
  expect tab.is_disabled("Begin day 2") and totals(tab)[1] == "0%"
  wait(2s)
  tab.press("space")
  expect tab.texts(css("h2")) == ["Day 2"]
}

// Rests until the frame in which the sun sets.
fn rest_until_sunset(tab: BrowserTab) {
  tab.press("r")
  expect becomes_true(10s, () => tab.is_visible(css(".report")))
}

test "a Space that comes just after sunset leaves Slow and Sound as they were" {
  set_time_limit(120s)
  (setting, is_on) = each(("Slow", "true"), ("Sound", "false"))
  tab = open_game()
  for button in ["Begin day 1", setting] { tab.click(button) }
  rest_until_sunset(tab)
  wait(200ms)
  tab.press("space")
  expect tab.attribute(setting, "aria-pressed") == is_on and tab.is_visible("Day 1 is done")
  wait(2s)
  tab.press("space")
  expect tab.texts(css("h2")) == ["Day 2"]
  reload(tab)
  expect tab.attribute(setting, "aria-pressed") == is_on
}

// All that a key could change by night: the words, the settings and how far the panel is scrolled.
fn look_at(tab: BrowserTab) -> (Text, Text?, F64) {
  (tab.screen(), tab.stored(:local, progress_key), tab.bounding_box(css("footer")).y)
}

fn expect_space_to_do_nothing(tab: BrowserTab) {
  before = look_at(tab)
  tab.press("space")
  expect look_at(tab) == before
}

test "from sunset until it's dark, Space does nothing, wherever the focus is" {
  set_time_limit(120s)
  tab = open_game()
  tab.resize(390, 664)

  // Full storage puts a notice on the page, which has a button of its own.
  tab.click("Sound")
  tab.set_storage_full(true)
  tab.click("Begin day 1")
  rest_until_sunset(tab)
  var stops = 0
  for _ in 0..12 {
    expect_space_to_do_nothing(tab)
    tab.key_down("shift")
    expect_space_to_do_nothing(tab)
    tab.key_up("shift")
    if tab.is_focused("Dismiss") or tab.is_focused("Restart") { stops += 1 }
    tab.press("tab")
  }

  expect stops >= 2 and tab.is_disabled("Begin day 2")
}

test "a Space that's held into the dusk, or out of it, does nothing as it comes up" {
  set_time_limit(120s)
  tab = open_game()
  tab.click("Begin day 1")
  tab.click("Sound")
  tab.key_down("space")
  rest_until_sunset(tab)
  tab.key_repeat("space")
  tab.key_up("space")
  tab.key_down("space")
  wait(2s)
  tab.key_repeat("space")
  tab.key_up("space")
  expect tab.attribute("Sound", "aria-pressed") == "false" and tab.is_focused("Begin day 2")
}

test "Enter still presses a button in the dusk, and so does Space in a dialog or after dark" {
  set_time_limit(120s)
  tab = open_game()
  tab.click("Begin day 1")
  rest_until_sunset(tab)
  tab.press_in("Help", "enter")
  tab.press_in("Close", "space")
  expect tab.count(css("dialog")) == 0 and tab.is_disabled("Begin day 2")
  wait(2s)
  tab.press_in("Slow", "space")
  expect tab.attribute("Slow", "aria-pressed") == "true"
}
