import test_tabs { BrowserTab, becomes_true, css, role, wait }
import ./helpers {
  chores_left, clock, open_game, progress_key, reload, report, rest_until_morning,
  rest_until_the_sorting, rows, season_line, totals,
}

with test_tabs

fn press_quickly(tab: BrowserTab, key: Str, times: Int = 2, gap: Duration = 120ms) {
  tab.press(key)
  for _ in 1..times {
    wait(gap)
    tab.press(key)
  }
}

test "quick presses of the key that begins the day take no step" {
  set_time_limit(120s)
  (key, times) = each(("enter", 2), ("space", 2), ("enter", 3), ("space", 3))
  tab = open_game()
  press_quickly(tab, key, times: times)
  rest_until_morning(tab)
  expect report(tab) == "You trod out 0 ml, with no missteps."
  expect rows(tab, [12])[0].ends_with(" 0% 15 Damp")
}

test "a press 750 ms after the one that began the day is a step" {
  tab = open_game()
  press_quickly(tab, "space", gap: 750ms)
  rest_until_morning(tab)
  expect report(tab) == "You trod out 0 ml, with 1 misstep."
}

test "Space twice on Go on takes no step" {
  tab = open_game()
  tab.click("Begin day 1")
  wait(2s)
  tab.press("p")
  press_quickly(tab, "space", gap: 250ms)
  expect not tab.is_visible("Paused")
  rest_until_morning(tab)
  expect report(tab) == "You trod out 0 ml, with no missteps."
  expect rows(tab, [9])[0].ends_with(" 0% 15 Damp")
}

test "two quick presses while she's treading are two steps" {
  tab = open_game()
  tab.press("enter")
  wait(12s)
  expect clock(tab) == "9:20"
  press_quickly(tab, "space")
  rest_until_morning(tab)
  expect report(tab) == "You trod out 55 ml, with no missteps."
  expect rows(tab, [8]) == ["8 small 72% 0% 15 Damp"]
}

test "Enter twice after the harvest leaves the new season's first night" {
  set_time_limit(120s)
  (button, line) = each(("Next season", "Season 2"), ("Play this one again", "Season 1 · best 10"))
  tab = open_game()
  rest_until_the_sorting(tab)
  tab.click("Gather all")
  wait(3s)
  tab.focus(button)
  press_quickly(tab, "enter")
  expect chores_left(tab) == "2 chores left tonight" and season_line(tab) == line
  wait(1s)
  tab.press("enter")
  expect tab.texts(css("h2")) == ["Day 1"]
}

test "the key is held off for half a second from the start, however often it's pressed" {
  key = each("enter", "space")
  tab = open_game()
  press_quickly(tab, key, times: 3, gap: 245ms)
  expect totals(tab)[1] == "0%"
  wait(20ms)
  tab.press(key)
  expect totals(tab)[1] == "1%"
}

test "a second press that's held past the half second isn't saved up" {
  key = each("enter", "space")
  tab = open_game()
  tab.click("Begin day 1")
  tab.click("Restart")
  tab.press_in("Start again", key)
  wait(120ms)
  tab.key_down(key)
  wait(1s)
  tab.key_repeat(key)
  tab.key_up(key)
  expect tab.is_visible("Begin day 1")
  tab.press(key)
  expect tab.texts(css("h2")) == ["Day 1"]
}

test "other keys act at once after a start, and each of two keys keeps its own half second" {
  tab = open_game()
  tab.click("Begin day 1")
  tab.click("Restart")
  tab.press_in("Start again", "enter")
  for key in ["space", "enter", "space", "p"] { tab.press(key) }
  expect tab.is_visible("Paused") and totals(tab)[1] == "0%"
  for key in ["p", "p"] { tab.press(key) }
  expect tab.is_visible("Paused")
}

test "a start by the mouse, or by P, holds off no key" {
  tab = open_game()
  tab.click("Begin day 1")
  tab.press("space")
  for button in [role(:button, "Pause"), "Go on"] { tab.click(button) }
  for key in ["space", "p", "p", "space"] { tab.press(key) }
  expect totals(tab)[1] == "3%"
}

// Rests until the frame in which the sun sets.
fn rest_until_sunset(tab: BrowserTab) {
  tab.press("r")
  expect becomes_true(10s, () => tab.is_visible(css(".report")))
}

test "a Space that comes just after sunset leaves Slow and Sound as they were" {
  set_time_limit(120s)
  (setting, is_on) = each(("Slow", "true"), ("Sound", "false"))
  tab = open_game()
  for button in ["Begin day 1", setting] { tab.click(button) }
  rest_until_sunset(tab)
  wait(200ms)
  tab.press("space")
  expect tab.attribute(setting, "aria-pressed") == is_on and tab.is_visible("Day 1 is done")
  wait(2s)
  tab.press("space")
  expect tab.texts(css("h2")) == ["Day 2"]
  reload(tab)
  expect tab.attribute(setting, "aria-pressed") == is_on
}

// All that a key could change by night: the words, the settings and how far the panel is scrolled.
fn look_at(tab: BrowserTab) -> (Text, Text?, F64) {
  (tab.screen(), tab.stored(:local, progress_key), tab.bounding_box(css("footer")).y)
}

fn expect_space_to_do_nothing(tab: BrowserTab) {
  before = look_at(tab)
  tab.press("space")
  expect look_at(tab) == before
}

test "from sunset until it's dark, Space does nothing, wherever the focus is" {
  set_time_limit(120s)
  tab = open_game()
  tab.resize(390, 664)

  // Full storage puts a notice on the page, which has a button of its own.
  tab.click("Sound")
  tab.set_storage_full(true)
  tab.click("Begin day 1")
  rest_until_sunset(tab)
  var stops = 0
  for _ in 0..12 {
    expect_space_to_do_nothing(tab)
    tab.key_down("shift")
    expect_space_to_do_nothing(tab)
    tab.key_up("shift")
    if tab.is_focused("Dismiss") or tab.is_focused("Restart") { stops += 1 }
    tab.press("tab")
  }

  expect stops >= 2 and tab.is_disabled("Begin day 2")
}

test "a Space that's held into the dusk, or out of it, does nothing as it comes up" {
  set_time_limit(120s)
  tab = open_game()
  tab.click("Begin day 1")
  tab.click("Sound")
  tab.key_down("space")
  rest_until_sunset(tab)
  tab.key_repeat("space")
  tab.key_up("space")
  tab.key_down("space")
  wait(2s)
  tab.key_repeat("space")
  tab.key_up("space")
  expect tab.attribute("Sound", "aria-pressed") == "false" and tab.is_focused("Begin day 2")
}

test "Enter still presses a button in the dusk, and so does Space in a dialog or after dark" {
  set_time_limit(120s)
  tab = open_game()
  tab.click("Begin day 1")
  rest_until_sunset(tab)
  tab.press_in("Help", "enter")
  tab.press_in("Close", "space")
  expect tab.count(css("dialog")) == 0 and tab.is_disabled("Begin day 2")
  wait(2s)
  tab.press_in("Slow", "space")
  expect tab.attribute("Slow", "aria-pressed") == "true"
}

test "by day Space steps from any of the game's buttons, and presses that of the browser's notice" {
  tab = open_game()
  tab.set_storage_full(true)
  for button in ["Begin day 1", "Sound"] { tab.click(button) }
  tab.press_in(role(:button, "Pause"), "space")
  expect totals(tab)[1] == "1%" and not tab.is_visible("Paused")
  tab.press_in("Dismiss", "space")
  expect totals(tab)[1] == "1%" and not tab.is_visible("Dismiss")
}
