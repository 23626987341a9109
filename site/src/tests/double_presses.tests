// The second half of a double press does nothing, by key, mouse or finger.
import test_tabs { BoundingBox, BrowserTab, css, role, wait }
import ../helpers {
  Means, chores_left, clock, open_game, press_twice, reach_a_soft_patch, report, rest_until_morning,
  rest_until_the_sorting, rows, season_line, totals, underfoot,
}
import ./starting { Start, lead_up_to }

with test_tabs

// Whether the game is just where one press would have left it.
fn has_only_started(tab: BrowserTab, start: Start) -> Bool {
  if tab.is_visible("Paused") or tab.count(css("dialog")) > 0 { return false }
  match start {
    :begin | :go_on_treading => totals(tab)[1] == "0%" and tab.is_visible(role(:button, "Step"))
    :go_on_sorting => tab.is_visible("180 to go.")
    else => tab.is_visible("Begin day 1") and chores_left(tab) == "2 chores left tonight"
  }
}

test "no double press on a start treads, gathers or skips a night, by key, mouse or finger" {
  set_time_limit(240s)
  (means, width, height) = each(
    (Means.enter, 740, 360),
    (Means.space, 390, 664),
    (Means.mouse, 1200, 760),
    (Means.finger, 390, 664),
    // Here Begin comes up where Restart was.
    (Means.finger, 400, 401),
  )
  tab = open_game()
  tab.resize(width, height)
  overshot = Start.all.filter(start => {
    press_twice(tab, means, lead_up_to(tab, start))
    not has_only_started(tab, start)
  })

  expect overshot == []
}

fn press_quickly(tab: BrowserTab, key: Str, times: Int = 2, gap: Duration = 120ms) {
  tab.press(key)
  for _ in 1..times {
    wait(gap)
    tab.press(key)
  }
}

test "quick presses of the key that begins the day take no step" {
  set_time_limit(120s)
  (key, times) = each(("enter", 2), ("space", 2), ("enter", 3), ("space", 3))
  tab = open_game()
  press_quickly(tab, key, times: times)
  rest_until_morning(tab)
  expect report(tab) == "You trod out 0 ml, with no missteps."
  expect rows(tab, [12])[0].ends_with(" 0% 15 Damp")
}

test "a press 750 ms after the one that began the day is a step" {
  tab = open_game()
  press_quickly(tab, "space", gap: 750ms)
  rest_until_morning(tab)
  expect report(tab) == "You trod out 0 ml, with 1 misstep."
}

test "Space twice on Go on takes no step" {
  tab = open_game()
  tab.click("Begin day 1")
  wait(2s)
  tab.press("p")
  press_quickly(tab, "space", gap: 250ms)
  expect not tab.is_visible("Paused")
  rest_until_morning(tab)
  expect report(tab) == "You trod out 0 ml, with no missteps."
  expect rows(tab, [9])[0].ends_with(" 0% 15 Damp")
}

test "two quick presses while she's treading are two steps" {
  tab = open_game()
  tab.press("enter")
  wait(12s)
  expect clock(tab) == "9:20"
  press_quickly(tab, "space")
  rest_until_morning(tab)
  expect report(tab) == "You trod out 55 ml, with no missteps."
  expect rows(tab, [8]) == ["8 small 72% 0% 15 Damp"]
}

test "Enter twice after the harvest leaves the new season's first night" {
  set_time_limit(120s)
  (button, line) = each(("Next season", "Season 2"), ("Play this one again", "Season 1 · best 10"))
  tab = open_game()
  rest_until_the_sorting(tab)
  tab.click("Gather all")
  wait(3s)
  tab.focus(button)
  press_quickly(tab, "enter")
  expect chores_left(tab) == "2 chores left tonight" and season_line(tab) == line
  wait(1s)
  tab.press("enter")
  expect tab.texts(css("h2")) == ["Day 1"]
}

test "the key is held off for half a second from the start, however often it's pressed" {
  key = each("enter", "space")
  tab = open_game()
  press_quickly(tab, key, times: 3, gap: 245ms)
  expect totals(tab)[1] == "0%"
  wait(20ms)
  tab.press(key)
  expect totals(tab)[1] == "1%"
}

test "a second press that's held past the half second isn't saved up" {
  key = each("enter", "space")
  tab = open_game()
  tab.click("Begin day 1")
  tab.click("Restart")
  tab.press_in("Start again", key)
  wait(120ms)
  tab.key_down(key)
  wait(1s)
  tab.key_repeat(key)
  tab.key_up(key)
  expect tab.is_visible("Begin day 1")
  tab.press(key)
  expect tab.texts(css("h2")) == ["Day 1"]
}

test "other keys act at once after a start, and each of two keys keeps its own half second" {
  tab = open_game()
  tab.click("Begin day 1")
  tab.click("Restart")
  tab.press_in("Start again", "enter")
  for key in ["space", "enter", "space", "p"] { tab.press(key) }
  expect tab.is_visible("Paused") and totals(tab)[1] == "0%"
  for key in ["p", "p"] { tab.press(key) }
  expect tab.is_visible("Paused")
}

test "a start by the mouse, or by P, holds off no key" {
  tab = open_game()
  tab.click("Begin day 1")
  tab.press("space")
  for button in [role(:button, "Pause"), "Go on"] { tab.click(button) }
  for key in ["space", "p", "p", "space"] { tab.press(key) }
  expect totals(tab)[1] == "3%"
}

test "a double click on Go on takes no step, and the next click does" {
  tab = open_game()
  tab.click("Begin day 1")
  tab.press("p")
  tab.double_click("Go on")
  expect not tab.is_visible("Paused") and totals(tab) == ["100%", "0%"]
  wait(750ms)
  tab.click(role(:button, "Step"))
  expect totals(tab) == ["100%", "1%"]
}

test "no double press that starts play takes a step, wherever it lands and on any screen" {
  set_time_limit(120s)
  (pointer, width, height) = each(
    (Means.mouse, 1200, 760),
    (Means.finger, 820, 1180),
    (Means.finger, 360, 640),
    (Means.finger, 740, 360),
  )
  tab = open_game()
  tab.resize(width, height)
  for day, down in [0.5, 0.02, 0.98] {
    press_twice(tab, pointer, "Begin day {day + 1}", down)
    expect totals(tab)[1] == "0%"
    tab.press("p")
    wait(750ms)
    press_twice(tab, pointer, "Go on", down)
    expect not tab.is_visible("Paused") and totals(tab)[1] == "0%"
    if day < 2 { rest_until_morning(tab) }
  }
}

test "a click on Step counts straight after going on by a key" {
  tab = reach_a_soft_patch()
  for key in ["p", "p"] { tab.press(key) }
  tab.click(role(:button, "Step"))
  expect underfoot(tab) == "Soft! 1 step to go."
}

test "a double tap that gathers the last patch doesn't skip the result" {
  set_time_limit(120s)
  tab = open_game()
  tab.resize(360, 640)
  rest_until_the_sorting(tab)
  while not tab.is_visible("15 to go.") {
    tab.press("space")
    wait(1250ms)
  }

  // This puts Gather just where Next season will be.
  tab.scroll_by(css("aside"), 0.0, 70.0)
  for _ in 0..40 {
    if not tab.is_visible("15 to go.") { break }
    wait(500ms)
    tab.finger_down(css("main"), 290.0, 532.0)
    tab.finger_up()
  }

  expect tab.texts(css(".score")) == ["10 out of 100"]
  expect tab.bounding_box("Next season")
    .overlaps(BoundingBox { x: 290.0, y: 532.0, width: 1.0, height: 1.0 })
  tab.finger_down(css("main"), 290.0, 532.0)
  tab.finger_up()
  expect tab.texts(css(".score")) == ["10 out of 100"]
  wait(750ms)
  tab.tap("Next season")
  expect season_line(tab) == "Season 2"
}
