// Presses that come a moment early, as the page plays them.
import test_tabs { BrowserTab, css, role, wait }
import ../helpers {
  badge, badge_place, camera_of, chore, clock, color_at, number_on_badge, open_game, reload, report,
  rest_through, rest_until_morning, rows, totals, underfoot,
}

with test_tabs

// The badge of the patch that she's on is larger, so its color or its ring reaches this far out.
fn is_on(tab: BrowserTab, number: Int) -> Bool {
  (x, y) = badge_place(camera_of(tab), number)
  edge = color_at(tab, (x - 54.0, y))
  edge == color_at(tab, (x - 32.0, y)) or (edge.r, edge.g, edge.b) == (0xff, 0xd2, 0x3f)
}

fn reach_a_nearly_soft_patch(tab: BrowserTab) {
  tab.click("Begin day 1")
  wait(11_500ms)
  expect clock(tab) == "9:11" and is_on(tab, 9) and underfoot(tab) == "Nearly soft. Press now."
}

test "a press on a nearly soft patch waits for the thaw, and is a good step with the usual runoff" {
  set_time_limit(120s)
  (has_ditch, below) = each((false, "8 small 100% 0% 15 Damp"), (true, "8 small 96% 0% 15 Damp"))
  tab = open_game()
  if has_ditch { chore(tab, "Ditch", [9]) }
  reach_a_nearly_soft_patch(tab)
  tab.press("space")
  wait(500ms)
  expect clock(tab) == "9:20" and is_on(tab, 9) and badge(tab, 9) == "nearly soft"
  wait(250ms)
  expect badge(tab, 9) == "soft" and number_on_badge(tab, 9) == 1
  rest_until_morning(tab)
  expect report(tab) == "You trod out 49 ml, with no missteps."
  expect rows(tab, [8, 9]) == [below, "9 medium 90% 0% 15 Damp"]
}

test "a press when the ring is 87% full is a misstep" {
  tab = open_game()
  tab.click("Begin day 1")
  wait(11_250ms)
  expect underfoot(tab) == "Still frozen. Wait for the sun."
  tab.press("space")
  rest_until_morning(tab)
  expect report(tab) == "You trod out 39 ml, with 1 misstep."
  expect rows(tab, [9]) == ["9 medium 91% 3% 15 Damp"]
}

test "presses and Rest aren't saved up while her foot is raised, and she can press after it lands" {
  set_time_limit(120s)
  tab = open_game()
  reach_a_nearly_soft_patch(tab)
  tab.click(css("canvas"))
  tab.click(role(:button, "Step"))
  tab.press("space")
  tab.click(role(:button, "Rest"))
  wait(750ms)
  expect clock(tab) == "9:24" and tab.attribute(role(:button, "Rest"), "aria-pressed") == "false"
  expect number_on_badge(tab, 9) == 1
  tab.press("space")
  expect underfoot(tab) == "Wrung out. Let it dry."
  rest_until_morning(tab)
  expect report(tab) == "You trod out 99 ml, with no missteps."
  expect rows(tab, [8, 9]) == ["8 small 104% 0% 15 Damp", "9 medium 75% 0% 15 Damp"]
}

test "Pause holds a forgiven step, and Turn changes the way that she walks on" {
  set_time_limit(120s)
  tab = open_game()
  reach_a_nearly_soft_patch(tab)
  for key in ["space", "t", "p"] { tab.press(key) }
  wait(5s)
  expect clock(tab) == "9:11" and totals(tab) == ["100%", "0%"]
  expect underfoot(tab) == "Nearly soft. Press now."
  tab.click("Go on")
  wait(2s)
  expect clock(tab) == "9:45" and is_on(tab, 10) and not is_on(tab, 9)
  expect number_on_badge(tab, 9) == 1
}

fn press_early_on_day_two() -> BrowserTab {
  tab = open_game()
  rest_through(tab, 1)
  tab.click("Begin day 2")
  wait(25_250ms)
  expect clock(tab) == "13:00" and is_on(tab, 2) and underfoot(tab) == "Nearly soft. Press now."
  tab.press("space")
  tab
}

test "a forgiven step goes in its own day's report" {
  set_time_limit(120s)
  tab = press_early_on_day_two()
  wait(250ms)
  expect badge(tab, 2) == "soft" and number_on_badge(tab, 2) == 2
  rest_until_morning(tab)
  expect report(tab) == "You trod out 48 ml, with no missteps."
  expect rows(tab, [2]) == ["2 medium 88% 0% 15 Damp"]
}

test "a reload loses a raised foot with the rest of the day" {
  set_time_limit(120s)
  tab = press_early_on_day_two()
  reload(tab)
  expect tab.is_visible("Day 1 is done")
  rest_through(tab, 2)
  expect report(tab) == "You trod out 0 ml, with no missteps."
}

test "a cloth that covers the patch drops the step, and she walks on" {
  set_time_limit(120s)
  tab = open_game()
  for day in 1..=2 { rest_through(tab, day) }
  chore(tab, "Swap", [6, 11])
  chore(tab, "Cloth", [6])
  tab.click("Begin day 3")
  wait(22_500ms)
  expect is_on(tab, 6) and badge(tab, 6) == "frozen"
  wait(250ms)
  expect clock(tab) == "12:19" and badge(tab, 6) == "nearly soft"
  tab.press("space")
  wait(500ms)
  expect is_on(tab, 6)
  wait(750ms)
  expect badge(tab, 6) == "covered" and is_on(tab, 5) and not is_on(tab, 6)
  rest_until_morning(tab)
  expect report(tab) == "You trod out 0 ml, with no missteps."
  expect rows(tab, [6]) == ["6 large 98% 0% 15 Damp"]
}

test "Slow slows the wait for a forgiven step, and a rest after it" {
  set_time_limit(120s)
  tab = open_game()
  for button in ["Slow", "Begin day 1"] { tab.click(button) }
  wait(18_500ms)
  expect clock(tab) == "9:12" and underfoot(tab) == "Nearly soft. Press now."
  tab.press("space")
  wait(1s)
  expect clock(tab) == "9:23" and underfoot(tab) == "Soft! 1 step to go."
  tab.press("r")
  wait(2s)
  expect clock(tab) == "12:09"
  wait(8s)
  expect report(tab) == "You trod out 49 ml, with no missteps."
}
