import test_tabs { css, role, wait }
import ../helpers { open_game, rest_until_morning, totals }

with test_tabs

test "the forecast lists each night and day, and marks today" {
  tab = open_game()
  expect tab.texts(css(".forecast .sr-only")) == [
    "Light frost, then clear sky",
    "Hard frost, then drifting clouds",
    "Hard frost, then midday shower",
    "Hard frost, then haze",
    "Light frost, then dry wind",
  ]
  expect tab.count(css(".forecast .frost svg")) == 8
  tab.hover(css(".forecast li:nth-child(4)"))
  wait(1s)
  expect tab.texts(role(:tooltip)) == ["Hard frost, then haze"]
  tab.click("Begin day 1")
  rest_until_morning(tab)
  expect tab.texts(css(".forecast [aria-current] > span:first-child")) == ["Day 2"]
}

test "the keyboard can bring up a later day's forecast" {
  tab = open_game()
  tab.press("shift+tab")
  wait(1s)
  expect tab.texts(role(:tooltip)) == ["Light frost, then dry wind"]
}

test "Tab brings up every tooltip that's on the page, by night or by day" {
  set_time_limit(120s)
  tab = open_game()
  if each(false, true) { tab.click("Begin day 1") }
  var seen = Set<Text>()
  for _ in 0..20 {
    tab.press("tab")
    wait(500ms)
    for tip in tab.texts(role(:tooltip)) { seen.add(tip) }
  }

  // No two days of a season have the same sky, so no two tooltips are alike.
  expect seen.size == tab.count(css("[data-tip]")) and not seen.is_empty()
}

test "after a click on the forecast, Space still begins the day and then steps" {
  tab = open_game()
  tab.click(css(".forecast li:nth-child(2)"))
  tab.press("space")
  expect totals(tab) == ["100%", "0%"]
  tab.click(css(".forecast li:nth-child(2)"))
  wait(500ms)
  tab.press("space")
  expect totals(tab) == ["100%", "1%"]
}
