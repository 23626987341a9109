import test_tabs { css, role, wait }
import ../helpers { open_game, totals }

with test_tabs

test "the keyboard can bring up a later day's forecast" {
  tab = open_game()
  tab.press("shift+tab")
  wait(1s)
  expect tab.texts(role(:tooltip)) == ["Light frost, then dry wind"]
}

test "Tab brings up every tooltip that's on the page, by night or by day" {
  set_time_limit(120s)
  tab = open_game()
  if each(false, true) { tab.click("Begin day 1") }
  var seen = Set<Text>()
  for _ in 0..20 {
    tab.press("tab")
    wait(500ms)
    for tip in tab.texts(role(:tooltip)) { seen.add(tip) }
  }

  // No two days of a season have the same sky, so no two tooltips are alike.
  expect seen.size == tab.count(css("[data-tip]")) and not seen.is_empty()
}

test "after a click on the forecast, Space still begins the day and then steps" {
  tab = open_game()
  tab.click(css(".forecast li:nth-child(2)"))
  tab.press("space")
  expect totals(tab) == ["100%", "0%"]
  tab.click(css(".forecast li:nth-child(2)"))
  wait(500ms)
  tab.press("space")
  expect totals(tab) == ["100%", "1%"]
}
