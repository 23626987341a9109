import test_tabs { css, role, wait }
import ../helpers {
  chores_left, clock, is_in_view, open_game, progress_key, reach_a_soft_patch, rest_through,
  rest_until_the_sorting, season_line, totals,
}

with test_tabs

test "the help pauses the day, and keys pressed in it don't reach the field" {
  tab = reach_a_soft_patch()
  tab.click("Help")
  expect tab.is_visible("Turn around")
  tab.press("p")
  wait(3s)
  tab.click("Close")
  expect clock(tab) == "9:20"
  tab.click("Go on")
  wait(3s)
  expect clock(tab) == "10:10"
}

test "Restart asks before it throws work away" {
  tab = open_game()
  tab.click("Begin day 1")
  tab.press("space")
  tab.click("Restart")
  tab.click("Cancel")
  expect totals(tab) == ["100%", "1%"] and tab.is_visible("Paused")
  tab.click("Restart")
  tab.click("Start again")
  expect tab.is_focused("Begin day 1") and not tab.is_visible("Paused")
  tab.press("space")
  expect totals(tab) == ["100%", "0%"]
}

test "Restart in an older tab doesn't take back the seasons that were played in another" {
  tab = open_game()
  tab.store(:local, progress_key, `{"season":7}`)
  tab.click("Restart")
  expect season_line(tab) == "Season 1"
  tab.reload()
  expect season_line(tab) == "Season 7"
}

test "Slow slows the day, and is remembered" {
  tab = open_game()
  tab.click("Slow")
  tab.reload()
  tab.set_frame_rate(4)
  wait(1s)
  tab.click("Begin day 1")
  wait(6s)
  expect clock(tab) == "7:02"
}

test "a worse harvest leaves the best score as it was" {
  set_time_limit(120s)
  tab = open_game()
  tab.store(:local, progress_key, `{"season":1,"best":[[1,64],[2,80]]}`)
  rest_until_the_sorting(tab)
  tab.click("Gather all")
  expect tab.texts(css(".score")) == ["10 out of 100"]
  tab.click("Play this one again")
  expect season_line(tab) == "Season 1 · best 64"
}

test "the game still opens if what was saved can't be read" {
  tab = open_game()
  tab.store(:local, progress_key, `{"season":-4}`)
  tab.reload()
  expect season_line(tab) == "Season 1"
}

test "turning the sound off is remembered" {
  tab = open_game()
  expect tab.attribute("Sound", "aria-pressed") == "true"
  tab.click("Sound")
  tab.reload()
  expect tab.attribute("Sound", "aria-pressed") == "false"
}

test "Restart by night brings Begin into view on a phone, with the focus" {
  set_time_limit(120s)
  (has_played, buttons): (Bool, List<Text>) = each(
    (true, ["Restart", "Start again"]),
    (true, ["Choose season", role(:button, "Season 1"), "Start again"]),
    (false, ["Restart"]),
  )
  tab = open_game()
  tab.resize(390, 664)
  if has_played { rest_through(tab, 1) }
  tab.scroll_by(css("aside"), 0.0, 2000.0)
  for button in buttons { tab.press_in(button, "enter") }
  wait(120ms)
  tab.press("enter")
  expect chores_left(tab) == "2 chores left tonight"
  expect is_in_view(tab, "Begin day 1") and tab.is_focused("Begin day 1")
  wait(1s)
  tab.press("space")
  expect tab.is_visible(role(:button, "Step"))
}
