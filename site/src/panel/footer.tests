import test_tabs { css, wait }
import ../helpers {
  clock, open_game, progress_key, reach_a_soft_patch, rest_until_the_sorting, season_line,
}

with test_tabs

test "the help pauses the day, and keys pressed in it don't reach the field" {
  tab = reach_a_soft_patch()
  tab.click("Help")
  expect tab.is_visible("Turn around")
  tab.press("p")
  wait(3s)
  tab.click("Close")
  expect clock(tab) == "9:20"
  tab.click("Go on")
  wait(3s)
  expect clock(tab) == "10:10"
}

test "Restart in an older tab doesn't take back the seasons that were played in another" {
  tab = open_game()
  tab.store(:local, progress_key, `{"season":7}`)
  tab.click("Restart")
  expect season_line(tab) == "Season 1"
  tab.reload()
  expect season_line(tab) == "Season 7"
}

test "Slow slows the day, and is remembered" {
  tab = open_game()
  tab.click("Slow")
  tab.reload()
  tab.set_frame_rate(4)
  wait(1s)
  tab.click("Begin day 1")
  wait(6s)
  expect clock(tab) == "7:02"
}

test "a worse harvest leaves the best score as it was" {
  set_time_limit(120s)
  tab = open_game()
  tab.store(:local, progress_key, `{"season":1,"best":[[1,64],[2,80]]}`)
  rest_until_the_sorting(tab)
  tab.click("Gather all")
  expect tab.texts(css(".score")) == ["10 out of 100"]
  tab.click("Play this one again")
  expect season_line(tab) == "Season 1 · best 64"
}

test "the game still opens if what was saved can't be read" {
  tab = open_game()
  tab.store(:local, progress_key, `{"season":-4}`)
  tab.reload()
  expect season_line(tab) == "Season 1"
}

test "turning the sound off is remembered" {
  tab = open_game()
  expect tab.attribute("Sound", "aria-pressed") == "true"
  tab.click("Sound")
  tab.reload()
  expect tab.attribute("Sound", "aria-pressed") == "false"
}
