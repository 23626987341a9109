import test_tabs { css, wait }
import ./helpers {
  another_tabs_sunset, chore, chores_left, heading, notice, open_game, progress_key,
  reach_a_soft_patch, reload, report, rest_through, rest_until_morning, rest_until_the_sorting,
  rows, season_key, season_line, start_over, totals,
}
import ./rules/helpers as seasons { rest_through_the_day, step_twice }

with test_tabs

test "a reload opens on the last sunset's night, until the season is restarted" {
  set_time_limit(120s)
  tab = reach_a_soft_patch()
  for key in ["space", "space"] { tab.press(key) }
  rest_until_morning(tab)
  for _ in 0..2 {
    reload(tab)
    expect heading(tab) == "Day 1 is done" and totals(tab) == ["98%", "0%"]
    expect report(tab) == "You trod out 55 ml, with no missteps."
    tab.click("Begin day 2")
    wait(2s)
    tab.press("space")
    expect totals(tab)[1] == "1%"
  }

  start_over(tab)
  reload(tab)
  expect tab.is_visible("Begin day 1")
}

test "after day 5 a reload opens on the start of the sorting, and after that on the next season" {
  set_time_limit(120s)
  tab = open_game()
  rest_until_the_sorting(tab)
  tab.press("space")
  expect tab.is_visible("165 to go.")
  reload(tab)
  expect heading(tab) == "Sort the harvest" and tab.is_visible("180 to go.")
  tab.click("Gather all")
  expect tab.texts(css(".score")) == ["10 out of 100"]
  reload(tab)
  expect tab.is_visible("Begin day 1") and season_line(tab) == "Season 2"
}

test "Restart in a tab that's still on its first night leaves another tab's season" {
  set_time_limit(120s)
  (first, second) = (open_game(), open_game())
  for day in 1..=2 { rest_through(first, day) }
  for _ in 0..2 { second.click("Restart") }
  reload(first)
  expect heading(first) == "Day 2 is done"
}

test "of two tabs that play alike, only the one with the later sunset drops it" {
  set_time_limit(120s)
  (first, second) = (open_game(), open_game())
  for tab in [first, second] { rest_through(tab, 1) }
  start_over(first)
  reload(first)
  expect heading(first) == "Day 1 is done"
  start_over(second)
  reload(first)
  expect first.is_visible("Begin day 1")
}

test "the latest sunset is kept even if it's an earlier day, and outlasts another tab's finish" {
  set_time_limit(120s)
  (first, second) = (open_game(), open_game())
  rest_until_the_sorting(first)
  first.press("p")
  rest_through(second, 1)
  first.press("p")
  for button in ["Gather all", "Next season"] { first.click(button) }
  reload(first)
  expect heading(first) == "Day 1 is done" and season_line(first) == "Season 1 · best 10"
}

test "a tab that hasn't heard of another's sunset doesn't drop it" {
  tab = open_game()
  rest_through(tab, 1)
  tab.store(:local, season_key, another_tabs_sunset(1, number: 2), is_heard: false)
  start_over(tab)
  reload(tab)
  expect heading(tab) == "Day 1 is done" and season_line(tab) == "Season 2"
}

test "a kept season that can't be read is dropped, and all else stays" {
  set_time_limit(120s)
  tab = open_game()
  rest_through(tab, 1)
  text = tab.stored(:local, season_key) else panic("the sunset was kept")
  progress = `{"season":7,"best":[[7,0]],"has_sound":false}`
  tab.store(:local, progress_key, progress)
  for broken in [
    text.first_bytes(text.size / 2),
    "[]",
    text.replace(`"number":1`, `"number":2`),
    text.replace(`"days_done":1`, `"days_done":6`),
    text.replace(`"loose":`, `"loose":9999`),
  ] {
    tab.store(:local, season_key, broken)
    reload(tab)
    expect tab.is_visible("Begin day 1") and season_line(tab) == "Season 8"
    expect tab.stored(:local, season_key) is none
    expect tab.stored(:local, progress_key) == progress
  }
}

test "if a sunset can't be stored the game goes on, and Restart still drops the one before" {
  set_time_limit(120s)
  tab = open_game()
  rest_through(tab, 1)
  tab.set_storage_full(true)
  rest_through(tab, 2)
  expect heading(tab) == "Day 2 is done" and tab.has_text(css("body"), "couldn't be saved")
  start_over(tab)
  reload(tab)
  expect tab.is_visible("Begin day 1")
}

test "a reload keeps the swaps and ditches of earlier nights, and gives tonight's time back" {
  set_time_limit(120s)
  tab = open_game()
  chore(tab, "Ditch", [8])
  chore(tab, "Swap", [3, 9])
  rest_through(tab, 1)
  chore(tab, "Swap", [1, 4])
  expect rows(tab, [1])[0].starts_with("1 large")
  reload(tab)
  expect heading(tab) == "Day 1 is done" and chores_left(tab) == "2 chores left tonight"
  expect tab.is_disabled("Undo")
  expect rows(tab, [9])[0].starts_with("9 large") and rows(tab, [1])[0].starts_with("1 small")
  chore(tab, "Ditch", [8])
  expect notice(tab) == "That patch already has a ditch."
}

// The page wrote this before it had chores, after two steps on patch 8.
const before_chores: Str = embed "sunset-before-chores.json"

test "a season that was kept before there were chores still opens" {
  tab = open_game()
  tab.store(:local, season_key, before_chores)
  reload(tab)
  expect heading(tab) == "Day 1 is done" and chores_left(tab) == "2 chores left tonight"
  expect rows(tab, [7, 8]) == ["7 large 102% 0% 15 Damp", "8 small 72% 0% 15 Damp"]
}

test "that season is the very one that the same play, with no chores, gives now" {
  var season = Season(1)
  step_twice(edit season)
  rest_through_the_day(edit season)
  expect Season.resume(json.decode<Kept>(before_chores).sunset) == season
}

test "a tab whose sunset met full storage doesn't drop one that another has kept since" {
  set_time_limit(120s)
  (first, second) = (open_game(), open_game())
  first.set_storage_full(true)
  rest_through(first, 1)
  first.set_storage_full(false)
  rest_through(second, 1)
  start_over(first)
  reload(second)
  expect heading(second) == "Day 1 is done"
}
