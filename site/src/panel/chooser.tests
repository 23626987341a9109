import test_tabs { BrowserTab, css, role, wait }
import ../helpers {
  offered, open_game, progress_key, reload, rest_through, rest_until_the_sorting, season_line,
  totals,
}

with test_tabs

const two_scores = `{"season":7,"best":[[1,64],[6,80]]}`

fn open_with(progress: Str) -> BrowserTab {
  tab = open_game()
  tab.store(:local, progress_key, progress)
  reload(tab)
  tab
}

fn choose(tab: BrowserTab, number: Int) {
  tab.click("Choose season")
  tab.click(role(:button, "Season {number}"))
}

test "finishing a season lets the next be chosen, and no later one" {
  set_time_limit(120s)
  tab = open_game()
  tab.click("Choose season")
  expect offered(tab) == ["Season 1 None yet"]
  tab.click("Close")
  rest_until_the_sorting(tab)
  tab.click("Gather all")
  if each(false, true) { reload(tab) }
  tab.click("Choose season")
  expect offered(tab) == ["Season 1 10", "Season 2 None yet"]

  // There's no work to lose, so nothing is asked.
  tab.click(role(:button, "Season 1"))
  expect season_line(tab) == "Season 1 · best 10" and tab.is_focused("Begin day 1")
}

test "an earlier season is kept while it's played, and costs no score or later season" {
  set_time_limit(120s)
  tab = open_with(two_scores)
  expect season_line(tab) == "Season 7"
  choose(tab, 1)
  rest_through(tab, 1)
  reload(tab)
  expect season_line(tab) == "Season 1 · best 64" and tab.is_visible("Day 1 is done")

  tab.click("Choose season")
  expect offered(tab)[5] == "Season 6 80" and offered(tab).size == 7
  tab.click(role(:button, "Season 6"))
  expect tab.is_visible("Start season 6?")
  tab.click("Cancel")
  expect season_line(tab) == "Season 1 · best 64" and tab.is_visible("Day 1 is done")
  reload(tab)

  for day in 2..=5 { rest_through(tab, day) }
  tab.click("Gather all")
  expect season_line(tab) == "Season 1 · best 64"
  reload(tab)
  expect season_line(tab) == "Season 7"
}

test "agreeing starts the chosen season afresh, and drops the one that was kept" {
  set_time_limit(120s)
  (number, answer, line) =
    each((6, "Start season 6", "Season 6 · best 80"), (7, "Start again", "Season 7"))
  tab = open_with(two_scores)
  rest_through(tab, 1)
  tab.click("Begin day 2")
  tab.press("space")
  choose(tab, number)
  tab.click(answer)
  expect season_line(tab) == line and tab.is_focused("Begin day 1")
  tab.press("space")
  expect totals(tab) == ["100%", "0%"] and not tab.is_visible("Paused")
  reload(tab)
  expect season_line(tab) == "Season 7" and tab.is_visible("Begin day 1")
}

test "the keyboard alone chooses a season" {
  tab = open_with(two_scores)

  // The chores' four buttons and the table of patches come between Begin and Choose season.
  for _ in 0..6 { tab.press("tab") }
  expect tab.is_focused("Choose season")
  tab.press("enter")
  for _ in 0..10 {
    if not tab.is_focused(role(:button, "Season 2")) { tab.press("tab") }
  }

  tab.press(each("enter", "space"))
  expect season_line(tab) == "Season 2" and tab.is_focused("Begin day 1")
}

test "on a phone, a finger finds any of 9,999 seasons" {
  set_time_limit(120s)
  (width, height) = each((360, 640), (740, 360))
  scores = List.filled_by(9999, i => "[{i + 1},{(i + 1) % 100}]").join(",")
  tab = open_with(`{"season":9999,"best":[` + scores + "]}")
  tab.resize(width, height)
  tab.tap("Choose season")
  expect not tab.overflows_horizontally(css(".chooser, .seasons"))
  tab.type("Find a season by its number", "4321")
  wait(1s)
  expect offered(tab) == ["Season 4321 21"]
  tab.tap(role(:button, "Season 4321"))
  expect season_line(tab) == "Season 4321 · best 21"
  begin = tab.bounding_box("Begin day 1")
  expect tab.bounding_box(css("aside")).y <= begin.y <= F64(height) - begin.height
}

test "a list of more than ten seasons has a search box" {
  (furthest, has_search) = each((10, false), (11, true))
  tab = open_with("\{\"season\":{furthest}}")
  tab.click("Choose season")
  expect offered(tab).size == furthest
  expect tab.count(css(".chooser input")) == Int(has_search)
}
