// Every button that begins a day, goes on from a pause or starts a season.
import test_tabs { BrowserTab, css, role, wait }
import ../helpers {
  chores_left, is_in_view, open_game, progress_key, rest_through, take_up_after, totals,
}

with test_tabs

pub type Start =
  | begin
  | go_on_treading
  | go_on_sorting
  | next_season
  | play_again
  | restart
  | restart_by_day
  | restart_by_night
  | choose
  | choose_by_night

// Plays up to the press, and gives its button. Season 2 has been reached.
pub fn lead_up_to(tab: BrowserTab, start: Start) -> Text {
  tab.store(:local, progress_key, `{"season":2}`)
  match start {
    :go_on_sorting | :next_season | :play_again => take_up_after(tab, 5)
    else => take_up_after(tab, 1)
  }

  (buttons, last): (List<Text>, Text) = match start {
    :begin => ([], "Begin day 2")
    :go_on_treading => (["Begin day 2", role(:button, "Pause")], "Go on")
    :go_on_sorting => ([role(:button, "Pause")], "Go on")
    :next_season => (["Gather all"], "Next season")
    :play_again => (["Gather all"], "Play this one again")
    :restart => (["Restart", "Start again"], "Restart")
    :restart_by_day => (["Begin day 2", "Restart"], "Start again")
    :restart_by_night => (["Restart"], "Start again")
    :choose => (["Restart", "Start again", "Choose season"], role(:button, "Season 1"))
    :choose_by_night => (["Choose season", role(:button, "Season 2")], "Start season 2")
  }

  for button in buttons {
    tab.click(button)
    wait(750ms)
  }

  last
}

fn shows_begin(tab: BrowserTab) -> Bool {
  is_at_top = tab.bounding_box(css("aside > section")).y > tab.bounding_box(css("aside")).y
  is_at_top and is_in_view(tab, "Begin day 1") and tab.is_focused("Begin day 1")
}

test "however a season starts, Begin is in view with the focus, and the panel is at its top" {
  set_time_limit(240s)
  (is_by_key, width, height) = each((false, 390, 664), (true, 1200, 760))
  tab = open_game()
  tab.resize(width, height)
  seasons = Start.all.filter(start => start is not (:begin | :go_on_treading | :go_on_sorting))
  stuck = seasons.filter(start => {
    button = lead_up_to(tab, start)
    if is_by_key { tab.press_in(button, "enter") } else { tab.click(button) }
    not shows_begin(tab)
  })

  expect stuck == []
}

test "Begin is in view at the panel's top in any upright window" {
  set_time_limit(120s)
  tab = open_game()
  windows = [320, 400, 480, 640, 641, 768, 900].flat_map(
    width => [0, 60, 150, 300].map(more => (width, width + more))
  )
  hidden = windows.filter(((width, height)) => {
    tab.resize(width, height)
    not shows_begin(tab)
  })

  expect hidden == []
}

test "Restart asks before it throws work away" {
  tab = open_game()
  tab.click("Begin day 1")
  tab.press("space")
  tab.click("Restart")
  tab.click("Cancel")
  expect totals(tab) == ["100%", "1%"] and tab.is_visible("Paused")
  tab.click("Restart")
  tab.click("Start again")
  expect tab.is_focused("Begin day 1") and not tab.is_visible("Paused")
  tab.press("space")
  expect totals(tab) == ["100%", "0%"]
}

test "Restart by night brings Begin into view on a phone, with the focus" {
  set_time_limit(120s)
  (has_played, buttons): (Bool, List<Text>) = each(
    (true, ["Restart", "Start again"]),
    (true, ["Choose season", role(:button, "Season 1"), "Start again"]),
    (false, ["Restart"]),
  )
  tab = open_game()
  tab.resize(390, 664)
  if has_played { rest_through(tab, 1) }
  tab.scroll_by(css("aside"), 0.0, 2000.0)
  for button in buttons { tab.press_in(button, "enter") }
  wait(120ms)
  tab.press("enter")
  expect chores_left(tab) == "2 chores left tonight"
  expect is_in_view(tab, "Begin day 1") and tab.is_focused("Begin day 1")
  wait(1s)
  tab.press("space")
  expect tab.is_visible(role(:button, "Step"))
}
