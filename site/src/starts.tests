// Every button that begins a day, goes on from a pause or starts a season.
import test_tabs { BrowserTab, css, role, wait }
import ./helpers {
  Means, chores_left, is_in_view, open_game, press_twice, progress_key, take_up_after, totals,
}

with test_tabs

type Start =
  | begin
  | go_on_treading
  | go_on_sorting
  | next_season
  | play_again
  | restart
  | restart_by_day
  | restart_by_night
  | choose
  | choose_by_night

// Plays up to the press, and gives its button. Season 2 has been reached.
fn lead_up_to(tab: BrowserTab, start: Start) -> Text {
  tab.store(:local, progress_key, `{"season":2}`)
  match start {
    :go_on_sorting | :next_season | :play_again => take_up_after(tab, 5)
    else => take_up_after(tab, 1)
  }

  (buttons, last): (List<Text>, Text) = match start {
    :begin => ([], "Begin day 2")
    :go_on_treading => (["Begin day 2", role(:button, "Pause")], "Go on")
    :go_on_sorting => ([role(:button, "Pause")], "Go on")
    :next_season => (["Gather all"], "Next season")
    :play_again => (["Gather all"], "Play this one again")
    :restart => (["Restart", "Start again"], "Restart")
    :restart_by_day => (["Begin day 2", "Restart"], "Start again")
    :restart_by_night => (["Restart"], "Start again")
    :choose => (["Restart", "Start again", "Choose season"], role(:button, "Season 1"))
    :choose_by_night => (["Choose season", role(:button, "Season 2")], "Start season 2")
  }

  for button in buttons {
    tab.click(button)
    wait(750ms)
  }

  last
}

// Whether the game is just where one press would have left it.
fn has_only_started(tab: BrowserTab, start: Start) -> Bool {
  if tab.is_visible("Paused") or tab.count(css("dialog")) > 0 { return false }
  match start {
    :begin | :go_on_treading => totals(tab)[1] == "0%" and tab.is_visible(role(:button, "Step"))
    :go_on_sorting => tab.is_visible("180 to go.")
    else => tab.is_visible("Begin day 1") and chores_left(tab) == "2 chores left tonight"
  }
}

test "no double press on a start treads, gathers or skips a night, by key, mouse or finger" {
  set_time_limit(240s)
  (means, width, height) = each(
    (Means.enter, 740, 360),
    (Means.space, 390, 664),
    (Means.mouse, 1200, 760),
    (Means.finger, 390, 664),
    // Here Begin comes up where Restart was.
    (Means.finger, 400, 401),
  )
  tab = open_game()
  tab.resize(width, height)
  overshot = Start.all.filter(start => {
    press_twice(tab, means, lead_up_to(tab, start))
    not has_only_started(tab, start)
  })

  expect overshot == []
}

fn shows_begin(tab: BrowserTab) -> Bool {
  is_at_top = tab.bounding_box(css("aside > section")).y > tab.bounding_box(css("aside")).y
  is_at_top and is_in_view(tab, "Begin day 1") and tab.is_focused("Begin day 1")
}

test "however a season starts, Begin is in view with the focus, and the panel is at its top" {
  set_time_limit(240s)
  (is_by_key, width, height) = each((false, 390, 664), (true, 1200, 760))
  tab = open_game()
  tab.resize(width, height)
  seasons = Start.all.filter(start => start is not (:begin | :go_on_treading | :go_on_sorting))
  stuck = seasons.filter(start => {
    button = lead_up_to(tab, start)
    if is_by_key { tab.press_in(button, "enter") } else { tab.click(button) }
    not shows_begin(tab)
  })

  expect stuck == []
}

test "Begin is in view at the panel's top in any upright window" {
  set_time_limit(120s)
  tab = open_game()
  windows = [320, 400, 480, 640, 641, 768, 900].flat_map(
    width => [0, 60, 150, 300].map(more => (width, width + more))
  )
  hidden = windows.filter(((width, height)) => {
    tab.resize(width, height)
    not shows_begin(tab)
  })

  expect hidden == []
}
