import json
import test_tabs { BrowserTab, css, open_blank_tab, wait }
import ./helpers { open_game, reload, rest_through, rest_until_the_sorting, take_up_after }

with test_tabs

const storage_key = "frost-sun-footsteps"

// The furthest season and the best scores that the next visit would find.
fn stored_progress(tab: BrowserTab) -> (Int, List<Int?>) {
  found = json.decode<Progress>(tab.stored(:local, storage_key) else panic("something was saved"))
  (found.furthest(), List.filled_by(10, i => found.best_in(i + 1)))
}

test "nothing that's done in an older tab loses a season or a score from another" {
  set_time_limit(120s)
  (ending, is_heard) = each(("Play this one again", true), ("Next season", false))
  tab = open_game()
  tab.store(:local, storage_key, `{"season":7,"best":[[1,64],[6,80]]}`, is_heard: is_heard)
  reached = stored_progress(tab)

  for button in ["Sound", "Slow", "Slow", "Restart"] {
    tab.click(button)
    expect stored_progress(tab) == reached
  }

  rest_until_the_sorting(tab)
  for button in ["Gather all", ending] {
    tab.click(button)
    expect stored_progress(tab) == reached
  }
}

test "after the last season comes the first, and the furthest stays the last" {
  set_time_limit(120s)
  tab = open_blank_tab()
  tab.store(:local, storage_key, `{"season":9999}`)
  tab.visit("/")
  tab.set_frame_rate(4)
  wait(1s)
  rest_until_the_sorting(tab)
  tab.click("Gather all")
  expect tab.texts(css(".season")) == ["Season 9999 · best 10"]
  tab.click("Next season")
  expect tab.texts(css(".season")) == ["Season 1"]
  tab.reload()
  expect tab.texts(css(".season")) == ["Season 9999 · best 10"]
}

fn offered(tab: BrowserTab) -> List<Text> {
  tab.click("Choose season")
  tab.texts(css(".seasons tbody tr"))
}

fn finish_while_storage_is_full() -> BrowserTab {
  tab = open_game()
  take_up_after(tab, 4)
  tab.set_storage_full(true)
  rest_through(tab, 5)
  tab.click("Gather all")
  expect tab.texts(css(".score")) == ["10 out of 100"]
  expect tab.has_text(css("body"), "couldn't be saved")
  tab.click("Next season")
  tab.set_storage_full(false)
  tab
}

test "a score that met full storage is saved at the next sunset" {
  set_time_limit(120s)
  tab = finish_while_storage_is_full()
  rest_through(tab, 1)
  reload(tab)
  expect tab.is_visible("Day 1 is done") and tab.texts(css(".season")) == ["Season 2"]
  expect offered(tab) == ["Season 1 10", "Season 2 None yet"]
}

test "saving it late leaves another tab's better score and further season" {
  set_time_limit(120s)
  tab = finish_while_storage_is_full()
  tab.store(:local, storage_key, `{"season":7,"best":[[1,64]]}`)
  rest_through(tab, 1)
  reload(tab)
  seasons = offered(tab)
  expect seasons.size == 7 and seasons[0] == "Season 1 64"
}
