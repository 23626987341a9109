import json
import test_tabs { BrowserTab, css, open_blank_tab, wait }
import ./helpers { open_game, rest_until_the_sorting }

with test_tabs

const storage_key = "frost-sun-footsteps"

// The furthest season and the best scores that the next visit would find.
fn stored_progress(tab: BrowserTab) -> (Int, List<Int?>) {
  found = json.decode<Progress>(tab.stored(:local, storage_key) else panic("something was saved"))
  (found.furthest(), List.filled_by(10, i => found.best_in(i + 1)))
}

test "nothing that's done in an older tab loses a season or a score from another" {
  set_time_limit(120s)
  (ending, is_heard) = each(("Play this one again", true), ("Next season", false))
  tab = open_game()
  tab.store(:local, storage_key, `{"season":7,"best":[[1,64],[6,80]]}`, is_heard: is_heard)
  reached = stored_progress(tab)

  for button in ["Sound", "Slow", "Slow", "Restart"] {
    tab.click(button)
    expect stored_progress(tab) == reached
  }

  rest_until_the_sorting(tab)
  for button in ["Gather all", ending] {
    tab.click(button)
    expect stored_progress(tab) == reached
  }
}

test "after the last season comes the first, and the furthest stays the last" {
  set_time_limit(120s)
  tab = open_blank_tab()
  tab.store(:local, storage_key, `{"season":9999}`)
  tab.visit("/")
  tab.set_frame_rate(4)
  wait(1s)
  rest_until_the_sorting(tab)
  tab.click("Gather all")
  expect tab.texts(css(".season")) == ["Season 9999 · best 10"]
  tab.click("Next season")
  expect tab.texts(css(".season")) == ["Season 1"]
  tab.reload()
  expect tab.texts(css(".season")) == ["Season 9999 · best 10"]
}
