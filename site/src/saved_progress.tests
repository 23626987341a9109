import random
import test_tabs { BrowserTab, css, open_blank_tab, wait }
import ./helpers {
  clock, offered, open_game, progress_key, reload, rest_through, rest_until_the_sorting,
  season_line, take_up_after,
}

with test_tabs

fn stored(tab: BrowserTab) -> Progress {
  json.decode<Progress>(tab.stored(:local, progress_key) else `{}`)
}

data Summary { earned: (Int, List<Int?>), settings: (Bool, Bool) }

// The furthest season with the first ten best scores, and then Sound and Slow.
fn summary(progress: Progress) -> Summary {
  Summary {
    earned: (progress.furthest(), List.filled_by(10, i => progress.best_in(i + 1))),
    settings: (progress.has_sound, progress.is_slow),
  }
}

test "Restart in an older tab doesn't take back the seasons that were played in another" {
  tab = open_game()
  tab.store(:local, progress_key, `{"season":7}`)
  tab.click("Restart")
  expect season_line(tab) == "Season 1"
  tab.reload()
  expect season_line(tab) == "Season 7"
}

test "a worse harvest leaves the best score as it was" {
  set_time_limit(120s)
  tab = open_game()
  tab.store(:local, progress_key, `{"season":1,"best":[[1,64],[2,80]]}`)
  rest_until_the_sorting(tab)
  tab.click("Gather all")
  expect tab.texts(css(".score")) == ["10 out of 100"]
  tab.click("Play this one again")
  expect season_line(tab) == "Season 1 · best 64"
}

test "the game still opens if what was saved can't be read" {
  tab = open_game()
  tab.store(:local, progress_key, `{"season":-4}`)
  tab.reload()
  expect season_line(tab) == "Season 1"
}

test "Slow slows the day, and is remembered" {
  tab = open_game()
  tab.click("Slow")
  tab.reload()
  tab.set_frame_rate(4)
  wait(1s)
  tab.click("Begin day 1")
  wait(6s)
  expect clock(tab) == "7:02"
}

test "turning the sound off is remembered" {
  tab = open_game()
  expect tab.attribute("Sound", "aria-pressed") == "true"
  tab.click("Sound")
  tab.reload()
  expect tab.attribute("Sound", "aria-pressed") == "false"
}

test "nothing that's done in an older tab loses a season or a score from another" {
  set_time_limit(120s)
  (ending, is_heard) = each(("Play this one again", true), ("Next season", false))
  tab = open_game()
  tab.store(:local, progress_key, `{"season":7,"best":[[1,64],[6,80]]}`, is_heard: is_heard)
  reached = summary(stored(tab)).earned

  for button in ["Sound", "Slow", "Slow", "Restart"] {
    tab.click(button)
    expect summary(stored(tab)).earned == reached
  }

  rest_until_the_sorting(tab)
  for button in ["Gather all", ending] {
    tab.click(button)
    expect summary(stored(tab)).earned == reached
  }
}

test "after the last season comes the first, and the furthest stays the last" {
  set_time_limit(120s)
  tab = open_blank_tab()
  tab.store(:local, progress_key, `{"season":9999}`)
  tab.visit("/")
  tab.set_frame_rate(4)
  wait(1s)
  rest_until_the_sorting(tab)
  tab.click("Gather all")
  expect season_line(tab) == "Season 9999 · best 10"
  tab.click("Next season")
  expect season_line(tab) == "Season 1"
  tab.reload()
  expect season_line(tab) == "Season 9999 · best 10"
}

fn finish_while_storage_is_full() -> BrowserTab {
  tab = open_game()
  take_up_after(tab, 4)
  tab.set_storage_full(true)
  rest_through(tab, 5)
  tab.click("Gather all")
  expect tab.texts(css(".score")) == ["10 out of 100"]
  expect tab.has_text(css("body"), "couldn't be saved")
  tab.click("Next season")
  tab.set_storage_full(false)
  tab
}

test "a score that met full storage is saved at the next sunset" {
  set_time_limit(120s)
  tab = finish_while_storage_is_full()
  rest_through(tab, 1)
  reload(tab)
  expect tab.is_visible("Day 1 is done") and season_line(tab) == "Season 2"
  tab.click("Choose season")
  expect offered(tab) == ["Season 1 10", "Season 2 None yet"]
}

test "saving it late leaves another tab's better score and further season" {
  set_time_limit(120s)
  tab = finish_while_storage_is_full()
  tab.store(:local, progress_key, `{"season":7,"best":[[1,64]]}`)
  rest_through(tab, 1)
  reload(tab)
  tab.click("Choose season")
  seasons = offered(tab)
  expect seasons.size == 7 and seasons[0] == "Season 1 64"
}

type Happening = fill | make_room | play_on | click_sound | other_tab_saves

test "a sunset or a score with room leaves stored all that any tab has earned or chosen" {
  set_time_limit(240s)
  var rng = random.new(each(0..4))
  tab = open_game()
  take_up_after(tab, 5)

  // This is what storage would hold if it were never full.
  var earned = Progress()
  var is_full = false, number: Number = 1, days_done = 5
  var story = List<Happening>()
  for _ in 0..3 {
    story.push(:fill)
    for _ in 0..2 { story.push([Happening.play_on, :click_sound][rng.below(2)]) }
    story.push(:make_room)
    for _ in 0..rng.below(3) {
      story.push([Happening.other_tab_saves, :click_sound][rng.below(2)])
    }

    story.push(:play_on)
  }

  for happening in story {
    match happening {
      :fill | :make_room => {
        is_full = happening == :fill
        tab.set_storage_full(is_full)
      }
      :click_sound => {
        tab.click("Sound")
        earned.apply([:sound(not earned.has_sound)])
      }
      :other_tab_saves => {
        (finished, score) = (Number(1 + rng.below(4)), rng.below(20))
        var theirs = stored(tab)
        changes = [Change.score(finished, score), :slow(not theirs.is_slow)]
        theirs.apply(changes)
        earned.apply(changes)
        tab.store(:local, progress_key, json.encode(theirs), is_heard: rng.below(2) == 0)
      }
      :play_on => {
        if days_done < 5 {
          days_done += 1
          rest_through(tab, days_done)
        } else {
          for button in ["Gather all", "Next season"] { tab.click(button) }
          earned.finish(number, 10)
          (number, days_done) = (number + 1, 0)
        }

        if not is_full { expect summary(stored(tab)) == summary(earned) }
      }
    }
  }
}

test "a score is tried again at each sunset, even if the room is made by clearing the storage" {
  set_time_limit(120s)
  tab = open_game()
  tab.store(:local, progress_key, `{"season":7,"best":[[6,80]]}`)
  take_up_after(tab, 5)
  tab.set_storage_full(true)
  for button in ["Gather all", "Next season"] { tab.click(button) }
  rest_through(tab, 1)
  tab.set_storage_full(false)
  tab.store(:local, progress_key, none)
  rest_through(tab, 2)
  found = stored(tab)
  expect (found.furthest(), found.best_in(1), found.best_in(6)) == (7, some(10), some(80))
  expect not tab.has_text(css("body"), "couldn't be saved")
}
