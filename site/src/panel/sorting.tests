import test_tabs { BrowserTab, css, wait }
import ../helpers {
  color_at, open_game, progress_key, rest_until_morning, rest_until_the_sorting, rows, sack_counts,
  season_line, totals, underfoot,
}
import ../scene/sacks

with test_tabs

// Each day she rests until the afternoon, and then wrings out the first three patches, of small,
// large and medium potatoes. On the last day she goes on to trample the next three.
fn work_half_of_the_field(tab: BrowserTab) {
  for day in 1..=5 {
    tab.click("Begin day {day}")
    tab.press("r")
    wait(3500ms)
    tab.press("r")
    for _ in 0..3 {
      steps = wring_out(tab)
      wait(if steps > 0 { 1250ms } else { 750ms })
    }

    if day == 5 {
      for _ in 0..3 { trample(tab) }
    }

    rest_until_morning(tab)
  }
}

fn wring_out(tab: BrowserTab) -> Int {
  var steps = 0
  while underfoot(tab).starts_with("Soft") {
    tab.press("space")
    steps += 1
  }

  steps
}

fn trample(tab: BrowserTab) {
  _ = wring_out(tab)
  for _ in 0..9 { tab.press("space") }
  wait(1250ms)
}

// Whether a sack on the canvas is tall enough to hold this many, going by its white stripe.
fn is_as_tall_as(tab: BrowserTab, grade: Grade, count: Int) -> Bool {
  (x, y) = sacks.base_of(grade)
  color = color_at(tab, (1.75 * (x + 24.0), 1.75 * (y - sacks.height_of(count) + 40.0)))
  (color.r, color.g, color.b) == (0xf3, 0xe6, 0xcc)
}

test "each potato is sorted by how it was treated, and the score is their average worth" {
  set_time_limit(120s)
  tab = open_game()
  tab.store(:local, progress_key, `{"season":1,"best":[[1,25],[2,80]]}`)
  work_half_of_the_field(tab)
  tab.click("Gather all")
  expect sack_counts(tab) == ["30", "15", "90", "45"]

  // That's (30 × 100 + 15 × 60 + 90 × 10) / 180.
  expect tab.texts(css(".score")) == ["26 out of 100"]
  expect tab.is_visible("A thin year for soup")
  expect season_line(tab) == "Season 1 · best 26"
  expect rows(tab, [1, 7, 10, 11]) == [
    "1 small 91% 0% 15 Damp",
    "7 large 72% 54% 15 Broken",
    "10 medium 9% 0% 15 Fine",
    "11 large 19% 0% 15 Good",
  ]
  expect tab.texts(css(".sacks small")) == [
    "water ≤ 15%, damage ≤ 12%",
    "water ≤ 40%, damage ≤ 50%",
    "water over 40%",
    "damage over 50%",
  ]

  wait(5s)
  for (grade, count, more) in [(Grade.fine, 30, 90), (Grade.good, 15, 45), (Grade.damp, 90, 180)] {
    expect is_as_tall_as(tab, grade, count) and not is_as_tall_as(tab, grade, more)
  }
}

test "a patch is gathered only once, and one more press doesn't skip the result" {
  set_time_limit(120s)
  tab = open_game()
  rest_until_the_sorting(tab)
  expect sack_counts(tab) == ["0", "0", "0", "0"] and tab.is_visible("180 to go.")
  tab.press("space")
  tab.press("space")
  expect sack_counts(tab) == ["0", "0", "15", "0"] and tab.is_visible("165 to go.")

  for _ in 0..60 {
    wait(500ms)
    tab.press("space")
  }

  expect sack_counts(tab) == ["0", "0", "180", "0"]
  expect tab.texts(css(".score")) == ["10 out of 100"]

  expect season_line(tab) == "Season 1 · best 10"
  tab.click("Next season")
  expect tab.is_focused("Begin day 1") and season_line(tab) == "Season 2"
  tab.press("space")
  expect totals(tab) == ["100%", "0%"]
  tab.reload()
  expect season_line(tab) == "Season 2"
}

test "the sorting has no rest, a pause holds her, and once it's over Restart asks nothing" {
  set_time_limit(120s)
  tab = open_game()
  rest_until_the_sorting(tab)
  tab.press("r")
  tab.click(css("canvas"))
  tab.press("p")
  expect tab.is_visible("165 to go.") and tab.is_disabled("Gather all")
  wait(3s)
  tab.click("Go on")
  tab.click(css("canvas"))
  expect tab.is_visible("165 to go.")
  wait(1250ms)
  tab.click(css("canvas"))
  expect tab.is_visible("150 to go.")
  for button in ["Gather all", "Restart"] { tab.click(button) }
  expect tab.count(css("dialog")) == 0 and tab.is_visible("Begin day 1")
  expect season_line(tab) == "Season 1 · best 10"
}
