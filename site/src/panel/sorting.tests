import test_tabs { BrowserTab, css, wait }
import ../helpers {
  camera_of, color_at, is_in_view, open_game, progress_key, report, rest_through,
  rest_until_morning, rest_until_the_sorting, rows, season_line, totals, underfoot,
}
import ../scene/sacks

with test_tabs

fn counts(tab: BrowserTab) -> List<Text> { tab.texts(css(".sacks .count")) }

// Each day she rests until the afternoon, and then wrings out the first three patches, of small,
// large and medium potatoes. On the last day she goes on to trample the next three.
fn work_half_of_the_field(tab: BrowserTab) {
  for day in 1..=5 {
    tab.click("Begin day {day}")
    tab.press("r")
    wait(3500ms)
    tab.press("r")
    for _ in 0..3 {
      steps = wring_out(tab)
      wait(if steps > 0 { 1250ms } else { 750ms })
    }

    if day == 5 {
      for _ in 0..3 { trample(tab) }
    }

    rest_until_morning(tab)
  }
}

fn wring_out(tab: BrowserTab) -> Int {
  var steps = 0
  while underfoot(tab).starts_with("Soft") {
    tab.press("space")
    steps += 1
  }

  steps
}

fn trample(tab: BrowserTab) {
  _ = wring_out(tab)
  for _ in 0..9 { tab.press("space") }
  wait(1250ms)
}

// Whether a sack on the canvas is tall enough to hold this many, going by its white stripe.
fn is_as_tall_as(tab: BrowserTab, grade: Grade, count: Int) -> Bool {
  (x, y) = sacks.base_of(grade)
  color = color_at(tab, (1.75 * (x + 24.0), 1.75 * (y - sacks.height_of(count) + 40.0)))
  (color.r, color.g, color.b) == (0xf3, 0xe6, 0xcc)
}

test "each potato is sorted by how it was treated, and the score is their average worth" {
  set_time_limit(120s)
  tab = open_game()
  tab.store(:local, progress_key, `{"season":1,"best":[[1,25],[2,80]]}`)
  work_half_of_the_field(tab)
  tab.click("Gather all")
  expect counts(tab) == ["30", "15", "90", "45"]

  // That's (30 × 100 + 15 × 60 + 90 × 10) / 180.
  expect tab.texts(css(".score")) == ["26 out of 100"]
  expect tab.is_visible("A thin year for soup")
  expect season_line(tab) == "Season 1 · best 26"
  expect rows(tab, [1, 7, 10, 11]) == [
    "1 small 91% 0% 15 Damp",
    "7 large 72% 54% 15 Broken",
    "10 medium 9% 0% 15 Fine",
    "11 large 19% 0% 15 Good",
  ]
  expect tab.texts(css(".sacks small")) == [
    "water ≤ 15%, damage ≤ 12%",
    "water ≤ 40%, damage ≤ 50%",
    "water over 40%",
    "damage over 50%",
  ]

  wait(5s)
  for (grade, count, more) in [(Grade.fine, 30, 90), (Grade.good, 15, 45), (Grade.damp, 90, 180)] {
    expect is_as_tall_as(tab, grade, count) and not is_as_tall_as(tab, grade, more)
  }
}

test "a patch is gathered only once, and one more press doesn't skip the result" {
  set_time_limit(120s)
  tab = open_game()
  rest_until_the_sorting(tab)
  expect counts(tab) == ["0", "0", "0", "0"] and tab.is_visible("180 to go.")
  tab.press("space")
  tab.press("space")
  expect counts(tab) == ["0", "0", "15", "0"] and tab.is_visible("165 to go.")

  for _ in 0..60 {
    wait(500ms)
    tab.press("space")
  }

  expect counts(tab) == ["0", "0", "180", "0"]
  expect tab.texts(css(".score")) == ["10 out of 100"]

  expect season_line(tab) == "Season 1 · best 10"
  tab.click("Next season")
  expect tab.is_focused("Begin day 1") and season_line(tab) == "Season 2"
  tab.press("space")
  expect totals(tab) == ["100%", "0%"]
  tab.reload()
  expect season_line(tab) == "Season 2"
}

// The number of words under the sacks, where a word ends at this many pixels with no ink.
fn names_apart(tab: BrowserTab, zoom: F64, gap: Int) -> Int {
  camera = camera_of(tab)
  reach = (480.0 * zoom * camera.scale).to_int_clamped(0, 1000)
  var inked = List<Int>()
  for at in -reach..=reach {
    color = color_at(tab, (F64(at) / camera.scale, 148.0 * zoom))
    if min(color.r, min(color.g, color.b)) > 135 { inked.push(at) }
  }

  inked.count(at => not inked.any(other => at - gap <= other < at))
}

test "on a small phone, the sacks' names stand apart, and the verdict, score and way on show" {
  set_time_limit(120s)
  tab = open_game()
  tab.resize(360, 640)
  rest_until_the_sorting(tab)
  tab.click("Gather all")
  wait(5s)
  expect names_apart(tab, 1.75, 12) == 4
  expect is_in_view(tab, css("aside h2"), margin: 8.0)
  expect is_in_view(tab, css(".score")) and is_in_view(tab, "Next season")
}

const screens = [(320, 568), (360, 640), (740, 360), (568, 320), (1200, 760)]

test "the sacks' names stand apart on any screen, during the sorting and after it" {
  set_time_limit(480s)
  (is_gathered, zoom, gap) = each((false, 1.0, 6), (true, 1.75, 10))
  tab = open_game()
  rest_until_the_sorting(tab)
  if is_gathered { tab.click("Gather all") } else { tab.press("p") }
  wait(5s)
  for (width, height) in screens {
    tab.resize(width, height)
    wait(500ms)

    // Larger letters have larger holes in them, so the gap grows with the picture.
    scaled = (36.0 * zoom * camera_of(tab).scale).to_int_clamped()
    expect names_apart(tab, zoom, max(gap, scaled)) == 4
  }
}

test "the whole result shows on any screen, however far the panel had been scrolled" {
  set_time_limit(120s)
  (width, height) = screens[each(0..screens.size)]
  tab = open_game()
  tab.resize(width, height)
  rest_until_the_sorting(tab)
  tab.focus("Gather all")
  tab.scroll_by(css("aside"), 0.0, 2000.0)
  tab.press("enter")
  wait(1s)
  expect is_in_view(tab, css("aside h2"), margin: 8.0)
  expect is_in_view(tab, css(".score")) and is_in_view(tab, "Next season")
  expect not tab.overflows_horizontally(css("aside, .sacks, .sacks div, .patches, .patches div"))
}

// The points on a line through the sacks' names that have the letters' own color.
fn ink_of_names(tab: BrowserTab) -> List<Int> {
  var inked = List<Int>()
  for x in -440..440 by 8 {
    color = color_at(tab, (F64(x), 148.0))
    if (color.r, color.g, color.b) == (0xff, 0xf6, 0xe4) { inked.push(x) }
  }

  inked
}

test "she hides none of the sacks' names as she passes in front of them" {
  set_time_limit(120s)
  tab = open_game()
  rest_until_the_sorting(tab)
  clear = ink_of_names(tab)
  expect clear.size > 15

  // She's off to the left, and this takes her along the front and past all four.
  for _ in 0..10 {
    wait(250ms)
    inked = ink_of_names(tab)
    expect clear.all(x => inked.has(x))
  }
}

test "five presses on a patch that's still thawing break three of its potatoes" {
  set_time_limit(120s)
  tab = open_game()
  tab.click("Begin day 1")
  wait(11_250ms)
  for _ in 0..5 { tab.press("space") }
  rest_until_morning(tab)
  expect report(tab) == "You trod out 78 ml, with 5 missteps."
  expect rows(tab, [9]) == ["9 medium 79% 27% 12 Damp 3 Broken"]
  for day in 2..=5 { rest_through(tab, day) }
  tab.click("Gather all")
  expect counts(tab) == ["0", "0", "177", "3"] and tab.texts(css(".score")) == ["9 out of 100"]
}

test "the sorting has no rest, a pause holds her, and once it's over Restart asks nothing" {
  set_time_limit(120s)
  tab = open_game()
  rest_until_the_sorting(tab)
  tab.press("r")
  tab.click(css("canvas"))
  tab.press("p")
  expect tab.is_visible("165 to go.") and tab.is_disabled("Gather all")
  wait(3s)
  tab.click("Go on")
  tab.click(css("canvas"))
  expect tab.is_visible("165 to go.")
  wait(1250ms)
  tab.click(css("canvas"))
  expect tab.is_visible("150 to go.")
  for button in ["Gather all", "Restart"] { tab.click(button) }
  expect tab.count(css("dialog")) == 0 and tab.is_visible("Begin day 1")
  expect season_line(tab) == "Season 1 · best 10"
}
