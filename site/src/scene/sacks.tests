import test_tabs { BrowserTab, css, wait }
import ../helpers { camera_of, color_at, is_in_view, open_game, rest_until_the_sorting, screens }

with test_tabs

// The number of words under the sacks, where a word ends at this many pixels with no ink.
fn names_apart(tab: BrowserTab, zoom: F64, gap: Int) -> Int {
  camera = camera_of(tab)
  reach = (480.0 * zoom * camera.scale).to_int_clamped(0, 1000)
  var inked = List<Int>()
  for at in -reach..=reach {
    color = color_at(tab, (F64(at) / camera.scale, 148.0 * zoom))
    if min(color.r, min(color.g, color.b)) > 135 { inked.push(at) }
  }

  inked.count(at => not inked.any(other => at - gap <= other < at))
}

test "on a small phone, the sacks' names stand apart, and the verdict, score and way on show" {
  set_time_limit(120s)
  tab = open_game()
  tab.resize(360, 640)
  rest_until_the_sorting(tab)
  tab.click("Gather all")
  wait(5s)
  expect names_apart(tab, 1.75, 12) == 4
  expect is_in_view(tab, css("aside h2"), margin: 8.0)
  expect is_in_view(tab, css(".score")) and is_in_view(tab, "Next season")
}

test "the sacks' names stand apart on any screen, during the sorting and after it" {
  set_time_limit(480s)
  (is_gathered, zoom, gap) = each((false, 1.0, 6), (true, 1.75, 10))
  tab = open_game()
  rest_until_the_sorting(tab)
  if is_gathered { tab.click("Gather all") } else { tab.press("p") }
  wait(5s)
  for (width, height) in screens {
    tab.resize(width, height)
    wait(500ms)

    // Larger letters have larger holes in them, so the gap grows with the picture.
    scaled = (36.0 * zoom * camera_of(tab).scale).to_int_clamped()
    expect names_apart(tab, zoom, max(gap, scaled)) == 4
  }
}

// The points on a line through the sacks' names that have the letters' own color.
fn ink_of_names(tab: BrowserTab) -> List<Int> {
  var inked = List<Int>()
  for x in -440..440 by 8 {
    color = color_at(tab, (F64(x), 148.0))
    if (color.r, color.g, color.b) == (0xff, 0xf6, 0xe4) { inked.push(x) }
  }

  inked
}

test "she hides none of the sacks' names as she passes in front of them" {
  set_time_limit(120s)
  tab = open_game()
  rest_until_the_sorting(tab)
  clear = ink_of_names(tab)
  expect clear.size > 15

  // She's off to the left, and this takes her along the front and past all four.
  for _ in 0..10 {
    wait(250ms)
    inked = ink_of_names(tab)
    expect clear.all(x => inked.has(x))
  }
}
