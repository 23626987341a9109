// How the page fits small windows, such as a browser has when it's zoomed.
import test_tabs { BrowserTab, css, role, wait }
import ./helpers { chore, is_in_view, open_game, report, rest_until_morning, rows }

with test_tabs

fn has_room_for_the_field(tab: BrowserTab, width: Int, height: Int) -> Bool {
  box = tab.bounding_box(css("canvas"))
  box.width * box.height >= 0.4 * F64(width * height)
    and 0.0 <= box.x <= F64(width) - box.width
    and 0.0 <= box.y <= F64(height) - box.height
}

fn scrolls_sideways(tab: BrowserTab) -> Bool {
  tab.overflows_horizontally(css("html, aside, .sacks, .sacks div, .patches, .patches div"))
}

test "the game can be played in a browser that's zoomed to 400%" {
  set_time_limit(120s)
  (width, height) = each((320, 256), (427, 256), (500, 490))
  tab = open_game()
  tab.resize(width, height)
  expect has_room_for_the_field(tab, width, height) and is_in_view(tab, "Begin day 1")
  expect not scrolls_sideways(tab)
  chore(tab, "Swap", [3, 9])
  expect rows(tab, [3]) == ["3 medium 100% 0% 15 Damp"]
  tab.click("Undo")
  tab.click("Begin day 1")
  expect has_room_for_the_field(tab, width, height) and is_in_view(tab, role(:button, "Step"))
  wait(12s)
  tab.tap(css("canvas"))
  rest_until_morning(tab)
  expect report(tab) == "You trod out 27 ml, with no missteps."
}
