import test_tabs { css }
import ../helpers { open_game, reach_a_soft_patch, report, rest_until_morning, rows }

with test_tabs

test "the first night lists every patch's size, water, damage and sack" {
  tab = open_game()
  sizes =
    "small medium large large small medium large small medium medium large small".words().list()
  expect tab.texts(css(".patches tbody tr"))
    == List.filled_by(12, i => "{i + 1} {sizes[i]} 100% 0% 15 Damp")
}

test "the next night shows what was trodden out, and where it ran" {
  tab = reach_a_soft_patch()
  expect tab.count(css(".patches")) == 0
  for key in ["space", "space"] { tab.press(key) }
  rest_until_morning(tab)
  expect report(tab) == "You trod out 55 ml, with no missteps."
  expect rows(tab, [7, 8]) == ["7 large 102% 0% 15 Damp", "8 small 72% 0% 15 Damp"]
}

test "the table fits the panel on a phone" {
  tab = open_game()
  for (width, height) in [(320, 568), (360, 640), (740, 360), (568, 320)] {
    tab.resize(width, height)
    expect not tab.overflows_horizontally(css("aside, .patches, .patches div"))
  }
}
