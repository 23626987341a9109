// The first day that README.md leads a new player through.
import test_tabs { becomes_true, wait }
import ../helpers { clock, open_game, report, rest_until_morning, rows, underfoot }

with test_tabs

test "the first day goes as README.md says, for a quick player or a slower one" {
  set_time_limit(120s)
  tab = open_game()
  tab.click("Begin day 1")
  expect becomes_true(13s, () => underfoot(tab).starts_with("Soft!"))
  expect clock(tab) == "9:15" and underfoot(tab) == "Soft! 2 steps to go."
  delay = each(0s, 500ms)
  for _ in 0..2 {
    wait(delay)
    tab.press("space")
  }

  expect underfoot(tab) == "Wrung out. Let it dry."
  rest_until_morning(tab)
  expect report(tab) == "You trod out 55 ml, with no missteps."
  expect rows(tab, [8]) == ["8 small 72% 0% 15 Damp"]
}
