// `badge` counts patches from 0, and the other helpers here from 1, as the page does.
import test_tabs { BrowserTab, css, wait }
import ../helpers {
  badge, chore, chores_left, clock, notice, open_game, rest_through, rest_until_morning, rows,
  totals, underfoot,
}

with test_tabs

fn report(tab: BrowserTab) -> Text { tab.texts(css(".report")).join("|") }

test "a night has two chores, a refused one costs nothing, and each can be undone" {
  tab = open_game()
  dealt: List<Text> = ["3 large 100% 0% 15 Damp", "9 medium 100% 0% 15 Damp"]
  expect rows(tab, [3, 9]) == dealt and [2, 8].map(it => badge(tab, it)) == ["raw", "frozen"]
  chore(tab, "Swap", [3, 9])
  wait(250ms)
  expect rows(tab, [3, 9]) == ["3 medium 100% 0% 15 Damp", "9 large 100% 0% 15 Damp"]
  expect [2, 8].map(it => badge(tab, it)) == ["frozen", "raw"]
  expect notice(tab) == "Done: the swap of 3 and 9." and chores_left(tab) == "1 chore left tonight"

  chore(tab, "Ditch", [6])
  expect notice(tab) == "Patches 6 and 7 are the lowest, so they can't have a ditch."
  chore(tab, "Cloth", [4])
  expect notice(tab) == "A cloth can be laid out only on the night before the shower."
  chore(tab, "Swap", [5, 5])
  expect notice(tab) == "A swap needs two different patches."
  expect chores_left(tab) == "1 chore left tonight"

  chore(tab, "Ditch", [8])
  expect notice(tab) == "Done: the ditch below 8." and chores_left(tab) == "No chores left tonight"
  chore(tab, "Swap", [1, 2])
  expect notice(tab) == "A night has time for only two chores."
  expect rows(tab, [1]) == ["1 small 100% 0% 15 Damp"]

  tab.click("Restart")
  tab.click("Cancel")
  tab.click("Undo")
  expect notice(tab) == "Undone: the ditch below 8."
    and rows(tab, [3]) == ["3 medium 100% 0% 15 Damp"]
  tab.click("Undo")
  expect rows(tab, [3, 9]) == dealt and chores_left(tab) == "2 chores left tonight"
  expect tab.is_disabled("Undo")
  tab.click("Restart")
  expect tab.count(css("dialog")) == 0 and notice(tab) == ""
}

test "potatoes take their water and damage along when they're swapped back" {
  tab = open_game()
  chore(tab, "Swap", [3, 8])
  tab.click("Begin day 1")
  wait(12s)
  expect underfoot(tab) == "Never frozen. Walk on."
  tab.press("space")
  rest_until_morning(tab)
  expect rows(tab, [3, 8]) == ["3 small 97% 0% 15 Damp", "8 large 100% 8% 15 Damp"]
  expect chores_left(tab) == "2 chores left tonight" and tab.is_disabled("Undo")
  chore(tab, "Swap", [8, 3])
  expect rows(tab, [3, 8]) == ["3 large 100% 8% 15 Damp", "8 small 97% 0% 15 Damp"]
}

test "a ditch keeps the patch below dry, and stays put through a swap" {
  set_time_limit(120s)
  (is_swapped, milliliters) = each((false, 55), (true, 53))
  tab = open_game()
  chore(tab, "Ditch", [8])
  if is_swapped { chore(tab, "Swap", [8, 12]) }
  tab.click("Begin day 1")
  wait(12s)
  for key in ["space", "space"] { tab.press(key) }
  rest_until_morning(tab)
  expect report(tab) == "You trod out {milliliters} ml, with no missteps."
  expect rows(tab, [7, 8]) == ["7 large 100% 0% 15 Damp", "8 small 72% 0% 15 Damp"]
  chore(tab, "Ditch", [8])
  expect notice(tab) == "That patch already has a ditch."
}

test "a cloth on 12 keeps the rain off 11, 12 and 1" {
  set_time_limit(120s)
  tab = open_game()
  for day in 1..=2 { rest_through(tab, day) }
  chore(tab, "Cloth", [12])
  expect notice(tab) == "Done: the cloth for 11, 12 and 1."
  chore(tab, "Cloth", [12])
  expect notice(tab) == "That cloth would cover nothing new."
  rest_through(tab, 3)
  expect rows(tab, [11, 12, 1, 2]) == [
    "11 large 97% 0% 15 Damp",
    "12 small 91% 0% 15 Damp",
    "1 small 92% 0% 15 Damp",
    "2 medium 102% 0% 15 Damp",
  ]
}

test "a press in the rain is a misstep, unless the patch is covered" {
  set_time_limit(120s)
  (has_cloth, harm, row) = each(
    (true, "no missteps", "4 large 98% 0% 15 Damp"),
    (false, "1 misstep", "4 large 106% 12% 15 Damp"),
  )
  tab = open_game()
  for day in 1..=2 { rest_through(tab, day) }
  if has_cloth { chore(tab, "Cloth", [4]) }
  tab.click("Begin day 3")
  wait(24s)
  expect clock(tab) == "12:40" and (underfoot(tab) == "Under a cloth. Walk on.") == has_cloth
  for patch in 1..=5 {
    expect (badge(tab, patch) == "covered") == (has_cloth and patch is 2..=4)
  }

  tab.press("space")
  rest_until_morning(tab)
  expect report(tab) == "You trod out 0 ml, with {harm}." and rows(tab, [4]) == [row]
}

test "a half-picked chore is dropped by its own button, by Restart and by beginning the day" {
  tab = open_game()
  for button in ["Swap", "Restart", "Begin day 1"] {
    chore(tab, "Swap", [3])
    expect notice(tab) == "Pick the patch to swap with 3."
    tab.click(button)
    expect notice(tab) == ""
  }

  expect totals(tab) == ["100%", "0%"]
  rest_until_morning(tab)
  chore(tab, "Swap", [9])
  expect notice(tab) == "Pick the patch to swap with 9."
  expect chores_left(tab) == "2 chores left tonight" and report(tab).ends_with("no missteps.")
}
