import test_tabs { BoundingBox, BrowserTab, css, wait }
import ../helpers {
  angle_to, badge, camera_of, chore, chores_left, clock, color_at, is_in_view, lies_within,
  middle_of, notice, open_game, reload, report, rest_through, rest_until_morning, rows, sack_counts,
  totals, underfoot, window_of,
}

with test_tabs

test "a night has two chores, a refused one costs nothing, and each can be undone" {
  set_time_limit(120s)
  tab = open_game()
  dealt: List<Text> = ["3 large 100% 0% 15 Damp", "9 medium 100% 0% 15 Damp"]
  expect rows(tab, [3, 9]) == dealt and [3, 9].map(it => badge(tab, it)) == ["raw", "frozen"]
  chore(tab, "Swap", [3, 9])
  wait(250ms)
  expect rows(tab, [3, 9]) == ["3 medium 100% 0% 15 Damp", "9 large 100% 0% 15 Damp"]
  expect [3, 9].map(it => badge(tab, it)) == ["frozen", "raw"]
  expect notice(tab) == "Done: the swap of 3 and 9." and chores_left(tab) == "1 chore left tonight"

  chore(tab, "Ditch", [6])
  expect notice(tab) == "Patches 6 and 7 are the lowest, so they can't have a ditch."
  chore(tab, "Cloth", [4])
  expect notice(tab) == "A cloth can be laid out only on the night before the shower."
  chore(tab, "Swap", [5, 5])
  expect notice(tab) == "A swap needs two different patches."
  expect chores_left(tab) == "1 chore left tonight"

  chore(tab, "Ditch", [8])
  expect notice(tab) == "Done: the ditch below 8." and chores_left(tab) == "No chores left tonight"
  chore(tab, "Swap", [1, 2])
  expect notice(tab) == "A night has time for only two chores."
  expect rows(tab, [1]) == ["1 small 100% 0% 15 Damp"]

  tab.click("Restart")
  tab.click("Cancel")
  tab.click("Undo")
  expect notice(tab) == "Undone: the ditch below 8."
    and rows(tab, [3]) == ["3 medium 100% 0% 15 Damp"]
  tab.click("Undo")
  expect rows(tab, [3, 9]) == dealt and chores_left(tab) == "2 chores left tonight"
  expect tab.is_disabled("Undo")
  tab.click("Restart")
  expect tab.count(css("dialog")) == 0 and notice(tab) == ""
}

test "potatoes take their water and damage along when they're swapped back" {
  set_time_limit(120s)
  tab = open_game()
  chore(tab, "Swap", [3, 8])
  tab.click("Begin day 1")
  wait(12s)
  expect underfoot(tab) == "Never frozen. Walk on."
  tab.press("space")
  rest_until_morning(tab)
  expect rows(tab, [3, 8]) == ["3 small 97% 0% 15 Damp", "8 large 100% 8% 15 Damp"]
  expect chores_left(tab) == "2 chores left tonight" and tab.is_disabled("Undo")
  chore(tab, "Swap", [8, 3])
  expect rows(tab, [3, 8]) == ["3 large 100% 8% 15 Damp", "8 small 97% 0% 15 Damp"]
}

test "a ditch keeps the patch below dry, and stays put through a swap" {
  set_time_limit(120s)
  (is_swapped, milliliters) = each((false, 55), (true, 53))
  tab = open_game()
  chore(tab, "Ditch", [8])
  if is_swapped { chore(tab, "Swap", [8, 12]) }
  tab.click("Begin day 1")
  wait(12s)
  for key in ["space", "space"] { tab.press(key) }
  rest_until_morning(tab)
  expect report(tab) == "You trod out {milliliters} ml, with no missteps."
  expect rows(tab, [7, 8]) == ["7 large 100% 0% 15 Damp", "8 small 72% 0% 15 Damp"]
  chore(tab, "Ditch", [8])
  expect notice(tab) == "That patch already has a ditch."
}

test "a cloth on 12 keeps the rain off 11, 12 and 1" {
  set_time_limit(120s)
  tab = open_game()
  for day in 1..=2 { rest_through(tab, day) }
  chore(tab, "Cloth", [12])
  expect notice(tab) == "Done: the cloth for 11, 12 and 1."
  chore(tab, "Cloth", [12])
  expect notice(tab) == "That cloth would cover nothing new."
  rest_through(tab, 3)
  expect rows(tab, [11, 12, 1, 2]) == [
    "11 large 97% 0% 15 Damp",
    "12 small 91% 0% 15 Damp",
    "1 small 92% 0% 15 Damp",
    "2 medium 102% 0% 15 Damp",
  ]
}

test "a press in the rain is a misstep, unless the patch is covered" {
  set_time_limit(120s)
  (has_cloth, harm, row) = each(
    (true, "no missteps", "4 large 98% 0% 15 Damp"),
    (false, "1 misstep", "4 large 106% 12% 15 Damp"),
  )
  tab = open_game()
  for day in 1..=2 { rest_through(tab, day) }
  if has_cloth { chore(tab, "Cloth", [4]) }
  tab.click("Begin day 3")
  wait(24s)
  expect clock(tab) == "12:40" and (underfoot(tab) == "Under a cloth. Walk on.") == has_cloth
  for number in 2..=6 {
    expect (badge(tab, number) == "covered") == (has_cloth and number is 3..=5)
  }

  tab.press("space")
  rest_until_morning(tab)
  expect report(tab) == "You trod out 0 ml, with {harm}." and rows(tab, [4]) == [row]
}

test "a half-picked chore is dropped by its own button, by Restart and by beginning the day" {
  set_time_limit(120s)
  tab = open_game()
  for button in ["Swap", "Restart", "Begin day 1"] {
    chore(tab, "Swap", [3])
    expect notice(tab) == "Pick the patch to swap with 3."
    tab.click(button)
    expect notice(tab) == ""
  }

  expect totals(tab) == ["100%", "0%"]
  rest_until_morning(tab)
  chore(tab, "Swap", [9])
  expect notice(tab) == "Pick the patch to swap with 9."
  expect chores_left(tab) == "2 chores left tonight" and report(tab).ends_with("no missteps.")
}

fn press_all(tab: BrowserTab, keys: Str) {
  for key in keys.words() { tab.press(key) }
}

// Whether the inner edge of a bed has a white line on it.
fn is_outlined(tab: BrowserTab, number: Int) -> Bool {
  wait(250ms)
  color_at(tab, camera_of(tab).around(angle_to(number), 500.0)).r > 200
}

test "the keys do every chore, and no Space that picks or undoes begins the day" {
  tab = open_game()
  press_all(tab, "tab space left space left")
  expect tab.is_focused("Patch 11")
  expect [10, 11, 12].map(number => is_outlined(tab, number)) == [false, true, true]
  press_all(tab, "space")
  expect notice(tab) == "Done: the swap of 12 and 11." and tab.is_focused("Swap")
  expect not is_outlined(tab, 11) and not is_outlined(tab, 12)
  press_all(tab, "tab enter tab escape")
  expect notice(tab) == "" and tab.is_focused("Ditch")
  press_all(tab, "enter down tab enter")
  expect notice(tab) == "Done: the ditch below 8."
  press_all(tab, "tab tab space space space space")
  expect chores_left(tab) == "2 chores left tonight" and tab.is_visible("Begin day 1")
}

test "a swap by finger on a phone, or by keys alone, carries through to the sacks" {
  set_time_limit(120s)
  tab = open_game()
  if each(true, false) {
    tab.resize(360, 640)
    tab.tap("Swap")
    for number in [3, 8] {
      (x, y) = middle_of(tab, number)
      tab.finger_down(css("canvas"), x, y)
      tab.finger_up()
    }

    tab.tap("Begin day 1")
  } else {
    tab.resize(1280, 800)
    press_all(
      tab,
      "tab enter right right enter right right right right right enter shift+tab enter",
    )
  }

  wait(12s)
  for _ in 0..7 { tab.press("space") }
  rest_until_morning(tab)
  for _ in 2..=5 {
    tab.press("space")
    rest_until_morning(tab)
  }

  press_all(tab, "tab tab enter")
  expect tab.texts(css(".score")) == ["9 out of 100"]
  expect sack_counts(tab) == ["0", "0", "165", "15"]
  expect rows(tab, [3, 8]) == ["3 small 93% 0% 15 Damp", "8 large 97% 56% 15 Broken"]
}

test "on a phone, Begin and the chores show as night falls, and the field and a refusal while I choose" {
  set_time_limit(120s)
  (width, height) = each((360, 640), (740, 360))
  tab = open_game()
  tab.resize(width, height)
  tab.tap("Begin day 1")
  tab.scroll_by(css("aside"), 0.0, 2000.0)
  tab.press("r")
  wait(5750ms)
  screen = window_of(width, height)
  expect tab.is_disabled("Begin day 2") and tab.is_disabled("Swap")
  expect ["Begin day 2", "Swap", "Undo", css(".report")].all(
    it => is_in_view(tab, it) and lies_within(tab, it, screen)
  )

  wait(2s)
  tab.tap("Ditch")
  expect not tab.overflows_horizontally(css("html, aside, .chores, .chores div"))
  tab.scroll_by(css("aside"), 0.0, 2000.0)
  (x, y) = middle_of(tab, 7)
  tab.finger_down(css("canvas"), x, y)
  tab.finger_up()
  expect notice(tab).starts_with("Patches 6 and 7")
  expect [css("canvas"), css(".notice")].all(it => lies_within(tab, it, screen))

  // It hides none of the field.
  above_the_field = BoundingBox {
    ..screen,
    height: (tab.bounding_box(css("canvas")).y + 110.0).floor(),
  }

  expect lies_within(tab, css(".notice"), above_the_field)
}

test "Undo takes back the later of two swaps that share a patch, and the other is saved" {
  set_time_limit(120s)
  tab = open_game()
  chore(tab, "Swap", [1, 2])
  chore(tab, "Swap", [2, 3])
  expect rows(tab, [1, 2, 3])
    == ["1 medium 100% 0% 15 Damp", "2 large 100% 0% 15 Damp", "3 small 100% 0% 15 Damp"]
  tab.click("Undo")
  expect notice(tab) == "Undone: the swap of 2 and 3."
  expect rows(tab, [1, 2, 3])
    == ["1 medium 100% 0% 15 Damp", "2 small 100% 0% 15 Damp", "3 large 100% 0% 15 Damp"]
  rest_through(tab, 1)
  reload(tab)
  expect rows(tab, [1, 2, 3])
    == ["1 medium 98% 0% 15 Damp", "2 small 97% 0% 15 Damp", "3 large 100% 0% 15 Damp"]
}

test "a cloth is in the list of badges until it's undone, and then keeps no rain off" {
  set_time_limit(120s)
  tab = open_game()
  for day in 1..=2 { rest_through(tab, day) }
  legend = tab.texts(css(".legend li"))
  expect legend.size == 5
  chore(tab, "Cloth", [4])
  expect tab.texts(css(".legend li")) == legend + ["Covered. A step does nothing."]
  tab.click("Undo")
  expect notice(tab) == "Undone: the cloth for 3, 4 and 5."
  expect tab.texts(css(".legend li")) == legend
  rest_through(tab, 3)
  expect rows(tab, [3, 4, 5])
    == ["3 large 106% 0% 15 Damp", "4 large 106% 0% 15 Damp", "5 small 100% 0% 15 Damp"]
  expect totals(tab)[0] == "103%"
}
