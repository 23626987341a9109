// Steps and missteps, as the page plays them.
import test_tabs { css, wait }
import ../helpers {
  badge, open_game, reach_a_soft_patch, report, rest_through, rest_until_morning, rows, sack_counts,
  totals, underfoot,
}

with test_tabs

test "a soft patch is wrung out in as many steps as it says, and the evening reports them" {
  tab = reach_a_soft_patch()
  expect underfoot(tab) == "Soft! 2 steps to go."
  tab.press("space")
  expect underfoot(tab) == "Soft! 1 step to go."
  tab.click(css("canvas"))
  expect underfoot(tab) == "Wrung out. Let it dry."
  wait(250ms)
  expect badge(tab, 8) == "wrung" and totals(tab)[1] == "0%"
  rest_until_morning(tab)
  expect report(tab) == "You trod out 55 ml, with no missteps."
}

test "steps on a frozen patch bring out nothing, and do damage" {
  tab = open_game()
  tab.click("Begin day 1")
  expect underfoot(tab) == "Still frozen. Wait for the sun."

  // Each step does 12 to one patch in twelve, however it's made.
  tab.click(css("button.big"))
  expect totals(tab) == ["100%", "1%"]
  tab.press("enter")
  expect totals(tab) == ["100%", "2%"]
  tab.press("space")
  expect totals(tab) == ["100%", "3%"]
  rest_until_morning(tab)
  expect report(tab) == "You trod out 0 ml, with 3 missteps."
}

test "Turn takes her back, and Space still steps after it's clicked" {
  tab = reach_a_soft_patch()
  wait(750ms)
  expect underfoot(tab) == "Never frozen. Walk on."
  tab.click(css("button", text: "TurnT"))
  wait(750ms)
  tab.press("space")
  expect underfoot(tab) == "Soft! 1 step to go."
}

test "treading uphill wets the patch that was just wrung out" {
  tab = reach_a_soft_patch()
  for key in ["space", "space", "t"] { tab.press(key) }
  wait(1250ms)
  for key in ["space", "space", "t"] { tab.press(key) }
  expect underfoot(tab) == "Wrung out. Let it dry."
  wait(1s)
  expect underfoot(tab) == "Soft! 1 step to go."

  // The two patches gave 153 ml, of which 38 soaked back in, and the crop held 7,643.
  expect totals(tab) == ["99%", "0%"]
}

test "five presses on a patch that's still thawing break three of its potatoes" {
  set_time_limit(120s)
  tab = open_game()
  tab.click("Begin day 1")
  wait(11_250ms)
  for _ in 0..5 { tab.press("space") }
  rest_until_morning(tab)
  expect report(tab) == "You trod out 78 ml, with 5 missteps."
  expect rows(tab, [9]) == ["9 medium 79% 27% 12 Damp 3 Broken"]
  for day in 2..=5 { rest_through(tab, day) }
  tab.click("Gather all")
  expect sack_counts(tab) == ["0", "0", "177", "3"] and tab.texts(css(".score")) == ["9 out of 100"]
}
