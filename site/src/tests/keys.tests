// Where Space goes, and keys that are held down.
import test_tabs { css, role }
import ../helpers { chores_left, open_game, reach_a_soft_patch, totals, underfoot }

with test_tabs

test "a click on the field at night does nothing, and Space still begins the day" {
  tab = open_game()
  tab.click(css("canvas"))
  expect tab.is_visible("Begin day 1")
  tab.press("space")
  expect totals(tab) == ["100%", "0%"]
}

test "by day Space steps from any game button, but dismisses the notice of full storage" {
  tab = open_game()
  tab.set_storage_full(true)
  for button in ["Begin day 1", "Sound"] { tab.click(button) }
  tab.press_in(role(:button, "Pause"), "space")
  expect totals(tab)[1] == "1%" and not tab.is_visible("Paused")
  tab.press_in("Dismiss", "space")
  expect totals(tab)[1] == "1%" and not tab.is_visible("Dismiss")
}

test "holding Space down takes one step" {
  tab = reach_a_soft_patch()
  tab.key_down("space")
  for _ in 0..3 { tab.key_repeat("space") }
  tab.key_up("space")
  expect underfoot(tab) == "Soft! 1 step to go."
}

test "a key that's held down on a chore picks nothing" {
  key = each("enter", "space")
  tab = open_game()
  tab.focus("Ditch")
  tab.key_down(key)
  for _ in 0..3 { tab.key_repeat(key) }
  tab.key_up(key)
  expect chores_left(tab) == "2 chores left tonight"
}
