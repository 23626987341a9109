// All that pauses the day.
import test_tabs { wait }
import ../helpers { clock, reach_a_soft_patch, underfoot }

with test_tabs

test "a pause stops the sun and the feet" {
  tab = reach_a_soft_patch()
  tab.press("p")
  tab.press("r")
  wait(5s)
  expect clock(tab) == "9:20" and underfoot(tab) == "Soft! 2 steps to go."
  tab.press("space")
  expect underfoot(tab) == "Soft! 2 steps to go."
  wait(3s)
  expect clock(tab) == "10:10"
}

test "leaving the page pauses the day" {
  tab = reach_a_soft_patch()
  expect not tab.is_visible("Paused")
  tab.hide()
  tab.show()
  expect tab.is_visible("Paused")
}

test "the help pauses the day, and keys pressed in it don't reach the field" {
  tab = reach_a_soft_patch()
  tab.click("Help")
  expect tab.is_visible("Turn around")
  tab.press("p")
  wait(3s)
  tab.click("Close")
  expect clock(tab) == "9:20"
  tab.click("Go on")
  wait(3s)
  expect clock(tab) == "10:10"
}

test "opening the choice pauses the day, and keys pressed in it don't reach the field" {
  tab = reach_a_soft_patch()
  tab.click("Choose season")
  for key in ["p", "space"] { tab.press(key) }
  wait(3s)
  tab.press("escape")
  expect clock(tab) == "9:20"
    and tab.is_visible("Paused")
    and tab.is_visible("Soft! 2 steps to go.")
}
