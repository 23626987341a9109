// When a mouse or a finger acts, on the field and on the Step button.
import test_tabs { BrowserTab, css, role, wait }
import ../helpers {
  open_game, reach_a_soft_patch, report, rest_until_morning, rest_until_the_sorting, totals,
  underfoot,
}

with test_tabs

test "Step acts as the mouse goes down, and quick presses on it each count once" {
  tab = reach_a_soft_patch()
  tab.hover(role(:button, "Step"))
  tab.pointer_down()
  expect underfoot(tab) == "Soft! 1 step to go."
  tab.pointer_up()
  expect underfoot(tab) == "Soft! 1 step to go."

  // The second of these crushes one patch in twelve by 6.
  tab.double_click(role(:button, "Step"))
  expect underfoot(tab) == "Wrung out. Let it dry." and totals(tab)[1] == "1%"
}

// Two seconds into the day, on a small phone, she's on a frozen patch.
fn reach_a_frozen_patch() -> BrowserTab {
  tab = open_game()
  tab.resize(360, 640)
  tab.tap("Begin day 1")
  wait(2s)
  tab
}

test "a swipe that starts on Step scrolls the panel, and takes no step" {
  tab = reach_a_frozen_patch()
  box = tab.bounding_box(role(:button, "Step"))
  tab.finger_down(css("main"), 180.0, box.y + 20.0)
  tab.finger_move(css("main"), 180.0, box.y - 60.0)
  tab.finger_up()
  expect tab.bounding_box(role(:button, "Step")).y < box.y - 40.0
  expect totals(tab)[1] == "0%"
}

test "a finger on Step acts as it lifts, however long it was held" {
  tab = reach_a_frozen_patch()
  tab.finger_down(role(:button, "Step"), 100.0, 20.0)
  wait(each(0s, 1500ms))
  expect totals(tab)[1] == "0%"
  tab.finger_up()
  expect totals(tab)[1] == "1%"
}

test "a finger on the field acts as it goes down" {
  tab = reach_a_frozen_patch()
  tab.finger_down(css("canvas"), 100.0, 100.0)
  expect totals(tab)[1] == "1%"
  tab.finger_up()
  expect totals(tab)[1] == "1%"
}

test "two thumbs that overlap on Step each take one step" {
  tab = reach_a_frozen_patch()
  for finger in [1, 2] {
    tab.finger_down(role(:button, "Step"), 100.0 * F64(finger), 20.0, finger: finger)
  }

  for finger in [1, 2] {
    tab.finger_up(finger: finger)
    expect totals(tab)[1] == "{finger}%"
  }
}

// Swipes up from each height of the panel in turn, and back down from where the finger ended.
fn swipe_all_over(tab: BrowserTab) {
  panel = tab.bounding_box(css("aside"))
  x = panel.x + panel.width / 2.0
  for row in 0..8 {
    y = panel.y + 45.0 + (panel.height - 50.0) * F64(row) / 7.0
    for (from, to) in [(y, y - 40.0), (y - 40.0, y)] {
      tab.finger_down(css("main"), x, from)
      tab.finger_move(css("main"), x, to)
      tab.finger_up()
      wait(250ms)
    }
  }
}

test "no swipe on the panel treads or gathers, wherever and whenever it starts" {
  set_time_limit(120s)
  (width, height) = each((360, 640), (740, 360))
  tab = open_game()
  tab.resize(width, height)
  if each(true, false) {
    tab.tap("Begin day 1")
    swipe_all_over(tab)
    rest_until_morning(tab)
    expect report(tab) == "You trod out 0 ml, with no missteps."
  } else {
    rest_until_the_sorting(tab)
    swipe_all_over(tab)
    expect tab.is_visible("180 to go.")
    tab.tap(role(:button, "Gather"))
    expect tab.is_visible("165 to go.")
  }
}

test "a right click is no step, on the field or on Step, and the next click is one" {
  tab = reach_a_soft_patch()
  for target in [css("canvas"), role(:button, "Step")] {
    tab.right_click(target)
    expect underfoot(tab) == "Soft! 2 steps to go."
  }

  tab.click(role(:button, "Step"))
  expect underfoot(tab) == "Soft! 1 step to go."
}
