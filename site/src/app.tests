import test_tabs { css, role, wait }
import ./helpers {
  angle_to, badge, camera_of, clock, color_at, open_game, patch_of, reach_a_soft_patch, report,
  rest_until_morning, totals, underfoot,
}
import ./rules/season { Season }

with test_tabs

test "the sky is dark until the day is begun" {
  tab = open_game()
  expect tab.color_at(css("canvas"), 200.0, 3.0).b < 90
  tab.click("Begin day 1")
  wait(10s)
  expect tab.color_at(css("canvas"), 200.0, 3.0).b > 190
}

test "the forecast lists each night and day, and marks today" {
  tab = open_game()
  expect tab.texts(css(".forecast .sr-only")) == [
    "Light frost, then clear sky",
    "Hard frost, then drifting clouds",
    "Hard frost, then midday shower",
    "Hard frost, then haze",
    "Light frost, then dry wind",
  ]
  expect tab.count(css(".forecast .frost svg")) == 8
  tab.hover(css(".forecast li:nth-child(4)"))
  wait(1s)
  expect tab.texts(role(:tooltip)) == ["Hard frost, then haze"]
  tab.click("Begin day 1")
  rest_until_morning(tab)
  expect tab.texts(css(".forecast [aria-current] > span:first-child")) == ["Day 2"]
}

test "the badges show the thaw crossing from the west, and the large potatoes left raw" {
  tab = open_game()
  expect [2, 3, 8, 11].map(it => badge(tab, it)) == ["frozen", "raw", "frozen", "raw"]
  tab.click("Begin day 1")
  wait(12s)
  expect [2, 3, 8, 11].map(it => badge(tab, it)) == ["frozen", "raw", "soft", "raw"]
  wait(12s)
  expect [2, 3, 8, 11].map(it => badge(tab, it)) == ["soft", "raw", "soft", "raw"]
}

test "a soft patch is wrung out in as many steps as it says, and the evening reports them" {
  tab = reach_a_soft_patch()
  expect underfoot(tab) == "Soft! 2 steps to go."
  tab.press("space")
  expect underfoot(tab) == "Soft! 1 step to go."
  tab.click(css("canvas"))
  expect underfoot(tab) == "Wrung out. Let it dry."
  wait(250ms)
  expect badge(tab, 8) == "wrung" and totals(tab)[1] == "0%"
  rest_until_morning(tab)
  expect report(tab) == "You trod out 55 ml, with no missteps."
}

test "steps on a frozen patch bring out nothing, and do damage" {
  tab = open_game()
  tab.click("Begin day 1")
  expect underfoot(tab) == "Still frozen. Wait for the sun."

  // Each step does 12 to one patch in twelve, however it's made.
  tab.click(css("button.big"))
  expect totals(tab) == ["100%", "1%"]
  tab.press("enter")
  expect totals(tab) == ["100%", "2%"]
  tab.press("space")
  expect totals(tab) == ["100%", "3%"]
  rest_until_morning(tab)
  expect report(tab) == "You trod out 0 ml, with 3 missteps."
}

test "Turn takes her back, and Space still steps after it's clicked" {
  tab = reach_a_soft_patch()
  wait(750ms)
  expect underfoot(tab) == "Never frozen. Walk on."
  tab.click(css("button", text: "TurnT"))
  wait(750ms)
  tab.press("space")
  expect underfoot(tab) == "Soft! 1 step to go."
}

test "a pause stops the sun and the feet" {
  tab = reach_a_soft_patch()
  tab.press("p")
  tab.press("r")
  wait(5s)
  expect clock(tab) == "9:20" and underfoot(tab) == "Soft! 2 steps to go."
  tab.press("space")
  expect underfoot(tab) == "Soft! 2 steps to go."
  wait(3s)
  expect clock(tab) == "10:10"
}

test "leaving the page pauses the day" {
  tab = reach_a_soft_patch()
  expect not tab.is_visible("Paused")
  tab.hide()
  tab.show()
  expect tab.is_visible("Paused")
}

test "a step's water is seen to wet the patch below, and not the one above" {
  tab = reach_a_soft_patch()
  camera = camera_of(tab)

  // There's bare straw in the corner of each bed.
  below = camera.around(angle_to(7) - 0.232, 990.0)
  above = camera.around(angle_to(9) - 0.232, 990.0)
  tab.press("p")
  (dry_below, dry_above) = (color_at(tab, below), color_at(tab, above))
  tab.press("p")
  tab.press("space")
  tab.press("p")
  wait(750ms)
  expect color_at(tab, below).r < dry_below.r - 30
  expect color_at(tab, above) == dry_above
}

test "on a phone, the field and its buttons are in view together, and a tap is one step" {
  (width, height) = each((360, 640), (740, 360))
  tab = open_game()
  tab.resize(width, height)
  for label in ["Begin day 1", "Step"] {
    for target in [css("canvas"), css("button.big")] {
      box = tab.bounding_box(target)
      expect box.y >= 0.0 and box.y + box.height <= F64(height)
    }

    expect not tab.overflows_horizontally(css("html"))
      and not tab.overflows_horizontally(css("aside"))
    tab.tap(role(:button, label))
  }

  expect totals(tab) == ["100%", "1%"]
  tab.tap(css("canvas"))
  expect totals(tab) == ["100%", "2%"]
}

test "clicking at random breaks nothing" {
  set_time_limit(120s)
  open_game().run_random_steps(60)
}

test "treading uphill wets the patch that was just wrung out" {
  tab = reach_a_soft_patch()
  for key in ["space", "space", "t"] { tab.press(key) }
  wait(1250ms)
  for key in ["space", "space", "t"] { tab.press(key) }
  expect underfoot(tab) == "Wrung out. Let it dry."
  wait(1s)
  expect underfoot(tab) == "Soft! 1 step to go."

  // The two patches gave 153 ml, of which 38 soaked back in, and the crop held 7,643.
  expect totals(tab) == ["99%", "0%"]
}

test "the shadow and the ice are drawn on the east in the morning, and the evening shades the west" {
  tab = reach_a_soft_patch()
  camera = camera_of(tab)
  ground = [8, 5].map(it => camera.around(angle_to(it) - 0.232, 990.0))

  // These are the first of each patch's fifteen, and the points are on their skins.
  potatoes = [8, 5].map(it => camera.spot(Season(1).field.patch(patch_of(it))[0].spot))
  skins = potatoes.map(((x, y)) => (x - 17.0, y))
  expect ground.map(point => color_at(tab, point).r < 170) == [false, true]
  expect skins.map(point => color_at(tab, point).b > 190) == [false, true]

  wait(26s)
  expect ground.map(point => color_at(tab, point).r < 170) == [true, false]
  expect skins.map(point => color_at(tab, point).b > 190) == [false, false]
}
