import test_tabs { wait }
import ../helpers {
  badge, badge_place, camera_of, color_at, number_on_badge, open_game, reach_a_soft_patch,
  rest_until_morning, totals,
}
import ../rules/season { Season }

test "the badges show the thaw crossing from the west, and the large potatoes left raw"
    with test_tabs {
  tab = open_game()
  expect [2, 3, 8, 11].map(it => badge(tab, it)) == ["frozen", "raw", "frozen", "raw"]
  tab.click("Begin day 1")
  wait(12s)
  expect [2, 3, 8, 11].map(it => badge(tab, it)) == ["frozen", "raw", "soft", "raw"]
  wait(12s)
  expect [2, 3, 8, 11].map(it => badge(tab, it)) == ["soft", "raw", "soft", "raw"]
}

test "a yellow badge counts down the safe steps, and one more than it says does damage"
    with test_tabs {
  set_time_limit(120s)
  tab = open_game()
  tab.click("Begin day 1")
  rest_until_morning(tab)
  tab.click("Begin day 2")

  // She's on patch 8 again, at 11:50 after a hard frost.
  wait(21s)
  for steps in [3, 2, 1] {
    expect number_on_badge(tab, 8) == steps
    tab.press("space")
    wait(250ms)
  }

  expect badge(tab, 8) == "wrung" and totals(tab)[1] == "0%"
  tab.press("space")
  expect totals(tab)[1] == "1%"
}

test "each badge has its own patch's number" with test_tabs {
  tab = reach_a_soft_patch()
  tab.press("space")
  wait(12s)
  expect [2, 8].map(it => number_on_badge(tab, it)) == [some(2), some(1)]
}

test "a frozen badge's ring fills clockwise as the patch thaws" with test_tabs {
  tab = reach_a_soft_patch()
  wait(6s)

  // At 11:00, these patches are 45%, 65% and 77% of the way.
  for (number, quarters) in [(2, 1), (5, 2), (6, 3)] {
    (x, y) = badge_place(camera_of(tab), number)
    marks = [(x + 43.0, y), (x, y + 43.0), (x - 43.0, y)]
    expect marks.map(mark => color_at(tab, mark).r > 200) == [1, 2, 3].map(mark => mark <= quarters)
  }
}

test "a badge turns pale for the last tenth of its ring, and keeps the ring" with test_tabs {
  tab = open_game()
  tab.click("Begin day 1")
  wait(11_250ms)
  expect badge(tab, 9) == "frozen"
  wait(750ms)
  expect badge(tab, 9) == "nearly soft"
  (x, y) = badge_place(camera_of(tab), 9)
  ring = color_at(tab, (x, y + 43.0))
  expect (ring.r, ring.g, ring.b) == (0xff, 0xd2, 0x3f)
  wait(250ms)
  expect badge(tab, 9) == "soft"
}

test "each badge is nearer to its own patch than to any other" {
  (width, height) = each((816.0, 760.0), (360.0, 400.0), (1600.0, 700.0))
  camera = Camera(width, height)
  for patch in 0..patch_count {
    (x, y) = place_of(camera, patch)
    nearest = Season(1).field.potatoes.min_by(potato => {
      (east, south) = camera.spot(potato.spot)
      (east - x).hypot(south - y)
    })

    expect nearest?.patch == patch
  }
}
