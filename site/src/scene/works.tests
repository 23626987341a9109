import test_tabs { BrowserTab, wait }
import ../helpers { camera_of, chore, color_at, open_game, rest_through, rest_until_morning }

with test_tabs

// The color at an hour of the ring, where patch 1 lies between 0 and 1.
fn color_of(tab: BrowserTab, hour: F64, radius: F64) -> (Int, Int, Int) {
  color = color_at(tab, camera_of(tab).around(hour * tau / 12.0, radius))
  (color.r, color.g, color.b)
}

fn has_ditch_at(tab: BrowserTab, hour: F64) -> Bool {
  color_of(tab, hour, 750.0) == (0x35, 0xb6, 0xee)
}

test "a ditch takes the place of its patch's arrow, until it's undone" {
  tab = open_game()
  chore(tab, "Ditch", [2])
  chore(tab, "Ditch", [11])
  for is_dug in [true, false] {
    wait(250ms)
    expect [1.0, 2.0, 10.0, 11.0].map(hour => has_ditch_at(tab, hour))
      == [false, true, is_dug, false]

    // This is the inner tip of the arrow from 11 to 10.
    expect (color_of(tab, 10.0 + 2.0 / 15.0, 385.0).2 > 200) == not is_dug
    tab.click("Undo")
  }
}

test "a step above a ditch isn't seen to wet the patch below" {
  tab = open_game()
  chore(tab, "Ditch", [8])
  tab.click("Begin day 1")
  wait(12s)
  dry = color_of(tab, 6.06, 990.0)
  for key in ["space", "p"] { tab.press(key) }
  wait(750ms)
  expect color_of(tab, 6.06, 990.0) == dry and has_ditch_at(tab, 7.0)
}

// Which patches have this color of the weave, at this distance from the middle.
fn woven(tab: BrowserTab, radius: F64, color: (Int, Int, Int)) -> List<Int> {
  var numbers = List<Int>()
  for number in 1..=12 {
    // A raindrop may be over one point.
    if [0.1, 0.2, 0.85].any(back => color_of(tab, F64(number) - back, radius) == color) {
      numbers.push(number)
    }
  }

  numbers
}

fn rolled_and_spread(tab: BrowserTab) -> (List<Int>, List<Int>) {
  (woven(tab, 1025.0, (0xff, 0x8c, 0x2b)), woven(tab, 640.0, (0xff, 0x8c, 0x2b)))
}

test "a cloth lies rolled beside its beds, is spread for the rain, and is gone by night" {
  set_time_limit(120s)
  tab = open_game()
  for day in 1..=2 { rest_through(tab, day) }
  chore(tab, "Cloth", [4])
  wait(250ms)
  expect rolled_and_spread(tab) == ([3, 4, 5], [])
  tab.click("Begin day 3")
  wait(26s)
  expect rolled_and_spread(tab) == ([], [3, 4, 5])
  wait(2s)
  expect rolled_and_spread(tab) == ([3, 4, 5], [])
  rest_until_morning(tab)
  expect rolled_and_spread(tab) == ([], [])
}
