import test_tabs { BrowserTab, wait }
import ../helpers { camera_of, color_at, open_game }

with test_tabs

// Looks for her shin and its outline, in front of her skirt. Side is 1 for east, and -1 for west.
fn has_leg_raised(tab: BrowserTab, side: F64) -> Bool {
  // She has walked for 11.5 seconds.
  var walker = Walker()
  walker.walk(11_500)
  (x, y) = place_of(camera_of(tab), walker)
  colors = [88.0, 98.0].map(reach => color_at(tab, (x + 1.1 * side * reach, y - 1.1 * 89.0)))
  colors.map(it => (it.r, it.g, it.b)) == [(0xb9, 0x76, 0x4a), (0x1d, 0x14, 0x16)]
}

test "her foot is raised from a forgiven press until its step lands, whichever way she faces" {
  set_time_limit(120s)
  tab = open_game()
  tab.click("Begin day 1")
  wait(11_250ms)
  tab.resize(2800, 2000)
  wait(250ms)
  expect not has_leg_raised(tab, 1.0)
  tab.press("space")
  wait(250ms)
  expect has_leg_raised(tab, 1.0)
  tab.press("t")
  wait(250ms)
  expect has_leg_raised(tab, -1.0) and not has_leg_raised(tab, 1.0)
  wait(250ms)
  expect not has_leg_raised(tab, -1.0)
}
