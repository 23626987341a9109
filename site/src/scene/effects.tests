import test_tabs { wait }
import ../helpers { angle_to, camera_of, color_at, reach_a_soft_patch }

with test_tabs

test "a step's water is seen to wet the patch below, and not the one above" {
  tab = reach_a_soft_patch()
  camera = camera_of(tab)

  // There's bare straw in the corner of each bed.
  below = camera.around(angle_to(7) - 0.232, 990.0)
  above = camera.around(angle_to(9) - 0.232, 990.0)
  tab.press("p")
  (dry_below, dry_above) = (color_at(tab, below), color_at(tab, above))
  tab.press("p")
  tab.press("space")
  tab.press("p")
  wait(750ms)
  expect color_at(tab, below).r < dry_below.r - 30
  expect color_at(tab, above) == dry_above
}
