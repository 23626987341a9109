import test_tabs { css, open_tab, wait }

test "the sky is dark until the day is begun" with test_tabs {
  tab = open_tab("/")
  tab.set_frame_rate(4)
  wait(1s)
  expect tab.color_at(css("canvas"), 200.0, 3.0).b < 90
  tab.click("Begin day 1")
  wait(10s)
  expect tab.color_at(css("canvas"), 200.0, 3.0).b > 190
}
