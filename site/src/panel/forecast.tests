import test_tabs { role, wait }
import ../helpers { open_game }

with test_tabs

test "the keyboard can bring up a later day's forecast" {
  tab = open_game()
  tab.press("shift+tab")
  wait(1s)
  expect tab.texts(role(:tooltip)) == ["Light frost, then dry wind"]
}
