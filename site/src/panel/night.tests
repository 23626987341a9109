import test_tabs { css }
import ../helpers { open_game, report, rest_until_morning }

with test_tabs

test "each night reports the day just gone, and gives the weather that's next" {
  tab = open_game()
  expect tab.texts(css(".outlook strong")) == ["Light frost.", "Clear sky."]
  tab.click("Begin day 1")
  tab.press("space")
  rest_until_morning(tab)
  expect report(tab) == "You trod out 0 ml, with 1 misstep."
  expect tab.texts(css(".outlook strong")) == ["Hard frost.", "Drifting clouds."]
  tab.click("Begin day 2")
  rest_until_morning(tab)
  expect report(tab) == "You trod out 0 ml, with no missteps."
  expect tab.texts(css(".outlook strong")) == ["Hard frost.", "Midday shower."]
}
