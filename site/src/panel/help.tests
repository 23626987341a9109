import test_tabs { css }
import ../helpers { open_game, progress_key, rest_until_morning }

with test_tabs

test "Help gives all five days' weather in words, in view on any screen" {
  (width, height) = each((740, 360), (360, 640), (1200, 760))
  tab = open_game()
  tab.resize(width, height)
  tab.click("Help")
  expect tab.texts(css(".days li")) == [
    "Day 1: Light frost, then clear sky",
    "Day 2: Hard frost, then drifting clouds",
    "Day 3: Hard frost, then midday shower",
    "Day 4: Hard frost, then haze",
    "Day 5: Light frost, then dry wind",
  ]

  (days, help) = (tab.bounding_box(css(".days")), tab.bounding_box(css("dialog.help")))
  expect days.y >= help.y and days.y + days.height <= help.y + help.height
}

test "Help's forecast is that of the season being played, with the days that are over" {
  tab = open_game()
  tab.store(:local, progress_key, `{"season":7}`)
  tab.reload()
  tab.set_frame_rate(4)
  tab.click("Begin day 1")
  rest_until_morning(tab)
  tab.click("Help")
  expect tab.texts(css(".days li")) == [
    "Day 1: Light frost, then clear sky",
    "Day 2: Hard frost, then drifting clouds",
    "Day 3: Hard frost, then haze",
    "Day 4: Hard frost, then dry wind",
    "Day 5: Light frost, then midday shower",
  ]
}

test "Help explains each chore" {
  tab = open_game()
  tab.click("Help")
  expect tab.texts(css(".about-chores strong")) == ["Swap.", "Ditch.", "Cloth."]
  expect tab.has_text(css(".about-chores"), "two chores")
}

test "Help and the list of badges explain a nearly soft patch" {
  tab = open_game()
  expect tab.texts(css(".legend li:has(.nearly-soft)"))
    == ["Nearly soft. Press, and she waits for the thaw."]
  tab.click("Help")
  for words in ["90% full", "nearly soft", "foot raised", "20 minutes", "harms nothing"] {
    expect tab.has_text(css(".about-forgiving"), words)
  }
}
