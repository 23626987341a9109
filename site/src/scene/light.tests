import test_tabs { BrowserTab, wait }
import ../helpers { camera_of, clock, color_at, open_game, rest_until_morning }
import ../rules/daylight { sun_at }
import ../rules/potato { Spot }

with test_tabs

// The spots that these tests look at are on the bare ground inside the ring.
fn looks_shaded(tab: BrowserTab, spot: Spot) -> Bool {
  color_at(tab, camera_of(tab).spot(spot)).r < 145
}

test "the mountains' shadows are drawn where the rules have them, to within two minutes" {
  tab = open_game()
  tab.click("Begin day 1")
  wait(12s)
  morning = [Spot { x: 265, y: 250 }, Spot { x: 285, y: 250 }]
  expect clock(tab) == "9:20" and morning.map(spot => sun_at(spot, 200, :clear)) == [10, 0]
  expect morning.map(spot => looks_shaded(tab, spot)) == [false, true]

  wait(27s)
  evening = [Spot { x: 95, y: 250 }, Spot { x: 115, y: 250 }]
  expect clock(tab) == "16:50" and evening.map(spot => sun_at(spot, 650, :clear)) == [0, 10]
  expect evening.map(spot => looks_shaded(tab, spot)) == [true, false]
}

test "a cloud's shadow and a shower darken the ground only on their own days" {
  set_time_limit(120s)
  tab = open_game()

  // A cloud's shadow is drawn with a soft edge, and these stay clear of that.
  spots = [Spot { x: 300, y: -300 }, Spot { x: -100, y: -400 }]
  for day, (sky, suns) in [
    (Sky.clear, [10, 10, 10, 10]),
    (Sky.clouds, [3, 10, 10, 10]),
    (Sky.shower, [10, 10, 0, 0]),
  ] {
    tab.click("Begin day {day + 1}")
    wait(21s)
    early = spots.map(spot => looks_shaded(tab, spot))
    wait(3s)
    late = spots.map(spot => looks_shaded(tab, spot))
    expect clock(tab) == "12:40" and early + late == suns.map(sun => sun < 10)
    expect [350, 400].flat_map(minute => spots.map(spot => Int(sun_at(spot, minute, sky)))) == suns
    rest_until_morning(tab)
  }
}
