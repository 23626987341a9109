import test_tabs { BrowserTab, css, wait }
import ../helpers {
  angle_to, camera_of, clock, color_at, open_game, patch_of, reach_a_soft_patch, rest_until_morning,
}
import ../rules/daylight { sun_at }
import ../rules/potato { Spot }
import ../rules/season { Season }

with test_tabs

// The spots that these tests look at are on the bare ground inside the ring.
fn looks_shaded(tab: BrowserTab, spot: Spot) -> Bool {
  color_at(tab, camera_of(tab).spot(spot)).r < 145
}

test "the mountains' shadows are drawn where the rules have them, to within two minutes" {
  tab = open_game()
  tab.click("Begin day 1")
  wait(12s)
  morning = [Spot { x: 265, y: 250 }, Spot { x: 285, y: 250 }]
  expect clock(tab) == "9:20" and morning.map(spot => sun_at(spot, 200, :clear)) == [10, 0]
  expect morning.map(spot => looks_shaded(tab, spot)) == [false, true]

  wait(27s)
  evening = [Spot { x: 95, y: 250 }, Spot { x: 115, y: 250 }]
  expect clock(tab) == "16:50" and evening.map(spot => sun_at(spot, 650, :clear)) == [0, 10]
  expect evening.map(spot => looks_shaded(tab, spot)) == [true, false]
}

test "a cloud's shadow and a shower darken the ground only on their own days" {
  set_time_limit(120s)
  tab = open_game()

  // A cloud's shadow is drawn with a soft edge, and these stay clear of that.
  spots = [Spot { x: 300, y: -300 }, Spot { x: -100, y: -400 }]
  for day, (sky, suns) in [
    (Sky.clear, [10, 10, 10, 10]),
    (Sky.clouds, [3, 10, 10, 10]),
    (Sky.shower, [10, 10, 0, 0]),
  ] {
    tab.click("Begin day {day + 1}")
    wait(21s)
    early = spots.map(spot => looks_shaded(tab, spot))
    wait(3s)
    late = spots.map(spot => looks_shaded(tab, spot))
    expect clock(tab) == "12:40" and early + late == suns.map(sun => sun < 10)
    expect [350, 400].flat_map(minute => spots.map(spot => Int(sun_at(spot, minute, sky)))) == suns
    rest_until_morning(tab)
  }
}

test "the sky is dark until the day is begun" {
  tab = open_game()
  expect tab.color_at(css("canvas"), 200.0, 3.0).b < 90
  tab.click("Begin day 1")
  wait(10s)
  expect tab.color_at(css("canvas"), 200.0, 3.0).b > 190
}

test "the shadow and the ice are drawn on the east in the morning, and the evening shades the west" {
  tab = reach_a_soft_patch()
  camera = camera_of(tab)
  ground = [8, 5].map(it => camera.around(angle_to(it) - 0.232, 990.0))

  // These are the first of each patch's fifteen, and the points are on their skins.
  potatoes = [8, 5].map(it => camera.spot(Season(1).field.patch(patch_of(it))[0].spot))
  skins = potatoes.map(((x, y)) => (x - 17.0, y))
  expect ground.map(point => color_at(tab, point).r < 170) == [false, true]
  expect skins.map(point => color_at(tab, point).b > 190) == [false, true]

  wait(26s)
  expect ground.map(point => color_at(tab, point).r < 170) == [true, false]
  expect skins.map(point => color_at(tab, point).b > 190) == [false, false]
}
