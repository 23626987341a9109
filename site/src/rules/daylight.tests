const west = Spot { x: -800, y: 0 }
const east = Spot { x: 800, y: 0 }

expect (clock(0), clock(245), clock(720)) == ("6:00", "10:05", "18:00")

test "the sun reaches the west first, and leaves it first" {
  expect (sun_at(west, 120, :clear), sun_at(east, 120, :clear)) == (10, 0)
  expect (sun_at(west, 360, :clear), sun_at(east, 360, :clear)) == (10, 10)
  expect (sun_at(west, 640, :clear), sun_at(east, 640, :clear)) == (0, 10)
}

test "the whole field is in shadow at sunrise and at sunset" (spot: Spot, sky: Sky) {
  expect sun_at(spot, 0, sky) == 0 and sun_at(spot, day_length, sky) == 0
}

test "haze and clouds weaken the sun, and rain hides it" {
  expect sun_at(west, 360, :haze) == 7
  expect sun_at(Spot { x: 800, y: -520 }, 360, :clouds) == 3
  expect sun_at(east, 360, :clouds) == 10
  expect [389, 390, 449, 450].map(minute => sun_at(west, minute, :shower)) == [10, 0, 0, 10]
}

test "the sun stops just at the edges that are drawn" {
  for y in -1000..=1000 by 50 {
    (east_edge, west_edge) = (morning_edge(200, y), evening_edge(650, y))
    expect [east_edge - 1, east_edge].map(x => sun_at(Spot { x, y }, 200, :clear)) == [10, 0]
    expect [west_edge, west_edge + 1].map(x => sun_at(Spot { x, y }, 650, :clear)) == [0, 10]
  }
}
