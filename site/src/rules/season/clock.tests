import ../daylight { sun_at }
import ../helpers { run_for }
import ../weather { Sky }

// Leaves the crop alone until this minute of the day that has this sky.
fn left_until(number: Number, sky: Sky, minute: Minute) -> Season {
  var season = Season(number)
  while season.forecast[season.day].sky != sky or season.minute < minute {
    season.begin_day()
    _ = season.advance(60)
  }

  season
}

test "each potato thaws in the very minute that its own day's sun is enough" {
  var season = Season(each(1, 3))
  var suns: List<Int?> = List.filled(180, none)
  for weather in copy season.forecast {
    for i, potato in season.field.potatoes {
      if weather.frost == :hard or potato.grams <= 60 { suns[i] = 0 }
    }

    season.begin_day()
    for minute in 0..720 {
      for i, potato in season.field.potatoes {
        expect potato.state() == match suns[i] {
          none => :raw
          some(sun) => if sun < 20 * potato.grams { :frozen } else { :thawed }
        }

        suns[i] = suns[i].map(sun => sun + sun_at(potato.spot, minute, weather.sky))
      }

      _ = season.advance(60)
    }
  }
}

test "the rain and the wind come on the days that they're forecast for" {
  sky = each(Sky.clear, Sky.shower, Sky.wind)
  var season = left_until(1, sky, 420)
  was = copy season.field.potatoes[0]
  _ = season.advance(60)

  // With 17 or 18 grams of water in it, full sun takes one part in 8,760 a minute, rounded down.
  expect was.grams == 23 and was.water is 16_900..=18_000
  expect season.field.potatoes[0].water - was.water == match sky {
    :shower => 23
    :wind => -3
    else => -2
  }
}

test "nothing happens at night until the day is begun" {
  var season = Season(1)
  run_for(edit season, 5s)
  season.turn()
  season.toggle_rest()
  expect season.press() == :nothing and not season.gather(0)
  expect season == Season(1)
}

test "a day lasts 43.2 seconds, and the next frost follows it" {
  var season = Season(1)
  season.begin_day()
  run_for(edit season, 43s)
  _ = season.advance(199)
  expect (season.stage, season.day, season.minute) == (:day, 0, 719)
  expect season.field.potatoes.count(it => it.state() == :thawed) == 120
  _ = season.advance(1)
  expect (season.stage, season.day, season.minute) == (:night, 1, 0)
  expect season.field.potatoes.all(it => it.state() == :frozen)
}

test "the frame rate makes no difference" {
  var slow = Season(7), fast = Season(7)
  slow.begin_day()
  fast.begin_day()
  run_for(edit slow, 20s)
  for _ in 0..2500 { _ = fast.advance(8) }
  expect slow == fast
}

test "resting holds the walker and hurries the sun, until she steps" {
  var season = Season(1)
  season.begin_day()
  season.toggle_rest()
  run_for(edit season, 3s)
  expect (season.minute, season.walker) == (400, Walker())
  expect season.press() is :trod(11, _, _) and not season.is_resting
}
