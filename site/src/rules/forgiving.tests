// Presses that come a moment early. The code counts patches from 0, so the page's patch 9 is 8
// here.
import ./daylight { clock }
import ./season { Season }

fn run_for(edit season: Season, ms: Int) {
  for _ in 0..ms / 10 { season.advance(10) }
}

fn rest_until_night(edit season: Season) {
  season.toggle_rest()
  while season.stage == :day { season.advance(1000) }
}

// Season 1, on the night before this day, with nothing trodden.
fn night_before(day: Int) -> Season {
  var season = Season(1)
  for _ in 1..day {
    season.begin_day()
    rest_until_night(edit season)
  }

  season
}

// On the day of the shower, patch 5 has a cloth, and large potatoes that are slow to thaw.
fn under_a_cloth() -> Season {
  var season = night_before(3)
  season.do_chore(:swap(5, 10))
  season.do_chore(:cloth(5))
  season.begin_day()
  season
}

test "a patch is nearly soft from when its ring is 90% full, unless it's covered" {
  var season = under_a_cloth()
  run_for(edit season, 22_500)
  expect season.walker.patch() == 5 and season.underfoot() == :frozen(88)
  run_for(edit season, 120)
  expect clock(season.minute) == "12:17" and season.underfoot() == :frozen(89)
  run_for(edit season, 130)
  expect clock(season.minute) == "12:19" and season.underfoot() == :nearly_soft(90)
  run_for(edit season, 650)
  expect season.condition(5) == :covered
}
