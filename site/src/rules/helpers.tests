// What the tests of the rules share. Like the rules, they count patches from 0.
import ./field { Field }
import ./potato { Potato }
import ./season { Landing, Number, Season }

// Takes an ordinary step on one potato, and returns the water that comes out.
pub fn tread_on(edit potato: Potato) -> Int {
  var field = Field([potato])
  footfall = field.tread(potato.patch)
  potato = field.potatoes[0]
  footfall.squeezed
}

// Lets this much time pass, and returns the forgiven steps that land in it.
pub fn landings_in(edit season: Season, time: Duration, frame: Duration = 10ms) -> List<Landing> {
  var landings = List<Landing>(), ms_left = time.ms()
  while ms_left > 0 {
    ms = min(ms_left, frame.ms())
    if season.advance(ms) is some(landing) { landings.push(landing) }
    ms_left -= ms
  }

  landings
}

pub fn run_for(edit season: Season, time: Duration) {
  _ = landings_in(edit season, time, frame: 1s)
}

// Begins the day if it's still night, and rests until sunset.
pub fn rest_through_the_day(edit season: Season) {
  season.begin_day()
  season.toggle_rest()
  while season.stage == :day { _ = season.advance(1000) }
}

// A season at the sunset of this day, with nothing trodden. Season 1's shower is on day 3.
pub fn after_day(day: Int, number: Number = 1) -> Season {
  var season = Season(number)
  for _ in 0..day { rest_through_the_day(edit season) }
  season
}

// Twelve seconds into the day, she's on patch 7. On season 1's first day, that's soft by then.
pub fn step_twice(edit season: Season) {
  season.begin_day()
  run_for(edit season, 12s)
  for _ in 0..2 { _ = season.press() }
}

// At 9:11 on the first day, she's on patch 8, which will be soft at 9:21.
pub fn a_moment_early() -> Season {
  var season = Season(1)
  season.begin_day()
  run_for(edit season, 11_500ms)
  season
}
