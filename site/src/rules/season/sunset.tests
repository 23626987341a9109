// Plays on to the next sunset, treading whatever is soft and turning once.
fn play_a_day(edit season: Season) {
  season.begin_day()
  season.turn()
  while season.stage == :day {
    if season.underfoot() is :soft(_) or season.minute == 0 { _ = season.press() }
    _ = season.advance(250)
  }
}

test "a season that's taken up at each sunset goes on just as one that never stopped" {
  (number, has_chores) = (each(1, 3, 9999), each(false, true))
  var unbroken = Season(number), season = Season(number)
  for day in 0..5 {
    if has_chores {
      for chore in [Chore.ditch(day), :swap(2 * day, 7)] {
        unbroken.do_chore(chore)
        season.do_chore(chore)
      }
    }

    play_a_day(edit unbroken)
    play_a_day(edit season)
    text = json.encode(season.sunset() else panic("the sun has set"))
    season = Season.resume(json.decode<Sunset>(text)) else panic("a real sunset is taken up")
    expect season == unbroken
  }

  expect season.stage is :sorting(_) and season.walker != Walker()
}

test "a sunset that doesn't fit its season isn't taken up" {
  var season = Season(1)
  for _ in 0..each(1, 5) { play_a_day(edit season) }
  kept = season.sunset() else panic("the sun has set")
  expect Season.resume(kept) == season
  for changed in [
    Sunset { ..kept, number: 2 },
    Sunset { ..kept, days_done: if kept.days_done == 5 { 1 } else { 5 } },
    Sunset { ..kept, potatoes: [] },
    Sunset { ..kept, potatoes: kept.potatoes.reversed() },
    Sunset { ..kept, potatoes: dealt(1).1 },
    Sunset { ..kept, tallies: [] },
    Sunset { ..kept, origins: [] },
    Sunset { ..kept, origins: kept.origins.reversed() },
    Sunset { ..kept, ditches: [5] },
    Sunset { ..kept, ditches: [2, 3, 2] },
  ] {
    expect Season.resume(changed) is none
  }
}

test "a sunset that has one patch's potatoes twice isn't taken up" {
  var season = Season(1)
  play_a_day(edit season)
  var kept = season.sunset() else panic("the sun has set")
  kept.origins[1] = 0
  for i in 0..15 {
    kept.potatoes[15 + i] = kept.potatoes[i].in_place_of(kept.potatoes[15 + i])
  }

  expect Season.resume(kept) is none
}
