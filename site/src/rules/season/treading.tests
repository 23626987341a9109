import ../helpers { run_for }

// On the first day, she passes a frozen patch at 6:00, a soft one at 9:20 and a raw one at 9:32.
test "a step's outcome is what its patch's badge foretold" {
  (time, outcomes): (Duration, List<Outcome>) =
    each((0s, [:cracked]), (12s, [:good(1), :good(0), :crushed]), (12_750ms, [:bruised]))
  var season = Season(1)
  season.begin_day()
  run_for(edit season, time)
  for expected in outcomes {
    expect season.press() is :trod(_, outcome, _) and outcome == expected
  }
}

test "a patch is called wrung out as soon as one of its potatoes is" {
  var season = Season(3)
  while (season.day, season.minute) < (3, 325) {
    season.begin_day()
    if season.underfoot() is :soft(_) { _ = season.press() }
    _ = season.advance(250)
  }

  expect season.minute == 325 and season.press() is :trod(10, _, _)
  expect condition_of(season.field, 10) == :wrung
  expect season.field.patch(10).count(potato => potato.loose > 0) == 14
}
