import ./daylight { sun_at }
import ./harvest { Grade }
import ./helpers { a_moment_early, run_for }
import ./weather { Sky }

type Player = idle | careful | late | heavy_footed | stamping

// Plays a season, deciding four times a second whether to press.
fn play(number: Number, player: Player) -> Harvest {
  var season = Season(number), was_soft = false
  loop {
    if season.stage is :sorting(harvest) and harvest.is_finished() { return harvest }
    season.begin_day()
    is_soft = season.underfoot() is :soft(_)
    presses = match player {
      :idle => false
      :careful => is_soft
      :late => is_soft and season.minute > 480
      :heavy_footed => is_soft or was_soft
      :stamping => season.walker.pause == 0 and season.minute % 3 == 0
    }

    if presses or season.stage != :day { _ = season.press() }
    was_soft = is_soft
    _ = season.advance(250)
  }
}

test "care and good timing are what pay" {
  number = each(1, 2, 3)
  careful = play(number, :careful)
  expect careful.score() >= 70 and careful.crop.all(potato => potato.damage == 0)
  expect play(number, :late).score() < careful.score() - 20
  expect play(number, :heavy_footed).score() < careful.score() - 20
  expect play(number, :idle).sack(:damp).size == 180
  expect play(number, :stamping).sack(:broken).size > 150
}

test "a patch is called wrung out as soon as one of its potatoes is" {
  var season = Season(3)
  while (season.day, season.minute) < (3, 325) {
    season.begin_day()
    if season.underfoot() is :soft(_) { _ = season.press() }
    _ = season.advance(250)
  }

  expect season.minute == 325 and season.press() is :trod(10, _, _)
  expect condition_of(season.field, 10) == :wrung
  expect season.field.patch(10).count(potato => potato.loose > 0) == 14
}

// Leaves the crop alone until this minute of the day that has this sky.
fn left_until(number: Number, sky: Sky, minute: Minute) -> Season {
  var season = Season(number)
  while season.forecast[season.day].sky != sky or season.minute < minute {
    season.begin_day()
    _ = season.advance(60)
  }

  season
}

test "each potato thaws in the very minute that its own day's sun is enough" {
  var season = Season(each(1, 3))
  var suns: List<Int?> = List.filled(180, none)
  for weather in copy season.forecast {
    for i, potato in season.field.potatoes {
      if weather.frost == :hard or potato.grams <= 60 { suns[i] = 0 }
    }

    season.begin_day()
    for minute in 0..720 {
      for i, potato in season.field.potatoes {
        expect potato.state() == match suns[i] {
          none => :raw
          some(sun) => if sun < 20 * potato.grams { :frozen } else { :thawed }
        }

        suns[i] = suns[i].map(sun => sun + sun_at(potato.spot, minute, weather.sky))
      }

      _ = season.advance(60)
    }
  }
}

test "the rain and the wind come on the days that they're forecast for" {
  sky = each(Sky.clear, Sky.shower, Sky.wind)
  var season = left_until(1, sky, 420)
  was = copy season.field.potatoes[0]
  _ = season.advance(60)

  // With 17 or 18 grams of water in it, full sun takes one part in 8,760 a minute, rounded down.
  expect was.grams == 23 and was.water is 16_900..=18_000
  expect season.field.potatoes[0].water - was.water == match sky {
    :shower => 23
    :wind => -3
    else => -2
  }
}

test "nothing happens at night until the day is begun" {
  var season = Season(1)
  run_for(edit season, 5s)
  season.turn()
  season.toggle_rest()
  expect season.press() == :nothing and not season.gather(0)
  expect season == Season(1)
}

test "a day lasts 43.2 seconds, and the next frost follows it" {
  var season = Season(1)
  season.begin_day()
  run_for(edit season, 43s)
  _ = season.advance(199)
  expect (season.stage, season.day, season.minute) == (:day, 0, 719)
  expect season.field.potatoes.count(it => it.state() == :thawed) == 120
  _ = season.advance(1)
  expect (season.stage, season.day, season.minute) == (:night, 1, 0)
  expect season.field.potatoes.all(it => it.state() == :frozen)
}

test "the frame rate makes no difference" {
  var slow = Season(7), fast = Season(7)
  slow.begin_day()
  fast.begin_day()
  run_for(edit slow, 20s)
  for _ in 0..2500 { _ = fast.advance(8) }
  expect slow == fast
}

test "resting holds the walker and hurries the sun, until she steps" {
  var season = Season(1)
  season.begin_day()
  season.toggle_rest()
  run_for(edit season, 3s)
  expect (season.minute, season.walker) == (400, Walker())
  expect season.press() is :trod(11, _, _) and not season.is_resting
}

// On the first day, she passes a frozen patch at 6:00, a soft one at 9:20 and a raw one at 9:32.
test "a step's outcome is what its patch's badge foretold" {
  (time, outcomes): (Duration, List<Outcome>) =
    each((0s, [:cracked]), (12s, [:good(1), :good(0), :crushed]), (12_750ms, [:bruised]))
  var season = Season(1)
  season.begin_day()
  run_for(edit season, time)
  for expected in outcomes {
    expect season.press() is :trod(_, outcome, _) and outcome == expected
  }
}

// No season that was tried has a patch that thaws this late, so the night is brought on by hand.
test "a patch is nearly soft only by day" {
  var season = a_moment_early()
  :nearly_soft(progress) = season.underfoot() else panic("its ring is 90% full")
  season.stage = :night
  expect season.underfoot() == :frozen(progress)
}

// The clock is put on by hand too, to when the evening's shadow has stopped her patch's thaw.
test "a step that's due at sunset or after is dropped, and one that's due a minute before lands" {
  (day, minute) = (each(0, 4), each(699, 700, 719))
  var season = a_moment_early()
  (season.day, season.minute) = (day, minute)
  expect season.press() == :forgiven
  var landed = List<Int>()
  while season.stage == :day {
    if season.advance(250) is some(landing) { landed.push(landing.minute) }
  }

  expect landed == if minute == 699 { [719].list() } else { [] }
  expect (season.tallies[day].squeezed > 0) == (minute == 699) and not season.has_foot_raised()

  // Nothing is left over for the next day, or for the sorting.
  was = copy season
  season.begin_day()
  expect season.advance(1000) is none and season.walker != was.walker
  expect season.tallies == was.tallies and season.field.damage_percent() == 0
}

type Move = wait(Elapsed) | press | turn | rest | begin

test "however it's played, all 180 potatoes end in the sacks" (number: Number, moves: List<Move>) {
  var season = Season(number)
  for move in moves {
    match move {
      :wait(ms) => _ = season.advance(ms)
      :press => _ = season.press()
      :turn => season.turn()
      :rest => season.toggle_rest()
      :begin => season.begin_day()
    }
  }

  while not season.is_over() {
    season.begin_day()
    _ = season.press()
    season.toggle_rest()
    _ = season.advance(1000)
    if season.stage != :day { _ = season.advance(200) }
  }

  :sorting(harvest) = season.stage else panic("the season is over")
  expect Grade.all.sum(grade => harvest.sack(grade).size) == 180
}

// Plays on to the next sunset, treading whatever is soft and turning once.
fn play_a_day(edit season: Season) {
  season.begin_day()
  season.turn()
  while season.stage == :day {
    if season.underfoot() is :soft(_) or season.minute == 0 { _ = season.press() }
    _ = season.advance(250)
  }
}

test "a season that's taken up at each sunset goes on just as one that never stopped" {
  (number, has_chores) = (each(1, 3, 9999), each(false, true))
  var unbroken = Season(number), season = Season(number)
  for day in 0..5 {
    if has_chores {
      for chore in [Chore.ditch(day), :swap(2 * day, 7)] {
        unbroken.do_chore(chore)
        season.do_chore(chore)
      }
    }

    play_a_day(edit unbroken)
    play_a_day(edit season)
    text = json.encode(season.sunset() else panic("the sun has set"))
    season = Season.resume(json.decode<Sunset>(text)) else panic("a real sunset is taken up")
    expect season == unbroken
  }

  expect season.stage is :sorting(_) and season.walker != Walker()
}

test "a sunset that doesn't fit its season isn't taken up" {
  var season = Season(1)
  for _ in 0..each(1, 5) { play_a_day(edit season) }
  kept = season.sunset() else panic("the sun has set")
  expect Season.resume(kept) == season
  for changed in [
    Sunset { ..kept, number: 2 },
    Sunset { ..kept, days_done: if kept.days_done == 5 { 1 } else { 5 } },
    Sunset { ..kept, potatoes: [] },
    Sunset { ..kept, potatoes: kept.potatoes.reversed() },
    Sunset { ..kept, potatoes: dealt(1).1 },
    Sunset { ..kept, tallies: [] },
    Sunset { ..kept, origins: [] },
    Sunset { ..kept, origins: kept.origins.reversed() },
    Sunset { ..kept, ditches: [5] },
    Sunset { ..kept, ditches: [2, 3, 2] },
  ] {
    expect Season.resume(changed) is none
  }
}

test "a sunset that has one patch's potatoes twice isn't taken up" {
  var season = Season(1)
  play_a_day(edit season)
  var kept = season.sunset() else panic("the sun has set")
  kept.origins[1] = 0
  for i in 0..15 {
    kept.potatoes[15 + i] = kept.potatoes[i].in_place_of(kept.potatoes[15 + i])
  }

  expect Season.resume(kept) is none
}

// Plays a season at random, with missteps, turns, rests and chores, and with frames of any length.
// It never presses where the ring is 90% full. Returns a checksum of all five sunsets.
fn play_at_random(number: Number) -> Int {
  var season = Season(number), rng = random.new(number), checksum = 0
  for day in 0..5 {
    season.do_chore(:swap(day, 11 - day))
    if season.weather().sky == :shower { season.do_chore(:cloth(rng.below(12))) }
    season.begin_day()
    while season.stage == :day {
      is_early = condition_of(season.field, season.walker.patch()) is :frozen(90..=99)
      match rng.below(20) {
        0 => season.turn()
        1 => season.toggle_rest()
        2..=5 if not is_early => _ = season.press()
        else => _ = season.advance(rng.below(251))
      }
    }

    for byte in json.encode(season.sunset()).bytes {
      checksum = (31 * checksum + byte) % 1_000_000_007
    }
  }

  checksum
}

// These checksums come from the rules as they were before any press was forgiven.
test "a season with no press on a nearly soft patch plays as it always has" {
  (number, checksum) =
    each((1, 150_118_856), (2, 779_847_664), (3, 813_603_074), (9999, 521_031_154))
  expect play_at_random(number) == checksum
}
