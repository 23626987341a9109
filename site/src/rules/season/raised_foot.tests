import ../daylight { clock }
import ../helpers { a_moment_early, after_day, landings_in, run_for }
import ../weather { Sky }

// On the day of the shower, patch 5 has a cloth, and the large potatoes of this other patch.
fn under_a_cloth(origin: Patch) -> Season {
  var season = after_day(2)
  season.do_chore(:swap(5, origin))
  season.do_chore(:cloth(5))
  season.begin_day()
  season
}

test "a patch is nearly soft from when its ring is 90% full, unless it's covered" {
  var season = under_a_cloth(10)
  run_for(edit season, 22_500ms)
  expect season.walker.patch() == 5 and season.underfoot() == :frozen(88)
  run_for(edit season, 120ms)
  expect clock(season.minute) == "12:17" and season.underfoot() == :frozen(89)
  run_for(edit season, 130ms)
  expect clock(season.minute) == "12:19" and season.underfoot() == :nearly_soft(90)
  run_for(edit season, 650ms)
  expect season.condition(5) == :covered
}

fn with_foot_raised() -> Season {
  var season = a_moment_early()
  expect season.press() == :forgiven
  season
}

test "a forgiven step lands as the snowflake goes, and she lingers from that moment" {
  var season = with_foot_raised()
  was = copy season
  expect landings_in(edit season, 550ms).is_empty()
  expect season.walker == was.walker and season.underfoot() is :nearly_soft(_)
  [landing] = landings_in(edit season, 10ms) else panic("one step lands")
  expect (landing.patch, clock(landing.minute), landing.footfall.harmed) == (8, "9:21", 0)
  expect season.tallies[0] == Tally { squeezed: landing.footfall.squeezed }
  expect season.underfoot() == :soft(1) and season.walker.pause == 450
  run_for(edit season, 450ms)
  expect season.walker.angle() == was.walker.angle()
  run_for(edit season, 10ms)
  expect season.walker.angle() < was.walker.angle()
}

test "the frame rate makes no difference to a forgiven step" {
  var slow = with_foot_raised(), fast = with_foot_raised()
  _ = slow.advance(20)
  expect slow.advance(1000) == landings_in(edit fast, 1020ms).first()
  expect slow == fast
}

test "a forgiven press ends a rest, and further presses and Rest do nothing until it lands" {
  var season = a_moment_early()
  season.toggle_rest()
  expect season.press() == :forgiven and season == with_foot_raised()
  expect season.press() == :nothing
  season.toggle_rest()
  expect season == with_foot_raised()
  expect landings_in(edit season, 5s).size == 1 and not season.is_resting
}

// The rain stops patch 5's thaw at 12:30, and it has no cloth this time.
test "after 20 minutes the step lands anyway, and the frozen give nothing and aren't harmed" {
  var season = after_day(2)
  season.do_chore(:swap(5, 10))
  season.begin_day()
  run_for(edit season, 22_750ms)
  expect season.press() == :forgiven
  was = season.field.patch(5)
  [landing] = landings_in(edit season, 1190ms) else panic("one step lands")
  expect clock(landing.minute) == "12:39" and season.minute == landing.minute
  expect landing.footfall.squeezed > 0 and season.tallies[2].missteps == 0

  // Each of the frozen has had nine minutes of rain, and nothing else.
  frozen = season.field.patch(5).count(it => it.state() == :frozen)
  expect 0 < frozen < 15 and season.field.damage_percent() == 0
  for i, potato in season.field.patch(5) {
    expect (potato.water == was[i].water + 9 * potato.grams) == (potato.state() == :frozen)
  }

  // She can press again at once, and that's forgiven too.
  expect season.press() == :forgiven and season.walker.pause == 0
}

// Patch 6's potatoes thaw there at 12:29, patch 3's at 12:30, and patch 10's after the rain.
test "a cloth drops the step, even in the minute that it's due, and she walks on at once" {
  (origin, lands) = each((6, true), (3, false), (10, false))
  var season = under_a_cloth(origin)
  run_for(edit season, 22_750ms)
  expect season.press() == :forgiven
  angle = season.walker.angle()
  expect landings_in(edit season, 650ms).size == Int(lands)
  expect season.underfoot() == :covered and not season.has_foot_raised()
  expect (condition_of(season.field, 5) is :frozen(_)) == (origin == 10)
  run_for(edit season, 10ms)
  expect (season.walker.angle() == angle) == lands
  expect landings_in(edit season, 10s).is_empty()
  expect (season.tallies[2] == Tally {}) == not lands
}

// No season that was tried has a patch that thaws this late, so the night is brought on by hand.
test "a patch is nearly soft only by day" {
  var season = a_moment_early()
  :nearly_soft(progress) = season.underfoot() else panic("its ring is 90% full")
  season.stage = :night
  expect season.underfoot() == :frozen(progress)
}

// The clock is put on by hand too, to when the evening's shadow has stopped her patch's thaw.
test "a step that's due at sunset or after is dropped, and one that's due a minute before lands" {
  (day, minute) = (each(0, 4), each(699, 700, 719))
  var season = a_moment_early()
  (season.day, season.minute) = (day, minute)
  expect season.press() == :forgiven
  var landed = List<Int>()
  while season.stage == :day {
    if season.advance(250) is some(landing) { landed.push(landing.minute) }
  }

  expect landed == if minute == 699 { [719].list() } else { [] }
  expect (season.tallies[day].squeezed > 0) == (minute == 699) and not season.has_foot_raised()

  // Nothing is left over for the next day, or for the sorting.
  was = copy season
  season.begin_day()
  expect season.advance(1000) is none and season.walker != was.walker
  expect season.tallies == was.tallies and season.field.damage_percent() == 0
}

// A plain model of one day, from the rules' own words. It goes a millisecond at a time, and leaves
// what the weather and a step do to the field.
data Model {
  field: Field,
  sky: Sky,
  walker: Walker = Walker(),
  ms: Int = 0,
  is_resting: Bool = false,
  // The minutes that are left for a raised foot to wait.
  patience: Int? = none,
  tally: Tally = Tally {},
}

fn Model.is_covered(self) -> Bool { @field.has_cloth(@walker.patch()) and 390 <= @ms / 60 < 450 }

// This is none unless the patch underfoot has the snowflake.
fn Model.ring(self) -> Int? {
  if condition_of(@field, @walker.patch()) is :frozen(percent) { Int(percent) } else { none }
}

fn Model.step(edit self, is_forgiven: Bool) {
  patch = @walker.patch()
  footfall = if is_forgiven { @field.tread_gently(patch) } else { @field.tread(patch) }
  @tally.squeezed += footfall.squeezed
  if footfall.harmed > 0 and not is_forgiven { @tally.missteps += 1 }
  @walker.stamp()
}

fn Model.press(edit self) {
  if @patience is not none or @is_covered() { return }
  @is_resting = false
  if (@ring() else 0) < 90 { return @step(false) }
  @patience = 20
  @walker.stop_lingering()
}

fn Model.pass_millisecond(edit self) {
  if not @is_resting and @patience is none { @walker.walk(1) }
  for _ in 0..if @is_resting { 8 } else { 1 } {
    @ms += 1
    if @ms % 60 != 0 or @ms > 43_200 { continue }
    @field.pass_minute(@ms / 60 - 1, @sky)
    minutes = @patience else continue
    @patience = none
    if @ms == 43_200 or @is_covered() { continue }
    if minutes == 1 or @ring() is none { @step(true) } else { @patience = minutes - 1 }
  }
}

test "any season of early presses, turns and rests agrees with the model" (number: Number) {
  set_time_limit(120s)
  var season = Season(number), rng = random.new(number)
  for day in 0..5 {
    season.do_chore(:swap(rng.below(6), 6 + rng.below(6)))
    if season.weather().sky == :shower { season.do_chore(:cloth(rng.below(6))) }
    var model = Model { field: season.field, sky: season.weather().sky }
    season.begin_day()
    while season.stage == :day {
      expect (season.field, season.walker) == (model.field, model.walker)
      expect season.is_resting == model.is_resting
      expect season.has_foot_raised() == (model.patience is not none)

      // She mostly waits on a patch whose ring is closing, so that many presses are early.
      is_closing = (model.ring() else 0) >= 85
      match rng.below(if is_closing { 8 } else { 30 }) {
        0 => {
          season.turn()
          model.walker.turn()
        }
        1 => {
          season.toggle_rest()
          if model.patience is none { model.is_resting = not model.is_resting }
        }
        2..=4 => {
          _ = season.press()
          model.press()
        }
        else => {
          ms = rng.below(if is_closing { 400 } else { 1001 })
          _ = season.advance(ms)
          for _ in 0..ms { model.pass_millisecond() }
        }
      }

      expect season.tallies[day] == model.tally
    }
  }
}

// Plays a season at random, with missteps, turns, rests and chores, and with frames of any length.
// It never presses where the ring is 90% full. Returns a checksum of all five sunsets.
fn play_at_random(number: Number) -> Int {
  var season = Season(number), rng = random.new(number), checksum = 0
  for day in 0..5 {
    season.do_chore(:swap(day, 11 - day))
    if season.weather().sky == :shower { season.do_chore(:cloth(rng.below(12))) }
    season.begin_day()
    while season.stage == :day {
      is_early = condition_of(season.field, season.walker.patch()) is :frozen(90..=99)
      match rng.below(20) {
        0 => season.turn()
        1 => season.toggle_rest()
        2..=5 if not is_early => _ = season.press()
        else => _ = season.advance(rng.below(251))
      }
    }

    for byte in json.encode(season.sunset()).bytes {
      checksum = (31 * checksum + byte) % 1_000_000_007
    }
  }

  checksum
}

// These checksums come from the rules as they were before any press was forgiven.
test "a season with no press on a nearly soft patch plays as it always has" {
  (number, checksum) =
    each((1, 150_118_856), (2, 779_847_664), (3, 813_603_074), (9999, 521_031_154))
  expect play_at_random(number) == checksum
}
