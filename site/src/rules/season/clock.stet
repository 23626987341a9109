// The passing of a day, from sunrise to sunset.
part of season

const ms_per_minute = 60

// The day passes this many times faster while the walker rests.
const resting_speed = 8

pub type Elapsed = Int where 0 <= it <= 1000

pub fn Season.begin_day(edit self) {
  spec stage = if old @stage == :night { Stage.day } else { old @stage }
  claim self == Season { ..old self, stage, chores: [] }

  @chores.clear()
  if @stage == :night { @stage = :day }
}

pub fn Season.toggle_rest(edit self) {
  claim self == Season { ..old self, is_resting: @is_resting }
  claim @is_resting
    == if @stage == :day and @raised_at is none { not old @is_resting } else { false }

  if @stage == :day and not @has_foot_raised() { @is_resting = not @is_resting }
}

// The game's milliseconds since sunrise.
spec fn Season.time(self) -> Int { 60 * @minute + @spare_ms }

// Returns the forgiven step, if one lands in this time.
pub fn Season.advance(edit self, ms: Elapsed) -> Landing? {
  spec passed = if old @stage != :day { 0 } else if old @is_resting { 8 * ms } else { ms }
  spec until = min((old @time() + passed) / 60, 720)
  spec is_sunset = old @stage == :day and until == 720
  spec sky = old @forecast[@day].sky
  spec frost = if is_sunset and old @day < 4 { some(old @forecast[@day + 1].frost) } else { none }

  claim is_same_crop(@field.potatoes, old @field.potatoes)
  claim (@number, @forecast) == old (@number, @forecast)
  claim @field.ditches == old @field.ditches and @chores == old @chores
  claim terminates

  // No time is lost between frames, and sunset brings the next night, or else the sorting.
  claim if not is_sunset {
    (@stage, @day, @time()) == (old @stage, old @day, old @time() + passed)
  } else if old @day < 4 {
    (@stage, @day) == (:night, old @day + 1)
  } else {
    @stage is :sorting(harvest) and every patch: Patch { not harvest.is_gathered(patch) }
  }

  claim if is_sunset { @sunset() is not none }
  claim if is_sunset { @field.cloths.is_empty() } else { @field.cloths == old @field.cloths }

  // She stands still while her foot is raised. Time never raises it, so a press lands once at most.
  claim @has_foot_raised() == (not is_sunset and (old self).waits_through(until))
  claim if @has_foot_raised() {
    (@raised_at, @walker) == old (@raised_at, @walker) and result is none
  }

  claim every minute: Minute {
    (result?.minute == minute) == (minute <= until and (old self).lands_at(minute))
  }

  // Each potato gets the sun, wind and rain of each minute that passed, under that day's sky. Only
  // the frost that was forecast for a new night freezes it. All else is the work of a forgiven
  // step, on the patch where she stood.
  claim if result is some(Landing { patch, minute, footfall }) {
    patch == old @walker.patch() and any before: Field {
      any after: Field {
        has_weathered(old @field, before, old @minute, minute, sky, none)
          and is_forgiven_step(before, after, patch, footfall)
          and has_weathered(after, @field, minute, until, sky, frost)
      }
    }
  } else {
    has_weathered(old @field, @field, old @minute, until, sky, frost)
  }

  // Its water goes in that day's tally.
  claim every day: Day {
    squeezed = if day == old @day and result is some(it) { it.footfall.squeezed } else { 0 }
    @tallies[day].squeezed == old @tallies[day].squeezed + squeezed
  }

  // Neither the weather nor a forgiven step does any damage, or counts as a misstep.
  claim every i, was in old @field.potatoes { @field.potatoes[i].damage == was.damage }
  claim every day: Day { @tallies[day].missteps == old @tallies[day].missteps }

  if not @is_under_way() { return none }
  if not @is_resting and not @has_foot_raised() { @walker.walk(ms) }
  if @stage != :day { return none }

  today = @weather()
  var landing: Landing? = none
  var ms_left = @spare_ms + if @is_resting { ms * resting_speed } else { ms }
  spec var before_step = @field
  spec var after_step = @field
  while ms_left >= ms_per_minute and @minute < day_length {
    invariant @field.cloths == old @field.cloths
    invariant if landing is some(it) { it.minute <= @minute and after_step.cloths == @field.cloths }

    // Her wait has gone by the rules so far.
    invariant @has_foot_raised() == (old self).waits_through(@minute)
    invariant if @has_foot_raised() {
      (@raised_at, @walker) == old (@raised_at, @walker) and landing is none
    }

    invariant every minute: Minute {
      (landing?.minute == minute) == (minute <= @minute and (old self).lands_at(minute))
    }

    // Once a step has landed, the weather counts from the field as that left it.
    invariant if landing is some(Landing { patch, minute, footfall }) {
      patch == old @walker.patch()
        and has_weathered(old @field, before_step, old @minute, minute, sky, none)
        and is_forgiven_step(before_step, after_step, patch, footfall)
        and has_weathered(after_step, @field, minute, @minute, sky, none)
    } else {
      has_weathered(old @field, @field, old @minute, @minute, sky, none)
    }

    invariant every day: Day {
      squeezed = if day == @day and landing is some(it) { it.footfall.squeezed } else { 0 }
      @tallies[day].missteps == old @tallies[day].missteps
        and @tallies[day].squeezed == old @tallies[day].squeezed + squeezed
    }

    @field.pass_minute(@minute, today.sky)
    @minute += 1
    ms_left -= ms_per_minute
    prove if landing is some(it) {
      has_weathered(after_step, @field, it.minute, @minute, sky, none)
    } else {
      has_weathered(old @field, @field, old @minute, @minute, sky, none)
    }

    if @raised_at.take() is some(pressed_at) {
      prove (condition_of(@field, @walker.patch()) is :frozen(_))
        == (old self).has_snowflake_at(@minute)
      spec before_step = @field
      landing = @land_drop_or_wait(pressed_at)
      spec after_step = @field
      if not @has_foot_raised() { @walker.walk(ms_left) }
    }
  }

  @spare_ms = ms_left
  if @minute == day_length { @end_day() }
  landing
}

fn Season.end_day(edit self) {
  proved require @minute == day_length

  @is_resting = false
  @raised_at = none
  @spare_ms = 0
  @field.take_in_cloths()
  if @day == day_count - 1 {
    @stage = :sorting(Harvest(@field.potatoes))
    return
  }

  @stage = :night
  @day += 1
  @minute = 0
  @walker = Walker()
  @field.freeze(@forecast[@day].frost)
}
