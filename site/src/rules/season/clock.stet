// The passing of a day, from sunrise to sunset.
part of season

const ms_per_minute = 60

// The day passes this many times faster while the walker rests.
const resting_speed = 8

pub type Elapsed = Int where 0 <= it <= 1000

pub fn Season.begin_day(edit self) {
  spec stage = if old @stage == :night { Stage.day } else { old @stage }
  claim self == Season { ..old self, stage, chores: [] }

  @chores.clear()
  if @stage == :night { @stage = :day }
}

pub fn Season.toggle_rest(edit self) {
  claim self == Season { ..old self, is_resting: @is_resting }
  claim @is_resting
    == if @stage == :day and @raised_at is none { not old @is_resting } else { false }

  if @stage == :day and not @has_foot_raised() { @is_resting = not @is_resting }
}

// Lets this much of the player's time pass. Returns the forgiven step, if one lands in it.
pub fn Season.advance(edit self, ms: Elapsed) -> Landing? {
  spec sky = old @forecast[@day].sky
  spec last = (old self).minute_after(ms)
  claim terminates
  claim has_kept_time(old self, self, ms)
  claim has_waited(old self, self, last, result)
  claim has_had_weather(old self, @field, last, result)
  claim has_tallied(old self, self, result?.footfall)

  // Neither the weather nor a forgiven step does any damage, or counts as a misstep.
  claim every i, was in old @field.potatoes { @field.potatoes[i].damage == was.damage }
  claim every day: Day { @tallies[day].missteps == old @tallies[day].missteps }

  if not @is_under_way() { return none }
  if not @is_resting and not @has_foot_raised() { @walker.walk(ms) }
  if @stage != :day { return none }

  now_ms = ms_per_minute * @minute + @spare_ms + if @is_resting { ms * resting_speed } else { ms }
  until = min(now_ms / ms_per_minute, day_length)
  was_waiting = @has_foot_raised()
  landing = @wait_for_thaw(until)
  if was_waiting and not @has_foot_raised() { @walker.walk(now_ms - ms_per_minute * @minute) }

  // Her wait and the rest of this time are two spells of the same weather.
  spec waited = self
  @pass_minutes(until)
  proof if landing is none {
    weather_adds_up(old @field, waited.field, @field, old @minute, waited.minute, until, sky)
  }

  @spare_ms = now_ms % ms_per_minute
  if @minute == day_length { @end_day() }
  landing
}

fn Season.pass_minutes(edit self, until: Minute) {
  proved require @stage == :day and @minute <= until and (@raised_at is none or @minute == until)
  claim self == Season { ..old self, field: @field, minute: until }
  claim has_weathered(old @field, @field, old @minute, until, old @forecast[@day].sky, none)
  claim @field.cloths == old @field.cloths

  sky = @weather().sky
  while @minute < until {
    invariant has_weathered(old @field, @field, old @minute, @minute, sky, none)

    @field.pass_minute(@minute, sky)
    @minute += 1
  }
}

fn Season.end_day(edit self) {
  proved require @minute == day_length

  @is_resting = false
  @raised_at = none
  @spare_ms = 0
  @field.take_in_cloths()
  if @day == day_count - 1 {
    @stage = :sorting(Harvest(@field.potatoes))
    return
  }

  @stage = :night
  @day += 1
  @minute = 0
  @walker = Walker()
  @field.freeze(@forecast[@day].frost)
}

// The game's milliseconds since sunrise.
spec fn Season.time(self) -> Int { 60 * @minute + @spare_ms }

spec fn Season.time_after(self, ms: Elapsed) -> Int {
  @time() + if @stage != :day { 0 } else if @is_resting { 8 * ms } else { ms }
}

// The minute of this day that the clock reaches, which is 720 at sunset.
spec fn Season.minute_after(self, ms: Elapsed) -> Int { min(@time_after(ms) / 60, 720) }

// Whether no time was lost, and any sunset took in the cloths and brought the next night, or else
// the sorting. The season must be one that can be saved then.
spec fn has_kept_time(before: Season, after: Season, ms: Elapsed) -> Bool {
  if (after.number, after.forecast, after.chores)
      != (before.number, before.forecast, before.chores) {
    return false
  }

  if before.stage != :day or before.minute_after(ms) < 720 {
    return (after.stage, after.day, after.time(), after.field.cloths)
      == (before.stage, before.day, before.time_after(ms), before.field.cloths)
  }

  after.sunset() is not none
    and after.field.cloths.is_empty()
    and if before.day < 4 {
      (after.stage, after.day) == (:night, before.day + 1)
    } else {
      after.stage is :sorting(harvest) and every patch: Patch { not harvest.is_gathered(patch) }
    }
}

// Whether each potato has had the sun, wind and rain of each minute up to this one, under that
// day's sky, and on a new night the frost that was forecast. All else must be the work of the
// forgiven step, on the patch where she stood.
spec fn has_had_weather(before: Season, after: Field, until: Minute, landing: Landing?) -> Bool {
  sky = before.forecast[before.day].sky
  is_new_night = before.stage == :day and until == 720 and before.day < 4
  frost = if is_new_night { some(before.forecast[before.day + 1].frost) } else { none }
  Landing { patch, minute, footfall } =
    landing else return has_weathered(before.field, after, before.minute, until, sky, frost)

  patch == before.walker.patch() and any ready: Field {
    any trodden: Field {
      has_weathered(before.field, ready, before.minute, minute, sky, none)
        and is_forgiven_step(ready, trodden, patch, footfall)
        and has_weathered(trodden, after, minute, until, sky, frost)
    }
  }
}
