// A press on a nearly soft patch is forgiven. She waits with her foot raised, and steps later.
part of season

// The most minutes for which a forgiven step waits for the thaw.
const longest_wait = 20

// The step that came of a forgiven press.
pub data Landing { patch: Patch, minute: Minute, footfall: Footfall }

pub fn Season.has_foot_raised(self) -> Bool { @raised_at is not none }

fn Season.raise_foot(edit self) -> Press {
  proved require @stage == :day

  @raised_at = @minute
  @is_resting = false
  @walker.stop_lingering()
  :forgiven
}

// Lets the day go on until her foot comes down, or until this minute if that's sooner. Returns the
// step, if it lands.
fn Season.wait_for_thaw(edit self, until: Minute) -> Landing? {
  proved require @minute <= until
  spec sky = old @forecast[@day].sky
  claim has_waited(old self, self, until, result)
  claim has_tallied(old self, self, result?.footfall)
  claim old @minute <= @minute <= until and (@minute == until or not @has_foot_raised())
  claim @field.cloths == old @field.cloths

  // The crop has the weather, and then the step if it lands.
  claim if result is some(Landing { patch, minute, footfall }) {
    (patch, minute) == (old @walker.patch(), @minute) and any ready: Field {
      has_weathered(old @field, ready, old @minute, minute, sky, none)
        and is_forgiven_step(ready, @field, patch, footfall)
    }
  } else {
    has_weathered(old @field, @field, old @minute, @minute, sky, none)
  }

  pressed_at = try @raised_at
  (underfoot, today) = (@walker.patch(), @weather())
  while @minute < until {
    // So far she has had cause to wait, and the crop has had only the weather.
    invariant (old self).waits_through(@minute)
    invariant has_weathered(old @field, @field, old @minute, @minute, sky, none)

    @field.pass_minute(@minute, today.sky)
    @minute += 1
    is_frozen = condition_of(@field, underfoot) is :frozen(_)
    prove is_frozen == (old self).has_snowflake_at(@minute)
    is_dropped = @minute == day_length or @field.is_covered(underfoot, @minute, today.sky)
    if is_frozen and not is_dropped and @minute < pressed_at + longest_wait { continue }

    @raised_at = none
    if is_dropped { return none }
    footfall = @field.tread_gently(underfoot)
    @finish_step(footfall)
    return Landing { patch: underfoot, minute: @minute, footfall }
  }

  none
}

// Whether she has stood still for just as long as she had cause to, up to this minute, and the step
// has landed just when it was due. Time never raises her foot, so a press lands once at most.
spec fn has_waited(before: Season, after: Season, until: Minute, landing: Landing?) -> Bool {
  after.has_foot_raised() == (after.stage == :day and before.waits_through(until))
    and (if after.has_foot_raised() {
      (after.raised_at, after.walker) == (before.raised_at, before.walker) and landing is none
    })
    and every minute: Minute {
      (landing?.minute == minute) == (minute <= until and before.lands_at(minute))
    }
}

// Whether the sun has set by this later minute of the day, or a cloth covers the patch underfoot.
spec fn Season.drops_step_at(self, minute: Minute) -> Bool {
  minute == 720 or (@field.has_cloth(@walker.patch()) and 390 <= minute < 450)
}

// Whether the patch underfoot will have the snowflake at this later minute of the day.
spec fn Season.has_snowflake_at(self, minute: Minute) -> Bool {
  (patch, sky) = (@walker.patch(), @forecast[@day].sky)
  every it in @field.potatoes { it.patch != patch or it.has_frozen } and any it in @field.potatoes {
    it.patch == patch and it.sun + sun_between(it.spot, @minute, minute, sky) < 20 * it.grams
  }
}

// Whether her foot is raised, and has cause to stay so in every minute up to this one.
spec fn Season.waits_through(self, last: Minute) -> Bool {
  @raised_at is some(pressed_at) and every minute: Minute {
    if @minute < minute <= last {
      @has_snowflake_at(minute) and minute < pressed_at + 20 and not @drops_step_at(minute)
    }
  }
}

// Whether this is the minute in which her wait ends, and the step isn't dropped.
spec fn Season.lands_at(self, minute: Minute) -> Bool {
  minute > @minute
    and @waits_through(minute - 1)
    and not @waits_through(minute)
    and not @drops_step_at(minute)
}
