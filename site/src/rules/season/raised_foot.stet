// A press on a nearly soft patch is forgiven. She waits with her foot raised, and steps later.
part of season

// The most minutes for which a forgiven step waits for the thaw.
const longest_wait = 20

// The step that came of a forgiven press.
pub data Landing { patch: Patch, minute: Minute, footfall: Footfall }

pub fn Season.has_foot_raised(self) -> Bool { @raised_at is not none }

// Whether the sun has set by this later minute of the day, or a cloth covers the patch underfoot.
spec fn Season.drops_step_at(self, minute: Minute) -> Bool {
  minute == 720 or (@field.has_cloth(@walker.patch()) and 390 <= minute < 450)
}

// Whether the patch underfoot will have the snowflake at this later minute of the day.
spec fn Season.has_snowflake_at(self, minute: Minute) -> Bool {
  (patch, sky) = (@walker.patch(), @forecast[@day].sky)
  every it in @field.potatoes { it.patch != patch or it.has_frozen } and any it in @field.potatoes {
    it.patch == patch and it.sun + sun_between(it.spot, @minute, minute, sky) < 20 * it.grams
  }
}

// Whether her foot is raised, and has cause to stay so in every minute up to this one.
spec fn Season.waits_through(self, last: Minute) -> Bool {
  @raised_at is some(pressed_at) and every minute: Minute {
    if @minute < minute <= last {
      @has_snowflake_at(minute) and minute < pressed_at + 20 and not @drops_step_at(minute)
    }
  }
}

// Whether this is the minute in which her wait ends, and the step isn't dropped.
spec fn Season.lands_at(self, minute: Minute) -> Bool {
  minute > @minute
    and @waits_through(minute - 1)
    and not @waits_through(minute)
    and not @drops_step_at(minute)
}

// Decides what becomes of a forgiven press, as a new minute begins.
fn Season.land_drop_or_wait(edit self, pressed_at: Minute) -> Landing? {
  proved require @stage == :day and not @is_resting and @raised_at is none and pressed_at < @minute

  patch = @walker.patch()
  if @minute == day_length or @is_covered(patch) { return none }
  if condition_of(@field, patch) is :frozen(_) and @minute < pressed_at + longest_wait {
    @raised_at = pressed_at
    return none
  }

  Landing { patch, minute: @minute, footfall: @tread(patch, is_forgiven: true) }
}
