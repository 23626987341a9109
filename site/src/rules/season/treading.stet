// What a press does: a step by day, or gathering in the sorting.
part of season

// What a press did.
pub type Press =
  | nothing
  | trod(patch: Patch, footfall: Footfall)
  | forgiven
  | gathered(patch: Patch)

// Whether the only change is that this patch is now in the sacks, if the sorting has begun.
spec fn gathers(before: Stage, after: Stage, patch: Patch) -> Bool {
  :sorting(was) = before else return after == before
  after is :sorting(now) and every other: Patch {
    now.is_gathered(other) == (other == patch or was.is_gathered(other))
  }
}

// By day, a press treads the patch underfoot, unless it's covered or her foot is raised already. If
// it's nearly soft, she raises her foot, and `advance` brings it down. In the sorting, a press
// gathers that patch.
pub fn Season.press(edit self) -> Press {
  spec is_ignored = old @is_covered(@walker.patch()) or old @has_foot_raised()
  spec is_forgiven = not is_ignored and old @underfoot() is :nearly_soft(_)
  spec is_step = old @stage == :day and not is_ignored and not is_forgiven

  claim if is_ignored { result == :nothing and self == old self }

  // Only a press on a nearly soft patch raises her foot, and that does no more than end a rest.
  claim (result == :forgiven) == is_forgiven
  claim if is_forgiven {
    self == Season { ..old self, raised_at: @minute, is_resting: false, walker: @walker }
      and @walker.patch() == old @walker.patch()
  } else {
    @raised_at == old @raised_at
  }

  claim is_same_crop(@field.potatoes, old @field.potatoes)
  claim (@number, @forecast, @day, @time()) == old (@number, @forecast, @day, @time())
  claim (@field.ditches, @field.cloths, @chores) == old (@field.ditches, @field.cloths, @chores)
  claim gathers(old @stage, @stage, old @walker.patch())
  claim (result is :trod(_, _)) == is_step
  claim every i, was in old @field.potatoes {
    (@field.potatoes[i].water < was.water)
      == (is_step and was.patch == old @walker.patch() and was.has_water_to_give())
  }

  // A step damages just the potatoes underfoot that give nothing, and the day's tally has what it
  // really did.
  claim if result is :trod(patch, footfall) {
    tally = old @tallies[@day]
    patch == old @walker.patch()
      and is_harmed_where_nothing_came(old @field.potatoes, @field.potatoes, patch)
      and footfall.harmed == number_harmed(old @field.potatoes, @field.potatoes, patch)
      and @field.water() == old @field.water() - footfall.squeezed + footfall.soaked
      and @tallies[@day].squeezed == tally.squeezed + footfall.squeezed
      and @tallies[@day].missteps == tally.missteps + Int(footfall.harmed > 0)
  } else {
    @field == old @field
  }

  claim every day: Day {
    (result is :trod(_, _) and day == @day) or @tallies[day] == old @tallies[day]
  }

  // No step freezes or thaws a potato, or wets any but those in the patch below.
  claim every i, was in old @field.potatoes {
    now = @field.potatoes[i]
    (now.has_frozen, now.sun) == (was.has_frozen, was.sun)
      and (now.water <= was.water or @field.runs_onto(old @walker.patch()) == was.patch)
  }

  // A press is one step for each potato underfoot, and reaches no others but those in the patch
  // below.
  claim if result is :trod(patch, _) {
    every i, was in old @field.potatoes {
      if was.patch == patch {
        @field.potatoes[i].steps_left() == max(was.steps_left() - 1, 0)
      } else {
        @field.runs_onto(patch) == was.patch or @field.potatoes[i] == was
      }
    }
  }

  // A step above a ditch wets nothing.
  claim if @field.ditches.has(old @walker.patch()) {
    every i, was in old @field.potatoes { @field.potatoes[i].water <= was.water }
  }

  // Otherwise the patch below gets a quarter of the water.
  claim if result is :trod(patch, footfall) and @field.runs_onto(patch) is some(lower) {
    has_soaked_up(old @field.potatoes, @field.potatoes, lower, footfall.squeezed / 4)
  }

  // Whoever presses only when the panel says that it's soft, or nearly, never does any harm.
  claim if old @underfoot() is :soft(_) | :nearly_soft(_) {
    every i, was in old @field.potatoes { @field.potatoes[i].damage == was.damage }
  }

  patch = @walker.patch()
  if @is_covered(patch) or @has_foot_raised() { return :nothing }
  if @underfoot() is :nearly_soft(_) {
    @raised_at = @minute
    @is_resting = false
    @walker.stop_lingering()
    return :forgiven
  }

  if @stage == :day {
    footfall = @field.tread(patch)
    @finish_step(footfall)
    return :trod(patch, footfall)
  }

  if not @gather(patch) { return :nothing }
  @walker.stamp()
  :gathered(patch)
}

// After any step she's up from her rest, she lingers, and the day's tally has what it did.
fn Season.finish_step(edit self, footfall: Footfall) {
  @is_resting = false
  @walker.stamp()
  @tallies[@day].squeezed += footfall.squeezed
  if footfall.harmed > 0 { @tallies[@day].missteps += 1 }
}

// Returns false if there was nothing there to gather.
pub fn Season.gather(edit self, patch: Patch) -> Bool {
  claim self == Season { ..old self, stage: @stage }
  claim result == (old @stage is :sorting(was) and not was.is_gathered(patch))
  claim gathers(old @stage, @stage, patch)

  if edit @stage is :sorting(harvest) { harvest.gather(patch) } else { false }
}

// Whether this step's water went in that day's tally, as did a misstep if it harmed any potato, and
// nothing else was tallied.
spec fn has_tallied(before: Season, after: Season, step: Footfall?) -> Bool {
  every day: Day {
    (was, now) = (before.tallies[day], after.tallies[day])
    if day == before.day and step is some(footfall) {
      now.squeezed == was.squeezed + footfall.squeezed
        and now.missteps == was.missteps + Int(footfall.harmed > 0)
    } else {
      now == was
    }
  }
}
