// What a press does: a step by day, or gathering in the sorting.
part of season

// What a press did.
pub type Press =
  | nothing
  | trod(patch: Patch, outcome: Outcome, footfall: Footfall)
  | forgiven
  | gathered(patch: Patch)

// How a step went, for the player to see and hear. The last three are missteps.
pub type Outcome = good(steps_left: Int) | forgiven | bruised | cracked | crushed

// By day, a press treads the patch underfoot, unless it's covered or her foot is raised already. If
// it's nearly soft, she raises her foot, and `advance` brings it down. In the sorting, a press
// gathers that patch.
pub fn Season.press(edit self) -> Press {
  spec underfoot = old @walker.patch()
  spec is_ignored = old @is_covered(underfoot) or old @has_foot_raised()
  spec is_early = not is_ignored and old @underfoot() is :nearly_soft(_)
  claim if is_ignored { result == :nothing and self == old self }
  claim (result == :forgiven) == is_early
  claim (result is :trod(_, _, _)) == (old @stage == :day and not is_ignored and not is_early)
  claim @walker.patch() == underfoot
  claim match result {
    :trod(patch, _, footfall) => patch == underfoot and has_stepped(old self, self, footfall)
    :forgiven => self
      == Season { ..old self, raised_at: @minute, is_resting: false, walker: @walker }
    :gathered(_) | :nothing => self == Season { ..old self, stage: @stage, walker: @walker }
      and gathers(old @stage, @stage, underfoot)
  }

  // Whoever presses only when the panel says that it's soft, or nearly, never does any harm.
  claim if old @underfoot() is :soft(_) | :nearly_soft(_) {
    every i, was in old @field.potatoes { @field.potatoes[i].damage == was.damage }
  }

  if @stage != :day { return @gather_underfoot() }
  if @has_foot_raised() { return :nothing }
  match @underfoot() {
    :covered => :nothing
    :nearly_soft(_) => @raise_foot()
    :soft(steps) => @tread(:good(steps - 1))
    :raw => @tread(:bruised)
    :frozen(_) => @tread(:cracked)
    :wrung => @tread(:crushed)
  }
}

fn Season.tread(edit self, outcome: Outcome) -> Press {
  proved require @stage == :day

  patch = @walker.patch()
  footfall = @field.tread(patch)
  @finish_step(footfall)
  :trod(patch, outcome, footfall)
}

// After any step she's up from her rest, she lingers, and the day's tally has what it did.
fn Season.finish_step(edit self, footfall: Footfall) {
  @is_resting = false
  @walker.stamp()
  @tallies[@day].squeezed += footfall.squeezed
  if footfall.harmed > 0 { @tallies[@day].missteps += 1 }
}

fn Season.gather_underfoot(edit self) -> Press {
  patch = @walker.patch()
  if not @gather(patch) { return :nothing }
  @walker.stamp()
  :gathered(patch)
}

// Returns false if there was nothing there to gather.
pub fn Season.gather(edit self, patch: Patch) -> Bool {
  claim self == Season { ..old self, stage: @stage }
  claim result == (old @stage is :sorting(was) and not was.is_gathered(patch))
  claim gathers(old @stage, @stage, patch)

  if edit @stage is :sorting(harvest) { harvest.gather(patch) } else { false }
}

// Whether she has taken an ordinary step on the patch underfoot, and done nothing else.
spec fn has_stepped(before: Season, after: Season, footfall: Footfall) -> Bool {
  Season { field, tallies, walker, .. } = after
  after == Season { ..before, field, tallies, walker, is_resting: false }
    and is_ordinary_step(before.field, field, before.walker.patch(), footfall)
    and has_tallied(before, after, footfall)
}

// Whether this step's water went in that day's tally, as did a misstep if it harmed any potato, and
// nothing else was tallied.
spec fn has_tallied(before: Season, after: Season, step: Footfall?) -> Bool {
  every day: Day {
    (was, now) = (before.tallies[day], after.tallies[day])
    if day == before.day and step is some(footfall) {
      now.squeezed == was.squeezed + footfall.squeezed
        and now.missteps == was.missteps + Int(footfall.harmed > 0)
    } else {
      now == was
    }
  }
}

// Whether the only change is that this patch is now in the sacks, if the sorting has begun.
spec fn gathers(before: Stage, after: Stage, patch: Patch) -> Bool {
  :sorting(was) = before else return after == before
  after is :sorting(now) and every other: Patch {
    now.is_gathered(other) == (other == patch or was.is_gathered(other))
  }
}
