// Doing the night's chores, and undoing them.
part of season

pub fn Season.chores_left(self) -> Int {
  if @stage == :night { chores_a_night - @chores.size } else { 0 }
}

// Why this job can't be done now, whichever patches are picked.
pub fn Season.refusal_of_any(self, job: Job) -> Refusal? {
  if @stage != :night { return :not_night }
  if job == :cloth and @weather().sky != :shower { return :no_shower }
  if @chores_left() == 0 { :no_time } else { none }
}

fn Season.refusal_of(self, chore: Chore) -> Refusal? {
  if @refusal_of_any(chore.job()) is some(refusal) { return refusal }
  match chore {
    :swap(a, b) if a == b => :same_patch
    :ditch(below) if layout.downhill(below) is none => :nothing_below
    :ditch(below) if @field.ditches.has(below) => :has_ditch
    :cloth(middle) if layout.with_neighbors(middle).all(it => @field.has_cloth(it)) => :nothing_new
    else => none
  }
}

pub fn Season.do_chore(edit self, chore: Chore) {
  spec was = old @field
  spec is_allowed = match chore {
    :swap(a, b) => a != b
    :ditch(below) => below != 5 and below != 6 and not was.ditches.has(below)
    :cloth(middle) => old @forecast[@day].sky == :shower and any patch: Patch {
      (patch - middle).abs() is 0 | 1 | 11 and not was.has_cloth(patch)
    }
  }

  claim succeeds == (old @stage == :night and old @chores.size < 2 and is_allowed)
  claim if fails { self == old self } else { @chores == old @chores + [chore] }
  claim self == Season { ..old self, field: @field, chores: @chores, origins: @origins }

  // No chore adds or loses a potato, or changes its weight, water, damage or thaw.
  claim has_same_potatoes(@field.potatoes, was.potatoes)

  // Each kind does its own job and no other.
  claim if succeeds and chore is :swap(a, b) {
    is_swapped(was.potatoes, @field.potatoes, a, b)
  } else {
    @field.potatoes == was.potatoes
  }

  claim if succeeds and chore is :ditch(below) {
    @field.ditches == was.ditches + [below]
  } else {
    @field.ditches == was.ditches
  }

  claim if succeeds and chore is :cloth(middle) {
    @field.cloths == was.cloths + [middle]
  } else {
    @field.cloths == was.cloths
  }

  if @refusal_of(chore) is some(refusal) { fail refusal }
  match chore {
    :swap(a, b) => @swap(a, b)
    :ditch(below) => @field.dig_ditch(below)
    :cloth(middle) => @field.lay_cloth(middle)
  }

  @chores.push(chore)
}

fn Season.swap(edit self, a: Patch, b: Patch) {
  proved require @stage == :night

  @field.swap(a, b)
  @origins.swap(a, b)
}

// Takes back tonight's latest chore, and returns it.
pub fn Season.undo(edit self) -> Chore? {
  claim result == old @chores.last()
  claim if result is some(latest) { @chores + [latest] == old @chores } else { self == old self }
  claim has_same_potatoes(@field.potatoes, old @field.potatoes)

  chore = try @chores.pop()
  match chore {
    :swap(a, b) => @swap(a, b)
    :ditch(_) => @field.fill_last_ditch()
    :cloth(_) => @field.take_in_last_cloth()
  }

  chore
}

// Undoing a chore leaves the season exactly as it was before it.
pub proof fn undoing_leaves_no_trace(season: Season, chore: Chore) {
  claim if done_and_undone(season, chore) returns after { after == season }
}

fn done_and_undone(take season: Season, chore: Chore) -> Season {
  season.do_chore(chore) catch _ { return season }
  _ = season.undo()
  season
}
