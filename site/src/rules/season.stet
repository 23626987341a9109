// A whole game: five nights and days, and then the sorting.
import json { Json }
import random
import ./chore { Chore, Job, Refusal, chores_a_night }
import ./condition { Condition, condition_of }
import ./daylight { Minute, day_length, is_raining, sun_between, sun_since_sunrise }
import ./field {
  Field, Footfall, has_same_potatoes, has_soaked_up, has_weathered, is_forgiven_step,
  is_harmed_where_nothing_came, is_same_crop, is_swapped, number_harmed,
}
import ./harvest { Harvest }
import ./layout { patch_size }
import ./potato { Patch, Potato, is_same, patch_count }
import ./walker { Walker }
import ./weather { Weather, day_count }

const ms_per_minute = 60

// The day passes this many times faster while the walker rests.
const resting_speed = 8

// A frozen patch is nearly soft once its ring is this full.
const nearly_soft_percent = 90

// The most minutes for which a forgiven step waits for the thaw.
const longest_wait = 20

pub const last_number = 9999

// The same number always gives the same field and the same weather.
pub type Number = Int where 1 <= it <= last_number

pub type Elapsed = Int where 0 <= it <= 1000
pub type Day = Int where 0 <= it < day_count

// A night comes before its day, and lasts until the player is ready.
pub type Stage = night | day | sorting(Harvest)

// For each patch, the one in which its potatoes were first spread.
const unswapped: List<Patch> = [0, 1, 2, 3, 4, 5, 6, 7, 8, 9, 10, 11]

pub data Tally { squeezed: Int = 0, missteps: Int = 0 }

// What a press did.
pub type Press =
  | nothing
  | trod(patch: Patch, footfall: Footfall)
  | forgiven
  | gathered(patch: Patch)

// The step that came of a forgiven press.
pub data Landing { patch: Patch, minute: Minute, footfall: Footfall }

pub type Season {
  pub readonly number: Number,
  pub readonly forecast: List<Weather>,
  pub readonly field: Field,
  pub readonly walker: Walker = Walker(),
  pub readonly stage: Stage = :night,
  pub readonly day: Day = 0,
  pub readonly minute: Minute = 0,
  pub readonly is_resting: Bool = false,
  // The minute of a forgiven press, for as long as her foot is raised.
  pub readonly raised_at: Minute? = none,
  // There's one for each day.
  pub readonly tallies: List<Tally> = List.filled(day_count, Tally {}),
  // Those that have been done tonight, in order.
  pub readonly chores: List<Chore> = [],
  origins: List<Patch> = unswapped,
  // The time that has passed since the last whole minute.
  spare_ms: Int = 0,
}
  claim @forecast.size == day_count and @tallies.size == day_count
  // Its weather and its potatoes are those of its number, however they've been swapped.
  claim layout.is_spread(@field.potatoes)
  claim if dealt(@number) returns (forecast, crop) {
    @forecast == forecast and is_rearranged(@field.potatoes, crop, @origins)
  }
  // No night has more than two chores, and a day has none.
  claim @chores.size <= 2 and (@stage == :night or @chores.is_empty())
  // No patch has two ditches, and the lowest two have none.
  claim every i, patch in @field.ditches {
    patch != 5 and patch != 6 and every earlier in 0..i { @field.ditches[earlier] != patch }
  }
  // A cloth is out only for the day of the shower, so any that's out at night is one of tonight's.
  claim @field.cloths.is_empty()
    or (@forecast[@day].sky == :shower
      and @stage is not :sorting(_)
      and (@stage == :day or @field.cloths.size <= @chores.count(it => it is :cloth(_))))
  // Neither a rest nor part of a minute lasts past sunset.
  claim @stage == :day or (not @is_resting and @spare_ms == 0)
  // Her foot is raised only by day, and for less than 20 minutes. She doesn't rest meanwhile.
  claim if @raised_at is some(pressed_at) {
    @stage == :day and not @is_resting and pressed_at <= @minute < pressed_at + 20
  }
  // What's sorted is the field, just as the last day left it.
  claim if @stage is :sorting(harvest) { harvest.crop == @field.potatoes }
  claim @spare_ms >= 0 and (@spare_ms < ms_per_minute or @minute == day_length)
  // The clock waits at sunrise through the night, and stops at the last sunset.
  claim if @stage == :night { @minute == 0 and @spare_ms == 0 }
  claim if @stage is :sorting(_) { @day == day_count - 1 and @minute == day_length }
  // Each potato that last night's frost reached has had just the sun that today's sky has given its
  // place, up to the time on the clock. Those are the sky and the time that the page draws.
  claim every potato in @field.potatoes {
    if potato.grams <= @forecast[@day].frost.heaviest_frozen {
      potato.has_frozen and potato.sun == sun_between(potato.spot, 0, @minute, @forecast[@day].sky)
    }
  }

pub fn Season.new(number: Number) -> Season {
  claim (result.number, result.stage, result.day) == (number, :night, 0)
  claim every potato in result.field.potatoes {
    potato.has_frozen == (potato.grams <= result.forecast[0].frost.heaviest_frozen)
      and potato.damage == 0
      and potato.water == 800 * potato.grams
  }

  (forecast, potatoes) = dealt(number)
  var crop = Field(potatoes)
  crop.freeze(forecast[0].frost)
  Season { number, forecast, field: crop }
}

// A season's forecast, and its potatoes as they were dug.
fn dealt(number: Number) -> (List<Weather>, List<Potato>) {
  var rng = random.new(number)
  forecast = weather.forecast(edit rng)
  (forecast, layout.spread(edit rng))
}

// Whether these are the crop's own places and its own potatoes, each just once, where each patch
// holds those that were spread in its origin.
spec fn is_rearranged(potatoes: [Potato], crop: [Potato], origins: [Patch]) -> Bool {
  origins.size == patch_count
    and every i in 0..patch_count {
      every earlier in 0..i { origins[earlier] != origins[i] }
    }
    and potatoes.size == patch_count * patch_size
    and crop.size == potatoes.size
    and every i, potato in potatoes {
      (potato.patch, potato.spot) == (crop[i].patch, crop[i].spot)
        and potato.grams == crop[patch_size * origins[i / patch_size] + i % patch_size].grams
    }
}

pub fn Season.weather(self) -> Weather { @forecast[@day] }

pub fn Season.is_covered(self, patch: Patch) -> Bool {
  // That's from 12:30 to 13:30.
  claim result == (@stage == :day and @field.has_cloth(patch) and 390 <= @minute < 450)

  is_raining(@weather().sky, @minute) and @field.has_cloth(patch)
}

pub fn Season.condition(self, patch: Patch) -> Condition {
  claim (result == :covered) == @is_covered(patch)
  claim result == :covered
    or result == match condition_of(@field, patch) {
      :frozen(progress) if @stage == :day and progress >= 90 => Condition.nearly_soft(progress)
      other => other
    }

  if @is_covered(patch) { return :covered }
  match condition_of(@field, patch) {
    :frozen(progress) if @stage == :day and progress >= nearly_soft_percent =>
      :nearly_soft(progress)
    other => other
  }
}

pub fn Season.underfoot(self) -> Condition { @condition(@walker.patch()) }

pub fn Season.has_foot_raised(self) -> Bool { @raised_at is not none }

pub fn Season.is_over(self) -> Bool { @stage is :sorting(harvest) and harvest.is_finished() }

pub fn Season.is_under_way(self) -> Bool { @stage != :night and not @is_over() }

pub fn Season.chores_left(self) -> Int {
  if @stage == :night { chores_a_night - @chores.size } else { 0 }
}

// Why this job can't be done now, whichever patches are picked.
pub fn Season.refusal_of_any(self, job: Job) -> Refusal? {
  if @stage != :night { return :not_night }
  if job == :cloth and @weather().sky != :shower { return :no_shower }
  if @chores_left() == 0 { :no_time } else { none }
}

fn Season.refusal_of(self, chore: Chore) -> Refusal? {
  if @refusal_of_any(chore.job()) is some(refusal) { return refusal }
  match chore {
    :swap(a, b) if a == b => :same_patch
    :ditch(below) if layout.downhill(below) is none => :nothing_below
    :ditch(below) if @field.ditches.has(below) => :has_ditch
    :cloth(middle) if layout.with_neighbors(middle).all(it => @field.has_cloth(it)) => :nothing_new
    else => none
  }
}

pub fn Season.do_chore(edit self, chore: Chore) {
  spec was = old @field
  spec is_allowed = match chore {
    :swap(a, b) => a != b
    :ditch(below) => below != 5 and below != 6 and not was.ditches.has(below)
    :cloth(middle) => old @forecast[@day].sky == :shower and any patch: Patch {
      (patch - middle).abs() is 0 | 1 | 11 and not was.has_cloth(patch)
    }
  }

  claim succeeds == (old @stage == :night and old @chores.size < 2 and is_allowed)
  claim if fails { self == old self } else { @chores == old @chores + [chore] }
  claim self == Season { ..old self, field: @field, chores: @chores, origins: @origins }

  // No chore adds or loses a potato, or changes its weight, water, damage or thaw.
  claim has_same_potatoes(@field.potatoes, was.potatoes)

  // Each kind does its own job and no other.
  claim if succeeds and chore is :swap(a, b) {
    is_swapped(was.potatoes, @field.potatoes, a, b)
  } else {
    @field.potatoes == was.potatoes
  }

  claim if succeeds and chore is :ditch(below) {
    @field.ditches == was.ditches + [below]
  } else {
    @field.ditches == was.ditches
  }

  claim if succeeds and chore is :cloth(middle) {
    @field.cloths == was.cloths + [middle]
  } else {
    @field.cloths == was.cloths
  }

  if @refusal_of(chore) is some(refusal) { fail refusal }
  match chore {
    :swap(a, b) => @swap(a, b)
    :ditch(below) => @field.dig_ditch(below)
    :cloth(middle) => @field.lay_cloth(middle)
  }

  @chores.push(chore)
}

fn Season.swap(edit self, a: Patch, b: Patch) {
  proved require @stage == :night

  @field.swap(a, b)
  @origins.swap(a, b)
}

// Takes back tonight's latest chore, and returns it.
pub fn Season.undo(edit self) -> Chore? {
  claim result == old @chores.last()
  claim if result is some(latest) { @chores + [latest] == old @chores } else { self == old self }
  claim has_same_potatoes(@field.potatoes, old @field.potatoes)

  chore = try @chores.pop()
  match chore {
    :swap(a, b) => @swap(a, b)
    :ditch(_) => @field.fill_last_ditch()
    :cloth(_) => @field.take_in_last_cloth()
  }

  chore
}

// Undoing a chore leaves the season exactly as it was before it.
pub proof fn undoing_leaves_no_trace(season: Season, chore: Chore) {
  claim if done_and_undone(season, chore) returns after { after == season }
}

fn done_and_undone(take season: Season, chore: Chore) -> Season {
  season.do_chore(chore) catch _ { return season }
  _ = season.undo()
  season
}

pub fn Season.begin_day(edit self) {
  spec stage = if old @stage == :night { Stage.day } else { old @stage }
  claim self == Season { ..old self, stage, chores: [] }

  @chores.clear()
  if @stage == :night { @stage = :day }
}

pub fn Season.turn(edit self) {
  claim self == Season { ..old self, walker: @walker } and @walker.patch() == old @walker.patch()

  if @is_under_way() { @walker.turn() }
}

pub fn Season.toggle_rest(edit self) {
  claim self == Season { ..old self, is_resting: @is_resting }
  claim @is_resting
    == if @stage == :day and @raised_at is none { not old @is_resting } else { false }

  if @stage == :day and not @has_foot_raised() { @is_resting = not @is_resting }
}

// The game's milliseconds since sunrise.
spec fn Season.time(self) -> Int { 60 * @minute + @spare_ms }

// Whether the sun has set by this later minute of the day, or a cloth covers the patch underfoot.
spec fn Season.drops_step_at(self, minute: Minute) -> Bool {
  minute == 720 or (@field.has_cloth(@walker.patch()) and 390 <= minute < 450)
}

// Whether the patch underfoot will have the snowflake at this later minute of the day.
spec fn Season.has_snowflake_at(self, minute: Minute) -> Bool {
  (patch, sky) = (@walker.patch(), @forecast[@day].sky)
  every it in @field.potatoes { it.patch != patch or it.has_frozen } and any it in @field.potatoes {
    it.patch == patch and it.sun + sun_between(it.spot, @minute, minute, sky) < 20 * it.grams
  }
}

// Whether her foot is raised, and has cause to stay so in every minute up to this one.
spec fn Season.waits_through(self, last: Minute) -> Bool {
  @raised_at is some(pressed_at) and every minute: Minute {
    if @minute < minute <= last {
      @has_snowflake_at(minute) and minute < pressed_at + 20 and not @drops_step_at(minute)
    }
  }
}

// Whether this is the minute in which her wait ends, and the step isn't dropped.
spec fn Season.lands_at(self, minute: Minute) -> Bool {
  minute > @minute
    and @waits_through(minute - 1)
    and not @waits_through(minute)
    and not @drops_step_at(minute)
}

// Returns the forgiven step, if one lands in this time.
pub fn Season.advance(edit self, ms: Elapsed) -> Landing? {
  spec passed = if old @stage != :day { 0 } else if old @is_resting { 8 * ms } else { ms }
  spec until = min((old @time() + passed) / 60, 720)
  spec is_sunset = old @stage == :day and until == 720
  spec sky = old @forecast[@day].sky
  spec frost = if is_sunset and old @day < 4 { some(old @forecast[@day + 1].frost) } else { none }

  claim is_same_crop(@field.potatoes, old @field.potatoes)
  claim (@number, @forecast) == old (@number, @forecast)
  claim @field.ditches == old @field.ditches and @chores == old @chores
  claim terminates

  // No time is lost between frames, and sunset brings the next night, or else the sorting.
  claim if not is_sunset {
    (@stage, @day, @time()) == (old @stage, old @day, old @time() + passed)
  } else if old @day < 4 {
    (@stage, @day) == (:night, old @day + 1)
  } else {
    @stage is :sorting(harvest) and every patch: Patch { not harvest.is_gathered(patch) }
  }

  claim if is_sunset { @sunset() is not none }
  claim if is_sunset { @field.cloths.is_empty() } else { @field.cloths == old @field.cloths }

  // She stands still while her foot is raised. Time never raises it, so a press lands once at most.
  claim @has_foot_raised() == (not is_sunset and (old self).waits_through(until))
  claim if @has_foot_raised() {
    (@raised_at, @walker) == old (@raised_at, @walker) and result is none
  }

  claim every minute: Minute {
    (result?.minute == minute) == (minute <= until and (old self).lands_at(minute))
  }

  // Each potato gets the sun, wind and rain of each minute that passed, under that day's sky. Only
  // the frost that was forecast for a new night freezes it. All else is the work of a forgiven
  // step, on the patch where she stood.
  claim if result is some(Landing { patch, minute, footfall }) {
    patch == old @walker.patch() and any before: Field {
      any after: Field {
        has_weathered(old @field, before, old @minute, minute, sky, none)
          and is_forgiven_step(before, after, patch, footfall)
          and has_weathered(after, @field, minute, until, sky, frost)
      }
    }
  } else {
    has_weathered(old @field, @field, old @minute, until, sky, frost)
  }

  // Its water goes in that day's tally.
  claim every day: Day {
    squeezed = if day == old @day and result is some(it) { it.footfall.squeezed } else { 0 }
    @tallies[day].squeezed == old @tallies[day].squeezed + squeezed
  }

  // Neither the weather nor a forgiven step does any damage, or counts as a misstep.
  claim every i, was in old @field.potatoes { @field.potatoes[i].damage == was.damage }
  claim every day: Day { @tallies[day].missteps == old @tallies[day].missteps }

  if not @is_under_way() { return none }
  if not @is_resting and not @has_foot_raised() { @walker.walk(ms) }
  if @stage != :day { return none }

  today = @weather()
  var landing: Landing? = none
  var ms_left = @spare_ms + if @is_resting { ms * resting_speed } else { ms }
  spec var before_step = @field
  spec var after_step = @field
  while ms_left >= ms_per_minute and @minute < day_length {
    invariant @field.cloths == old @field.cloths
    invariant if landing is some(it) { it.minute <= @minute and after_step.cloths == @field.cloths }

    // Her wait has gone by the rules so far.
    invariant @has_foot_raised() == (old self).waits_through(@minute)
    invariant if @has_foot_raised() {
      (@raised_at, @walker) == old (@raised_at, @walker) and landing is none
    }

    invariant every minute: Minute {
      (landing?.minute == minute) == (minute <= @minute and (old self).lands_at(minute))
    }

    // Once a step has landed, the weather counts from the field as that left it.
    invariant if landing is some(Landing { patch, minute, footfall }) {
      patch == old @walker.patch()
        and has_weathered(old @field, before_step, old @minute, minute, sky, none)
        and is_forgiven_step(before_step, after_step, patch, footfall)
        and has_weathered(after_step, @field, minute, @minute, sky, none)
    } else {
      has_weathered(old @field, @field, old @minute, @minute, sky, none)
    }

    invariant every day: Day {
      squeezed = if day == @day and landing is some(it) { it.footfall.squeezed } else { 0 }
      @tallies[day].missteps == old @tallies[day].missteps
        and @tallies[day].squeezed == old @tallies[day].squeezed + squeezed
    }

    @field.pass_minute(@minute, today.sky)
    @minute += 1
    ms_left -= ms_per_minute
    prove if landing is some(it) {
      has_weathered(after_step, @field, it.minute, @minute, sky, none)
    } else {
      has_weathered(old @field, @field, old @minute, @minute, sky, none)
    }

    if @raised_at.take() is some(pressed_at) {
      prove (condition_of(@field, @walker.patch()) is :frozen(_))
        == (old self).has_snowflake_at(@minute)
      spec before_step = @field
      landing = @land_drop_or_wait(pressed_at)
      spec after_step = @field
      if not @has_foot_raised() { @walker.walk(ms_left) }
    }
  }

  @spare_ms = ms_left
  if @minute == day_length { @end_day() }
  landing
}

// Decides what becomes of a forgiven press, as a new minute begins.
fn Season.land_drop_or_wait(edit self, pressed_at: Minute) -> Landing? {
  proved require @stage == :day and not @is_resting and @raised_at is none and pressed_at < @minute

  patch = @walker.patch()
  if @minute == day_length or @is_covered(patch) { return none }
  if condition_of(@field, patch) is :frozen(_) and @minute < pressed_at + longest_wait {
    @raised_at = pressed_at
    return none
  }

  Landing { patch, minute: @minute, footfall: @tread(patch, is_forgiven: true) }
}

fn Season.end_day(edit self) {
  proved require @minute == day_length

  @is_resting = false
  @raised_at = none
  @spare_ms = 0
  @field.take_in_cloths()
  if @day == day_count - 1 {
    @stage = :sorting(Harvest(@field.potatoes))
    return
  }

  @stage = :night
  @day += 1
  @minute = 0
  @walker = Walker()
  @field.freeze(@forecast[@day].frost)
}

// Whether the only change is that this patch is now in the sacks, if the sorting has begun.
spec fn gathers(before: Stage, after: Stage, patch: Patch) -> Bool {
  :sorting(was) = before else return after == before
  after is :sorting(now) and every other: Patch {
    now.is_gathered(other) == (other == patch or was.is_gathered(other))
  }
}

// By day, a press treads the patch underfoot, unless it's covered or her foot is raised already. If
// it's nearly soft, she raises her foot, and `advance` brings it down. In the sorting, a press
// gathers that patch.
pub fn Season.press(edit self) -> Press {
  spec is_ignored = old @is_covered(@walker.patch()) or old @has_foot_raised()
  spec is_forgiven = not is_ignored and old @underfoot() is :nearly_soft(_)
  spec is_step = old @stage == :day and not is_ignored and not is_forgiven

  claim if is_ignored { result == :nothing and self == old self }

  // Only a press on a nearly soft patch raises her foot, and that does no more than end a rest.
  claim (result == :forgiven) == is_forgiven
  claim if is_forgiven {
    self == Season { ..old self, raised_at: @minute, is_resting: false, walker: @walker }
      and @walker.patch() == old @walker.patch()
  } else {
    @raised_at == old @raised_at
  }

  claim is_same_crop(@field.potatoes, old @field.potatoes)
  claim (@number, @forecast, @day, @time()) == old (@number, @forecast, @day, @time())
  claim (@field.ditches, @field.cloths, @chores) == old (@field.ditches, @field.cloths, @chores)
  claim gathers(old @stage, @stage, old @walker.patch())
  claim (result is :trod(_, _)) == is_step
  claim every i, was in old @field.potatoes {
    (@field.potatoes[i].water < was.water)
      == (is_step
        and was.patch == old @walker.patch()
        and was.has_frozen
        and was.state() == :thawed
        and was.loose > 0)
  }

  // A step damages just the potatoes underfoot that give nothing, and the day's tally has what it
  // really did.
  claim if result is :trod(patch, footfall) {
    tally = old @tallies[@day]
    patch == old @walker.patch()
      and is_harmed_where_nothing_came(old @field.potatoes, @field.potatoes, patch)
      and footfall.harmed == number_harmed(old @field.potatoes, @field.potatoes, patch)
      and @field.water() == old @field.water() - footfall.squeezed + footfall.soaked
      and @tallies[@day].squeezed == tally.squeezed + footfall.squeezed
      and @tallies[@day].missteps == tally.missteps + Int(footfall.harmed > 0)
  } else {
    @field == old @field
  }

  claim every day: Day {
    (result is :trod(_, _) and day == @day) or @tallies[day] == old @tallies[day]
  }

  // No step freezes or thaws a potato, or wets any but those in the patch below.
  claim every i, was in old @field.potatoes {
    now = @field.potatoes[i]
    (now.has_frozen, now.sun) == (was.has_frozen, was.sun)
      and (now.water <= was.water or @field.runs_onto(old @walker.patch()) == was.patch)
  }

  // A press is one step for each potato underfoot, and reaches no others but those in the patch
  // below.
  claim if result is :trod(patch, _) {
    every i, was in old @field.potatoes {
      if was.patch == patch {
        @field.potatoes[i].steps_left() == max(was.steps_left() - 1, 0)
      } else {
        @field.runs_onto(patch) == was.patch or @field.potatoes[i] == was
      }
    }
  }

  // A step above a ditch wets nothing.
  claim if @field.ditches.has(old @walker.patch()) {
    every i, was in old @field.potatoes { @field.potatoes[i].water <= was.water }
  }

  // Otherwise the patch below gets a quarter of the water.
  claim if result is :trod(patch, footfall) and @field.runs_onto(patch) is some(lower) {
    has_soaked_up(old @field.potatoes, @field.potatoes, lower, footfall.squeezed / 4)
  }

  // Whoever presses only when the panel says that it's soft, or nearly, never does any harm.
  claim if old @underfoot() is :soft(_) | :nearly_soft(_) {
    every i, was in old @field.potatoes { @field.potatoes[i].damage == was.damage }
  }

  patch = @walker.patch()
  if @is_covered(patch) or @has_foot_raised() { return :nothing }
  if @underfoot() is :nearly_soft(_) {
    @raised_at = @minute
    @is_resting = false
    @walker.stop_lingering()
    return :forgiven
  }

  if @stage == :day { return :trod(patch, @tread(patch)) }
  if not @gather(patch) { return :nothing }
  @walker.stamp()
  :gathered(patch)
}

fn Season.tread(edit self, patch: Patch, is_forgiven: Bool = false) -> Footfall {
  proved require @stage == :day

  footfall = @field.tread(patch, is_forgiven: is_forgiven)
  @is_resting = false
  @walker.stamp()
  @tallies[@day].squeezed += footfall.squeezed
  if footfall.harmed > 0 { @tallies[@day].missteps += 1 }
  footfall
}

// Returns false if there was nothing there to gather.
pub fn Season.gather(edit self, patch: Patch) -> Bool {
  claim self == Season { ..old self, stage: @stage }
  claim result == (old @stage is :sorting(was) and not was.is_gathered(patch))
  claim gathers(old @stage, @stage, patch)

  if edit @stage is :sorting(harvest) { harvest.gather(patch) } else { false }
}

// What has to be kept of a season as a day ends. The rest follows from its number.
pub data Sunset {
  number: Number,
  days_done: Int where 1 <= it <= day_count,
  potatoes: List<Potato>,
  tallies: List<Tally>,
  walker: Walker,
  ditches: List<Patch> = [],
  origins: List<Patch> = unswapped,
}

pub Sunset is Json

// This is none unless it's a night that follows a day, with no chore done, or the sorting with
// nothing gathered.
pub fn Season.sunset(self) -> Sunset? {
  is_at_sunset = match @stage {
    :night => @day > 0 and @chores.is_empty()
    :day => false
    :sorting(harvest) => harvest.is_untouched()
  }

  if not is_at_sunset { return none }
  Sunset {
    number: @number,
    days_done: if @stage == :night { @day } else { day_count },
    potatoes: @field.potatoes,
    tallies: @tallies,
    walker: @walker,
    ditches: @field.ditches,
    origins: @origins,
  }
}

// This is none if the crop isn't that season's, or hasn't had that day's frost and sun, or if a
// ditch couldn't have been dug.
pub fn Season.resume(sunset: Sunset) -> Season? {
  claim if result is some(season) { season.sunset() == sunset }
  claim every season: Season {
    if season.sunset() == sunset { result == season }
  }

  Sunset { number, days_done, potatoes, tallies, walker, ditches, origins } = sunset
  (forecast, crop) = dealt(number)
  if tallies.size != day_count or potatoes.size != crop.size { return none }
  if origins.size != patch_count { return none }
  for i, origin in origins {
    if origins[..i].has(origin) { return none }
  }

  for i, patch in ditches {
    if layout.downhill(patch) is none or ditches[..i].has(patch) { return none }
  }

  is_sorting = days_done == day_count
  (day, minute) = if is_sorting { (day_count - 1, day_length) } else { (days_done, 0) }
  for i, potato in potatoes {
    dug = crop[patch_size * origins[crop[i].patch] + i % patch_size]
    if not is_same(potato, dug.in_place_of(crop[i])) { return none }
    if potato.grams > forecast[day].frost.heaviest_frozen { continue }
    if not potato.has_frozen
        or potato.sun != sun_since_sunrise(potato.spot, minute, forecast[day].sky) {
      return none
    }
  }

  stage: Stage = if is_sorting { :sorting(Harvest(potatoes)) } else { :night }
  Season {
    number,
    forecast,
    field: Field(potatoes, ditches: ditches),
    walker,
    stage,
    day,
    minute,
    tallies,
    origins,
  }
}

// A season that's taken up is the very one that was kept, so it goes on exactly as that would have.
pub proof fn a_sunset_loses_nothing(season: Season, sunset: Sunset) {
  require season.sunset() == sunset
  claim json.try_decode<Sunset>(json.encode(sunset)) == sunset
  claim if Season.resume(sunset) returns resumed { resumed == season }
}
