// The spread crop, and what a night, a minute of the day and a step do to all of it.
import ./daylight { Minute, is_raining, sun_at, sun_between }
import ./layout { downhill, is_spread, patch_size, with_neighbors }
import ./potato {
  Frost, Grams, Moisture, Patch, Potato, Spot, dried, fresh_water_per_gram, is_same, loosened,
}
import ./weather { Sky }

const rain_per_gram = 1

// One part in this many of a step's water soaks into the patch below. The ground takes the rest.
const runoff_divisor = 4

pub type Field {
  pub readonly potatoes: List<Potato>,
  // The patches that have a ditch below them, in the order that those were dug.
  pub readonly ditches: List<Patch> = [],
  // The middle patch of each cloth, in the order that they were laid out.
  pub readonly cloths: List<Patch> = [],
}

// What came of one step.
pub data Footfall {
  // The milligrams that came out, and how many of those the patch below took up.
  squeezed: Int,
  soaked: Int,
  // The number of potatoes that it harmed, counting any whose damage was already 100%.
  harmed: Int,
}

pub fn Field.new(take potatoes: List<Potato>, take ditches: List<Patch> = []) -> Field {
  Field { potatoes, ditches }
}

// The patch that this one's steps wet.
pub fn Field.runs_onto(self, patch: Patch) -> Patch? {
  claim result == if @ditches.has(patch) { none } else { downhill(patch) }

  if @ditches.has(patch) { return none }
  downhill(patch)
}

pub fn Field.dig_ditch(edit self, below: Patch) { @ditches.push(below) }

pub fn Field.fill_last_ditch(edit self) { _ = @ditches.pop() }

pub fn Field.has_cloth(self, patch: Patch) -> Bool {
  claim result == any middle in @cloths { (patch - middle).abs() is 0 | 1 | 11 }

  @cloths.any(middle => with_neighbors(middle).has(patch))
}

// A cloth is spread only in the rain.
pub fn Field.is_covered(self, patch: Patch, minute: Minute, sky: Sky) -> Bool {
  is_raining(sky, minute) and @has_cloth(patch)
}

pub fn Field.lay_cloth(edit self, middle: Patch) { @cloths.push(middle) }

pub fn Field.take_in_last_cloth(edit self) { _ = @cloths.pop() }

pub fn Field.take_in_cloths(edit self) { @cloths.clear() }

// Where the potato at this index goes when two patches are swapped.
pub spec fn opposite(index: Int, a: Patch, b: Patch) -> Int {
  if index / 15 == a {
    15 * b + index % 15
  } else if index / 15 == b {
    15 * a + index % 15
  } else {
    index
  }
}

// Whether each potato of two patches has traded places with the one at the same place in the other,
// and nothing else about any potato has changed.
pub spec fn is_swapped(before: [Potato], after: [Potato], a: Patch, b: Patch) -> Bool {
  before.size == 180
    and after.size == 180
    and every i in 0..180 { after[i] == before[opposite(i, a, b)].in_place_of(before[i]) }
}

// Whether these are the very same potatoes, each as often and in the same state, wherever they lie.
pub spec fn has_same_potatoes(a: [Potato], b: [Potato]) -> Bool {
  is_permutation(a.map(it => it.body()), b.map(it => it.body()))
}

pub fn Field.swap(edit self, a: Patch, b: Patch) {
  proved require is_spread(@potatoes)
  claim self == Field { ..old self, potatoes: @potatoes }
  claim is_swapped(old @potatoes, @potatoes, a, b)
  claim has_same_potatoes(@potatoes, old @potatoes)

  for place in 0..patch_size {
    invariant every i, was in old @potatoes {
      @potatoes[i]
        == if i % 15 < place { (old @potatoes)[opposite(i, a, b)].in_place_of(was) } else { was }
    }

    // Each turn of the loop only exchanges two potatoes.
    invariant has_same_potatoes(@potatoes, old @potatoes)

    spec bodies = @potatoes.map(it => it.body())
    (i, j) = (patch_size * a + place, patch_size * b + place)
    (@potatoes[i], @potatoes[j]) =
      (@potatoes[j].in_place_of(@potatoes[i]), @potatoes[i].in_place_of(@potatoes[j]))
    prove @potatoes.map(it => it.body()) == bodies.swapped(i, j)
  }
}

// Whether no potato has been added, lost or swapped for another.
spec fn is_same_crop(a: [Potato], b: [Potato]) -> Bool {
  a.size == b.size and every i in 0..a.size { is_same(a[i], b[i]) }
}

// Whether each potato underfoot that gave no water is more damaged, unless it couldn't be, and no
// other potato's damage has changed.
spec fn is_harmed_where_nothing_came(before: [Potato], after: [Potato], patch: Patch) -> Bool {
  before.size == after.size and every i, was in before {
    if was.patch == patch and after[i].water >= was.water and was.damage < 100 {
      after[i].damage > was.damage
    } else {
      after[i].damage == was.damage
    }
  }
}

spec fn weight_of(potatoes: [Potato], patch: Patch) -> Int {
  potatoes.sum(it => if it.patch == patch { Int(it.grams) } else { 0 })
}

// Whether a potato has taken up its share of the runoff, among others of this weight in all. That's
// to within a milligram, or else all that it could hold, and the water is loose.
spec fn has_its_share(was: Potato, now: Potato, runoff: Int, weight: Int) -> Bool {
  gain = now.water - was.water
  now.loose == was.loose + gain
    and gain * weight <= runoff * was.grams
    and (runoff * was.grams < (gain + 1) * weight or now.water == 960 * was.grams)
}

spec fn has_soaked_up(before: [Potato], after: [Potato], patch: Patch, runoff: Int) -> Bool {
  before.size == after.size and every i, was in before {
    was.patch != patch or has_its_share(was, after[i], runoff, weight_of(before, patch))
  }
}

// The number of potatoes that a step harmed, going by the crop before it and after it.
spec fn number_harmed(before: [Potato], after: [Potato], patch: Patch) -> Int {
  range_list(0, min(before.size, after.size)).count(i => {
    after[i].damage > before[i].damage
      or (before[i].damage == 100
        and before[i].patch == patch
        and after[i].water >= before[i].water)
  })
}

// What a minute's weather leaves in a potato. The sun dries it only if it has thawed, and rain adds
// a milligram of loose water for each gram, until it's sodden, unless it has a cloth.
spec fn weathered(
  was: Moisture,
  grams: Grams,
  is_thawed: Bool,
  has_cloth: Bool,
  spot: Spot,
  minute: Minute,
  sky: Sky,
) -> Moisture {
  if is_raining(sky, minute) {
    rain = if has_cloth { 0 } else { min(grams, 960 * grams - was.water) }
    return Moisture { water: was.water + rain, loose: was.loose + rain }
  }

  if is_thawed { dried(was, grams, sun_at(spot, minute, sky), sky == :wind) } else { was }
}

// What's in a potato that has been left alone from one minute until another.
spec fn moisture_after(
  potato: Potato,
  has_cloth: Bool,
  from: Minute,
  until: Minute,
  sky: Sky,
) -> Moisture {
  if until <= from { return potato.moisture() }
  last = until - 1
  sun = potato.sun + sun_between(potato.spot, from, last, sky)
  is_thawed = potato.has_frozen and sun >= 20 * potato.grams
  weathered(
    moisture_after(potato, has_cloth, from, last, sky),
    potato.grams,
    is_thawed,
    has_cloth,
    potato.spot,
    last,
    sky,
  )
}

// Whether the crop has had just the weather from one minute until another, and then any frost.
pub spec fn has_weathered(
  before: Field,
  after: Field,
  from: Minute,
  until: Minute,
  sky: Sky,
  night: Frost?,
) -> Bool {
  is_same_crop(after.potatoes, before.potatoes)
    and after.ditches == before.ditches
    and every i, was in before.potatoes {
      now = after.potatoes[i]
      left = moisture_after(was, before.has_cloth(was.patch), from, until, sky)
      now.damage == was.damage
        and if night is some(frost) and was.grams <= frost.heaviest_frozen {
          now.state() == :frozen
            and now.sun == 0
            and now.water == left.water
            and now.loose == loosened(now, frost)
        } else {
          now.has_frozen == was.has_frozen
            and now.moisture() == left
            and now.sun == was.sun + sun_between(was.spot, from, until, sky)
        }
    }
}

// Two spells of weather do just what one does that's as long as both.
pub proof fn weather_adds_up(
  before: Field,
  between: Field,
  after: Field,
  from: Minute,
  middle: Minute,
  until: Minute,
  sky: Sky,
) {
  require from <= middle <= until and between.cloths == before.cloths
  require has_weathered(before, between, from, middle, sky, none)
  require has_weathered(between, after, middle, until, sky, none)
  claim has_weathered(before, after, from, until, sky, none)

  prove every i, was in before.potatoes {
    has_cloth = before.has_cloth(was.patch)
    after.potatoes[i].moisture() == moisture_after(was, has_cloth, from, until, sky)
      and after.potatoes[i].sun == was.sun + sun_between(was.spot, from, until, sky)
  } by {
    spells_add_up(was, between.potatoes[i], before.has_cloth(was.patch), from, middle, until, sky)
  }
}

proof fn spells_add_up(
  was: Potato,
  then: Potato,
  has_cloth: Bool,
  from: Minute,
  middle: Minute,
  until: Minute,
  sky: Sky,
) {
  require from <= middle <= until and is_same(was, then) and then.has_frozen == was.has_frozen
  require then.sun == was.sun + sun_between(was.spot, from, middle, sky)
  require then.moisture() == moisture_after(was, has_cloth, from, middle, sky)
  claim then.sun + sun_between(was.spot, middle, until, sky)
    == was.sun + sun_between(was.spot, from, until, sky)
  claim moisture_after(then, has_cloth, middle, until, sky)
    == moisture_after(was, has_cloth, from, until, sky)

  if until > middle {
    spells_add_up(was, then, has_cloth, from, middle, until - 1, sky)
  }
}

// Whether the water has moved as any step moves it, and nothing else has changed but damage. That's
// one step's worth from each potato underfoot that has some to give, of which the patch below gets
// a quarter, unless a ditch takes it.
spec fn is_squeezed(before: Field, after: Field, patch: Patch, footfall: Footfall) -> Bool {
  (after.ditches, after.cloths) == (before.ditches, before.cloths)
    and is_same_crop(after.potatoes, before.potatoes)
    and after.water() == before.water() - footfall.squeezed + footfall.soaked
    and 0 <= 4 * footfall.soaked <= footfall.squeezed
    and (if before.runs_onto(patch) is some(lower) {
      has_soaked_up(before.potatoes, after.potatoes, lower, footfall.squeezed / 4)
    } else {
      footfall.soaked == 0
    })
    and every i, was in before.potatoes {
      now = after.potatoes[i]
      (now.has_frozen, now.sun) == (was.has_frozen, was.sun)
        and if was.patch == patch and was.has_water_to_give() {
          now.water < was.water and now.steps_left() == was.steps_left() - 1
        } else if before.runs_onto(patch) == was.patch {
          now.water >= was.water
        } else {
          now.moisture() == was.moisture()
        }
    }
}

// An ordinary step also damages just the potatoes underfoot that give nothing, and counts them.
pub spec fn is_ordinary_step(
  before: Field,
  after: Field,
  patch: Patch,
  footfall: Footfall,
) -> Bool {
  is_squeezed(before, after, patch, footfall)
    and is_harmed_where_nothing_came(before.potatoes, after.potatoes, patch)
    and footfall.harmed == number_harmed(before.potatoes, after.potatoes, patch)
}

// A forgiven step damages none.
pub spec fn is_forgiven_step(
  before: Field,
  after: Field,
  patch: Patch,
  footfall: Footfall,
) -> Bool {
  is_squeezed(before, after, patch, footfall)
    and footfall.harmed == 0
    and every i, was in before.potatoes { after.potatoes[i].damage == was.damage }
}

pub spec fn Field.water(self) -> Int { @potatoes.sum(potato => potato.water) }

pub fn Field.patch(self, patch: Patch) -> List<Potato> {
  @potatoes.filter(potato => potato.patch == patch)
}

// The whole crop's water, as a percentage of what it held when fresh. It's rounded up.
pub fn Field.water_percent(self) -> Int {
  fresh = @potatoes.sum(potato => potato.grams * fresh_water_per_gram)
  (100 * @potatoes.sum(potato => potato.water)).ceil_div(max(fresh, 1))
}

// The average of the potatoes' damage. It's rounded up, so it's 0 only if none is harmed.
pub fn Field.damage_percent(self) -> Int {
  claim (result == 0) == every potato in @potatoes { potato.damage == 0 }

  @potatoes.sum(potato => potato.damage).ceil_div(max(@potatoes.size, 1))
}

pub fn Field.freeze(edit self, frost: Frost) {
  claim is_same_crop(@potatoes, old @potatoes)
  claim every i, was in old @potatoes {
    if was.grams <= frost.heaviest_frozen {
      @potatoes[i].state() == :frozen
        and @potatoes[i].sun == 0
        and @potatoes[i].moisture() == Moisture { water: was.water, loose: loosened(was, frost) }
    } else {
      @potatoes[i] == was
    }
  }

  for edit potato in @potatoes { potato.freeze(frost) }
}

pub fn Field.pass_minute(edit self, minute: Minute, sky: Sky) {
  claim is_same_crop(@potatoes, old @potatoes)

  // Each potato gets just the sun that falls where it lies, and the day neither freezes nor harms
  // it.
  claim every i, was in old @potatoes {
    @potatoes[i].sun == was.sun + sun_at(was.spot, minute, sky)
      and @potatoes[i].has_frozen == was.has_frozen
      and @potatoes[i].damage == was.damage
  }

  claim every i, was in old @potatoes {
    @potatoes[i].moisture() == weathered(
      was.moisture(),
      was.grams,
      was.state() == :thawed,
      old @has_cloth(was.patch),
      was.spot,
      minute,
      sky,
    )
  }

  for i in 0..@potatoes.size {
    is_rained_on = is_raining(sky, minute) and not @has_cloth(@potatoes[i].patch)
    edit potato = @potatoes[i]
    potato.bask(sun_at(potato.spot, minute, sky), sky == :wind)
    if is_rained_on { _ = potato.soak(potato.grams * rain_per_gram) }
  }
}

// An ordinary step is a gentle one that also harms each potato with no water to give.
pub fn Field.tread(edit self, patch: Patch) -> Footfall {
  claim is_ordinary_step(old self, self, patch, result)
  claim (result.harmed == 0)
    == every i, was in old @potatoes { was.patch != patch or @potatoes[i].water < was.water }

  harmed = @harm(patch)
  Footfall { ..@tread_gently(patch), harmed }
}

// Squeezes a patch, and lets the water run downhill. This is all that a forgiven step does.
pub fn Field.tread_gently(edit self, patch: Patch) -> Footfall {
  claim is_forgiven_step(old self, self, patch, result)

  squeezed = @squeeze(patch)
  soaked = if @runs_onto(patch) is some(lower) { @wet(lower, squeezed / runoff_divisor) } else { 0 }
  Footfall { squeezed, soaked, harmed: 0 }
}

// Harms those of a patch's potatoes that have no water to give, and returns how many that is.
fn Field.harm(edit self, patch: Patch) -> Int {
  claim result == (old @potatoes).count(it => it.patch == patch and not it.has_water_to_give())
  claim is_same_crop(@potatoes, old @potatoes) and @water() == old @water()
  claim every i, was in old @potatoes {
    now = @potatoes[i]
    if was.patch == patch and not was.has_water_to_give() {
      (now.moisture(), now.has_frozen, now.sun) == (was.moisture(), was.has_frozen, was.sun)
        and (now.damage > was.damage or now.damage == 100)
    } else {
      now == was
    }
  }

  var harmed = 0
  for edit potato in @potatoes {
    if potato.patch != patch or potato.steps_left() > 0 { continue }
    potato.harm()
    harmed += 1
  }

  harmed
}

// Returns the water that comes out.
fn Field.squeeze(edit self, patch: Patch) -> Int {
  claim result >= 0 and @water() == old @water() - result
  claim is_same_crop(@potatoes, old @potatoes)
  claim every i, was in old @potatoes {
    now = @potatoes[i]
    if was.patch == patch and was.has_water_to_give() {
      (now.damage, now.has_frozen, now.sun) == (was.damage, was.has_frozen, was.sun)
        and now.water < was.water
        and now.steps_left() == was.steps_left() - 1
    } else {
      now == was
    }
  }

  var squeezed = 0
  for edit potato in @potatoes {
    if potato.patch == patch { squeezed += potato.squeeze() }
  }

  squeezed
}

// Shares water among a patch's potatoes by their sizes, and returns how much they took up.
fn Field.wet(edit self, patch: Patch, runoff: Size) -> Int {
  claim 0 <= result <= runoff and @water() == old @water() + result
  claim has_soaked_up(old @potatoes, @potatoes, patch, runoff)
  claim is_same_crop(@potatoes, old @potatoes)
  claim every i, was in old @potatoes {
    now = @potatoes[i]
    (now.water == was.water or (was.patch == patch and now.water > was.water))
      and (now.damage, now.has_frozen, now.sun) == (was.damage, was.has_frozen, was.sun)
      and (was.patch == patch or now == was)
  }

  grams = @patch(patch).sum(potato => potato.grams)
  if grams == 0 { return 0 }

  prove grams == weight_of(@potatoes, patch)
  var soaked = 0
  for at, edit potato in @potatoes {
    invariant soaked * grams <= runoff * weight_of((old @potatoes)[..at], patch)

    if potato.patch == patch { soaked += potato.soak(runoff * potato.grams / grams) }
  }

  soaked
}
