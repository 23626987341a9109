// One potato, and what frost, sun, water and a foot do to it.
//
// Water is counted in milligrams. An amount that's "per gram" is for each gram that the potato
// weighed when it was dug.

import json { Json }

pub const patch_count = 12

// A fresh potato is four fifths water.
pub const fresh_water_per_gram = 800

// A potato can soak up no more than this.
const sodden_water_per_gram = 960

// No frost loosens the last tenth of the water, so only the sun can take it.
const bound_water_per_gram = 80

const squeeze_per_gram = 64
const sun_to_thaw_per_gram = 20

pub type Grams = Int where 20 <= it <= 100
pub type Patch = Int where 0 <= it < patch_count
pub type Percent = Int where 0 <= it <= 100
pub type Milligrams = Int where 0 <= it <= 100 * sodden_water_per_gram

// The sun that falls on a potato in one minute, where a clear sky gives 10.
pub type Sun = Int where 0 <= it <= 10

// A place on the ground, from the middle of the field. East is +x, and downhill is +y.
pub data Spot { x: Coordinate, y: Coordinate }
pub type Coordinate = Int where -1000 <= it <= 1000

// A raw potato is one that has never frozen.
pub type State = raw | frozen | thawed

pub table Frost | label: Str    | heaviest_frozen: Int | loosens_per_gram: Int {
  light         | "Light frost" | 60                   | 128
  hard          | "Hard frost"  | 100                  | 192
}

pub type Potato {
  pub readonly grams: Grams,
  pub readonly patch: Patch,
  pub readonly spot: Spot,
  pub readonly water: Milligrams,
  // The part of the water that's outside the cells, where a foot can get at it.
  pub readonly loose: Milligrams = 0,
  pub readonly damage: Percent = 0,
  pub readonly has_frozen: Bool = false,
  // The sun that it has had since it last froze.
  pub readonly sun: Size = 0,
}
  claim @loose <= @water <= @grams * sodden_water_per_gram

pub Potato is Json

pub fn Potato.new(grams: Grams, patch: Patch, spot: Spot) -> Potato {
  claim not result.has_frozen and result.damage == 0 and result.water == grams * 800

  Potato { grams, patch, spot, water: grams * fresh_water_per_gram }
}

// Whether these are one potato at two times, with no swap between. Nothing else moves it, and
// nothing changes its size.
pub fn is_same(a: Potato, b: Potato) -> Bool {
  a.grams == b.grams and a.patch == b.patch and a.spot == b.spot
}

// This potato, just as it is, but lying where the other does.
pub fn Potato.in_place_of(self, other: Potato) -> Potato {
  claim (result.patch, result.spot) == (other.patch, other.spot)
  claim result.body() == @body()

  Potato { ..self, patch: other.patch, spot: other.spot }
}

// All that there is to a potato, apart from where it lies.
pub spec fn Potato.body(self) -> (Grams, Milligrams, Milligrams, Percent, Bool, Size) {
  (@grams, @water, @loose, @damage, @has_frozen, @sun)
}

pub spec data Moisture { water: Int, loose: Int }

pub spec fn Potato.moisture(self) -> Moisture { Moisture { water: @water, loose: @loose } }

// What a minute's sun leaves in a thawed potato. It dries four times as fast if none of its water
// is loose, and twice as fast in the wind.
pub spec fn dried(was: Moisture, grams: Grams, sun: Sun, is_windy: Bool) -> Moisture {
  pace = (if was.loose == 0 { 4 } else { 1 }) * (if is_windy { 2 } else { 1 })
  water = was.water - min(was.water * sun * pace / (1200 * (grams + 50)), was.water)
  Moisture { water, loose: min(was.loose, water) }
}

// The water that's loose after a frost, which never includes the last 80 milligrams of a gram.
pub spec fn loosened(potato: Potato, frost: Frost) -> Int {
  most = potato.grams * (if frost == :hard { 192 } else { 128 })
  min(most, max(potato.water - 80 * potato.grams, 0))
}

pub fn Potato.sun_to_thaw(self) -> Int { @grams * sun_to_thaw_per_gram }

pub fn Potato.state(self) -> State {
  claim (result == :raw) == not @has_frozen
  claim (result == :thawed) == (@has_frozen and @sun >= 20 * @grams)

  if not @has_frozen { :raw } else if @sun < @sun_to_thaw() { :frozen } else { :thawed }
}

// The water that's left, as a percentage of what it held when fresh. It's rounded up, so a potato
// that's shown at a sack's limit is within it.
pub fn Potato.water_percent(self) -> Int { (@water * 100).ceil_div(@grams * fresh_water_per_gram) }

// Whether it has frozen, has thawed and has loose water. A step gets water from no other potato.
pub spec fn Potato.has_water_to_give(self) -> Bool {
  @has_frozen and @state() == :thawed and @loose > 0
}

// How many more steps will bring out water. Any step after those does damage.
pub fn Potato.steps_left(self) -> Int {
  claim result >= 0
  claim (result > 0) == @has_water_to_give()

  if @state() == :thawed { @loose.ceil_div(@grams * squeeze_per_gram) } else { 0 }
}

// A night's frost bursts some of the cells. Whatever was loose the day before has soaked back in.
pub fn Potato.freeze(edit self, frost: Frost) {
  claim is_same(self, old self) and @water == old @water and @damage == old @damage
  claim if @grams > frost.heaviest_frozen { self == old self } else { @state() == :frozen }
  claim if @grams <= frost.heaviest_frozen { @sun == 0 and @loose == loosened(self, frost) }

  if @grams > frost.heaviest_frozen { return }
  @has_frozen = true
  @sun = 0
  @loose = min(@grams * frost.loosens_per_gram, max(@water - @grams * bound_water_per_gram, 0))
}

// A minute in the sun thaws a frozen potato a little, and dries a thawed one.
pub fn Potato.bask(edit self, sun: Sun, is_windy: Bool) {
  claim is_same(self, old self) and @has_frozen == old @has_frozen and @damage == old @damage
  claim @sun == old @sun + sun
  claim @water <= old @water
  claim @moisture()
    == if old @state() == :thawed {
      dried(old @moisture(), @grams, sun, is_windy)
    } else {
      old @moisture()
    }

  claim if sun == 0 { self == old self }

  if @state() == :thawed {
    @water -= @evaporation(sun, is_windy)
    @loose = min(@loose, @water)
  }

  @sun += sun
}

// Small potatoes dry faster than large ones, and any dries far faster once it's wrung out.
fn Potato.evaporation(self, sun: Sun, is_windy: Bool) -> Int {
  claim 0 <= result <= @water
  claim if sun == 0 { result == 0 }

  pace = (if @loose == 0 { 4 } else { 1 }) * (if is_windy { 2 } else { 1 })
  min(@water * sun * pace / (1200 * (@grams + 50)), @water)
}

// Returns how much of the water it took up.
pub fn Potato.soak(edit self, offered: Size) -> Int {
  claim is_same(self, old self) and @has_frozen == old @has_frozen and @sun == old @sun
  claim @damage == old @damage and @water == old @water + result
  claim @loose == old @loose + result
  claim result == min(offered, @grams * 960 - old @water)

  taken = min(offered, @grams * sodden_water_per_gram - @water)
  @water += taken
  @loose += taken
  taken
}

// Takes one step's worth of its water, if it has any to give, and returns that.
pub fn Potato.squeeze(edit self) -> Int {
  claim self == Potato { ..old self, water: @water, loose: @loose }
  claim result >= 0 and @water == old @water - result and @loose == old @loose - result
  claim (result > 0) == old @has_water_to_give()
  claim @steps_left() == max(old @steps_left() - 1, 0)

  if @steps_left() == 0 { return 0 }
  squeezed = min(@loose, @grams * squeeze_per_gram)
  @loose -= squeezed
  @water -= squeezed
  squeezed
}

// This is what a foot does to a potato that has no water to give.
pub fn Potato.harm(edit self) {
  proved require not @has_water_to_give()
  claim self == Potato { ..old self, damage: @damage }
  claim @damage > old @damage or @damage == 100

  @damage = min(@damage + misstep_damage(@state()), 100)
}

// A frozen potato cracks, a raw one bruises, and one that's wrung out is crushed.
table misstep_damage(state: State) -> Int {
  :frozen => 12
  :raw    => 8
  :thawed => 6
}

// A light frost reaches the potatoes of up to 60 grams, and a hard one reaches them all.
pub proof fn only_a_light_frost_misses_any(grams: Grams, frost: Frost) {
  claim (grams <= frost.heaviest_frozen) == (frost == :hard or grams <= 60)
}

// A potato never thaws before a smaller one that has frozen too, and has had as much sun.
pub proof fn smaller_thaws_first(small: Potato, large: Potato) {
  require small.has_frozen and small.grams <= large.grams and small.sun >= large.sun
  claim if large.state() == :thawed { small.state() == :thawed }
}
