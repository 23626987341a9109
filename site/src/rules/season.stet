// A whole game: five nights and days, and then the sorting. This file says what a season is, and
// what always holds of one. Its parts say how it changes.
part season/chores, season/clock, season/raised_foot, season/sunset, season/treading

import json { Json }
import random
import ./chore { Chore, Job, Refusal, chores_a_night }
import ./condition { Condition, condition_of }
import ./daylight { Minute, day_length, sun_between, sun_since_sunrise }
import ./field {
  Field, Footfall, has_same_potatoes, has_weathered, is_forgiven_step, is_ordinary_step, is_swapped,
  weather_adds_up,
}
import ./harvest { Harvest }
import ./layout { patch_size }
import ./potato { Patch, Potato, is_same, patch_count }
import ./walker { Walker }
import ./weather { Weather, day_count }

// A frozen patch is nearly soft once its ring is this full.
const nearly_soft_percent = 90

pub const last_number = 9999

// The same number always gives the same field and the same weather.
pub type Number = Int where 1 <= it <= last_number

pub type Day = Int where 0 <= it < day_count

// A night comes before its day, and lasts until the player is ready.
pub type Stage = night | day | sorting(Harvest)

// For each patch, the one in which its potatoes were first spread.
const unswapped: List<Patch> = [0, 1, 2, 3, 4, 5, 6, 7, 8, 9, 10, 11]

pub data Tally { squeezed: Int = 0, missteps: Int = 0 }

pub type Season {
  pub readonly number: Number,
  pub readonly forecast: List<Weather>,
  pub readonly field: Field,
  pub readonly walker: Walker = Walker(),
  pub readonly stage: Stage = :night,
  pub readonly day: Day = 0,
  pub readonly minute: Minute = 0,
  pub readonly is_resting: Bool = false,
  // The minute of a forgiven press, for as long as her foot is raised.
  pub readonly raised_at: Minute? = none,
  // There's one for each day.
  pub readonly tallies: List<Tally> = List.filled(day_count, Tally {}),
  // Those that have been done tonight, in order.
  pub readonly chores: List<Chore> = [],
  origins: List<Patch> = unswapped,
  // The time that has passed since the last whole minute.
  spare_ms: Int = 0,
}
  claim @forecast.size == day_count and @tallies.size == day_count
  // Its weather and its potatoes are those of its number, however they've been swapped.
  claim layout.is_spread(@field.potatoes)
  claim if dealt(@number) returns (forecast, crop) {
    @forecast == forecast and is_rearranged(@field.potatoes, crop, @origins)
  }
  // No night has more than two chores, and a day has none.
  claim @chores.size <= 2 and (@stage == :night or @chores.is_empty())
  // No patch has two ditches, and the lowest two have none.
  claim every i, patch in @field.ditches {
    patch != 5 and patch != 6 and every earlier in 0..i { @field.ditches[earlier] != patch }
  }
  // A cloth is out only for the day of the shower, so any that's out at night is one of tonight's.
  claim @field.cloths.is_empty()
    or (@forecast[@day].sky == :shower
      and @stage is not :sorting(_)
      and (@stage == :day or @field.cloths.size <= @chores.count(it => it is :cloth(_))))
  // Neither a rest nor part of a minute lasts past sunset.
  claim @stage == :day or (not @is_resting and @spare_ms == 0)
  // Her foot is raised only by day, and for less than 20 minutes. She doesn't rest meanwhile.
  claim if @raised_at is some(pressed_at) {
    @stage == :day and not @is_resting and pressed_at <= @minute < pressed_at + 20
  }
  // What's sorted is the field, just as the last day left it.
  claim if @stage is :sorting(harvest) { harvest.crop == @field.potatoes }
  claim @spare_ms >= 0 and (@spare_ms < ms_per_minute or @minute == day_length)
  // The clock waits at sunrise through the night, and stops at the last sunset.
  claim if @stage == :night { @minute == 0 and @spare_ms == 0 }
  claim if @stage is :sorting(_) { @day == day_count - 1 and @minute == day_length }
  // Each potato that last night's frost reached has had just the sun that today's sky has given its
  // place, up to the time on the clock. Those are the sky and the time that the page draws.
  claim every potato in @field.potatoes {
    if potato.grams <= @forecast[@day].frost.heaviest_frozen {
      potato.has_frozen and potato.sun == sun_between(potato.spot, 0, @minute, @forecast[@day].sky)
    }
  }

pub fn Season.new(number: Number) -> Season {
  claim (result.number, result.stage, result.day) == (number, :night, 0)
  claim every potato in result.field.potatoes {
    potato.has_frozen == (potato.grams <= result.forecast[0].frost.heaviest_frozen)
      and potato.damage == 0
      and potato.water == 800 * potato.grams
  }

  (forecast, potatoes) = dealt(number)
  var crop = Field(potatoes)
  crop.freeze(forecast[0].frost)
  Season { number, forecast, field: crop }
}

// A season's forecast, and its potatoes as they were dug.
fn dealt(number: Number) -> (List<Weather>, List<Potato>) {
  var rng = random.new(number)
  forecast = weather.forecast(edit rng)
  (forecast, layout.spread(edit rng))
}

// Whether these are the crop's own places and its own potatoes, each just once, where each patch
// holds those that were spread in its origin.
spec fn is_rearranged(potatoes: [Potato], crop: [Potato], origins: [Patch]) -> Bool {
  origins.size == patch_count
    and every i in 0..patch_count {
      every earlier in 0..i { origins[earlier] != origins[i] }
    }
    and potatoes.size == patch_count * patch_size
    and crop.size == potatoes.size
    and every i, potato in potatoes {
      (potato.patch, potato.spot) == (crop[i].patch, crop[i].spot)
        and potato.grams == crop[patch_size * origins[i / patch_size] + i % patch_size].grams
    }
}

pub fn Season.weather(self) -> Weather { @forecast[@day] }

pub fn Season.is_covered(self, patch: Patch) -> Bool {
  // That's from 12:30 to 13:30.
  claim result == (@stage == :day and @field.has_cloth(patch) and 390 <= @minute < 450)

  @field.is_covered(patch, @minute, @weather().sky)
}

pub fn Season.condition(self, patch: Patch) -> Condition {
  claim (result == :covered) == @is_covered(patch)
  claim result == :covered
    or result == match condition_of(@field, patch) {
      :frozen(progress) if @stage == :day and progress >= 90 => Condition.nearly_soft(progress)
      other => other
    }

  if @is_covered(patch) { return :covered }
  match condition_of(@field, patch) {
    :frozen(progress) if @stage == :day and progress >= nearly_soft_percent =>
      :nearly_soft(progress)
    other => other
  }
}

pub fn Season.underfoot(self) -> Condition { @condition(@walker.patch()) }

pub fn Season.is_over(self) -> Bool { @stage is :sorting(harvest) and harvest.is_finished() }

pub fn Season.is_under_way(self) -> Bool { @stage != :night and not @is_over() }

pub fn Season.turn(edit self) {
  claim self == Season { ..old self, walker: @walker } and @walker.patch() == old @walker.patch()

  if @is_under_way() { @walker.turn() }
}
