// The form in which a season is saved at sunset, and taking it up again.
part of season

// What has to be kept of a season as a day ends. The rest follows from its number.
pub data Sunset {
  number: Number,
  days_done: Int where 1 <= it <= day_count,
  potatoes: List<Potato>,
  tallies: List<Tally>,
  walker: Walker,
  ditches: List<Patch> = [],
  origins: List<Patch> = unswapped,
}

pub Sunset is Json

// This is none unless it's a night that follows a day, with no chore done, or the sorting with
// nothing gathered.
pub fn Season.sunset(self) -> Sunset? {
  is_at_sunset = match @stage {
    :night => @day > 0 and @chores.is_empty()
    :day => false
    :sorting(harvest) => harvest.is_untouched()
  }

  if not is_at_sunset { return none }
  Sunset {
    number: @number,
    days_done: if @stage == :night { @day } else { day_count },
    potatoes: @field.potatoes,
    tallies: @tallies,
    walker: @walker,
    ditches: @field.ditches,
    origins: @origins,
  }
}

// This is none if the crop isn't that season's, or hasn't had that day's frost and sun, or if a
// ditch couldn't have been dug.
pub fn Season.resume(sunset: Sunset) -> Season? {
  claim if result is some(season) { season.sunset() == sunset }
  claim every season: Season {
    if season.sunset() == sunset { result == season }
  }

  Sunset { number, days_done, potatoes, tallies, walker, ditches, origins } = sunset
  (forecast, crop) = dealt(number)
  if tallies.size != day_count or potatoes.size != crop.size { return none }
  if origins.size != patch_count { return none }
  for i, origin in origins {
    if origins[..i].has(origin) { return none }
  }

  for i, patch in ditches {
    if layout.downhill(patch) is none or ditches[..i].has(patch) { return none }
  }

  is_sorting = days_done == day_count
  (day, minute) = if is_sorting { (day_count - 1, day_length) } else { (days_done, 0) }
  for i, potato in potatoes {
    dug = crop[patch_size * origins[crop[i].patch] + i % patch_size]
    if not is_same(potato, dug.in_place_of(crop[i])) { return none }
    if potato.grams > forecast[day].frost.heaviest_frozen { continue }
    if not potato.has_frozen
        or potato.sun != sun_since_sunrise(potato.spot, minute, forecast[day].sky) {
      return none
    }
  }

  stage: Stage = if is_sorting { :sorting(Harvest(potatoes)) } else { :night }
  Season {
    number,
    forecast,
    field: Field(potatoes, ditches: ditches),
    walker,
    stage,
    day,
    minute,
    tallies,
    origins,
  }
}

// A season that's taken up is the very one that was kept, so it goes on exactly as that would have.
pub proof fn a_sunset_loses_nothing(season: Season, sunset: Sunset) {
  require season.sunset() == sunset
  claim json.try_decode<Sunset>(json.encode(sunset)) == sunset
  claim if Season.resume(sunset) returns resumed { resumed == season }
}
