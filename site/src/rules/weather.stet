// The nights and days of a season.
import random
import ./potato { Frost, Sun }

pub const day_count = 5

pub table Sky | label: Str        | sun: Sun {
  clear       | "Clear sky"       | 10
  clouds      | "Drifting clouds" | 10
  haze        | "Haze"            | 7
  wind        | "Dry wind"        | 10
  shower      | "Midday shower"   | 10
}

// A night's frost, and the sky of the day that follows it.
pub data Weather { frost: Frost, sky: Sky }

// The first day is a gentle one to learn on, and the rest come in any order. Every season has the
// same three hard frosts, without which the large potatoes could never be dried.
pub fn forecast(edit rng: random.Rng) -> List<Weather> {
  claim result.size == day_count

  var late_frosts = [Frost.hard, Frost.hard, Frost.light]
  var skies = [Sky.clouds, Sky.haze, Sky.wind, Sky.shower]
  rng.shuffle(edit late_frosts)
  rng.shuffle(edit skies)

  [
    Weather { frost: :light, sky: :clear },
    Weather { frost: :hard, sky: skies[0] },
    Weather { frost: late_frosts[0], sky: skies[1] },
    Weather { frost: late_frosts[1], sky: skies[2] },
    Weather { frost: late_frosts[2], sky: skies[3] },
  ]
}
