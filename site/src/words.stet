// What the page says about the weather, the patches, the chores and the day's work.
import ./rules/chore { Chore, Job, Refusal }
import ./rules/condition { Condition }
import ./rules/field { Footfall }
import ./rules/harvest { Grade, fine_damage, fine_water, good_water, whole_damage }
import ./rules/layout { with_neighbors }
import ./rules/potato { Frost, Patch }
import ./rules/season { Outcome, Tally }
import ./rules/weather { Sky, Weather }

pub fn outlook(weather: Weather) -> Text {
  "{weather.frost.label}, then {weather.sky.label.lower_ascii()}"
}

pub table about_frost(frost: Frost) -> Str {
  :light => "The cold doesn't reach the large potatoes tonight."
  :hard  => "Every potato freezes right through tonight."
}

pub table about_sky(sky: Sky) -> Str {
  :clear  => "The sun will thaw the field from left to right."
  :clouds => "Patches will thaw slowly while a cloud is over them."
  :haze   => "The sun will be weak, so the thaw will come late."
  :wind   => "Whatever you wring out early will dry twice as fast."
  :shower => "Rain at 12:30 will wet whatever has no cloth."
}

pub fn advice(condition: Condition) -> Text {
  match condition {
    :raw => "Never frozen. Walk on."
    :frozen(_) => "Still frozen. Wait for the sun."
    :nearly_soft(_) => "Nearly soft. Press now."
    :soft(steps) => "Soft! {steps.with_noun("step", "steps")} to go."
    :wrung => "Wrung out. Let it dry."
    :covered => "Under a cloth. Walk on."
  }
}

// The word that floats up from a step.
pub fn outcome(step: Outcome, footfall: Footfall) -> Text {
  match step {
    :good(0) => "Wrung out!"
    :good(_) | :forgiven => milliliters(footfall.squeezed)
    :bruised => "Bruised!"
    :cracked => "Cracked!"
    :crushed => "Crushed!"
  }
}

pub fn milliliters(milligrams: Int) -> Text { "{((milligrams + 500) / 1000).with_commas()} ml" }

pub fn report(tally: Tally) -> Text {
  harm = if tally.missteps == 0 {
    "no missteps"
  } else {
    tally.missteps.with_noun("misstep", "missteps")
  }

  "You trod out {milliliters(tally.squeezed)}, with {harm}."
}

pub fn chores_left(count: Int) -> Text {
  "{if count == 0 { "No chores" } else { count.with_noun("chore", "chores") }} left tonight"
}

// What to do next for a chore that's half picked.
pub fn prompt(job: Job, first: Patch?) -> Text {
  match (job, first) {
    (:swap, none) => "Pick two patches to swap."
    (:swap, some(patch)) => "Pick the patch to swap with {patch + 1}."
    (:ditch, _) => "Pick a patch to dig a ditch below."
    (:cloth, _) => "Pick a patch to cover, with its two neighbors."
  }
}

pub fn deed(chore: Chore) -> Text {
  match chore {
    :swap(a, b) => "the swap of {a + 1} and {b + 1}"
    :ditch(below) => "the ditch below {below + 1}"
    :cloth(middle) => {
      numbers = with_neighbors(middle).map(patch => patch + 1)
      "the cloth for {numbers[0]}, {numbers[1]} and {numbers[2]}"
    }
  }
}

pub table reason(refusal: Refusal) -> Str {
  :not_night     => "Chores are done only at night."
  :no_time       => "A night has time for only two chores."
  :same_patch    => "A swap needs two different patches."
  :nothing_below => "Patches 6 and 7 are the lowest, so they can't have a ditch."
  :has_ditch     => "That patch already has a ditch."
  :no_shower     => "A cloth can be laid out only on the night before the shower."
  :nothing_new   => "That cloth would cover nothing new."
}

pub fn limits(grade: Grade) -> Text {
  match grade {
    :fine => "water ≤ {fine_water}%, damage ≤ {fine_damage}%"
    :good => "water ≤ {good_water}%, damage ≤ {whole_damage}%"
    :damp => "water over {good_water}%"
    :broken => "damage over {whole_damage}%"
  }
}

pub table verdict(score: Int) -> Str {
  90..=100 => "It will keep for ten years"
  75..=89  => "Chuño to be proud of"
  50..=74  => "Enough to see out the winter"
  25..=49  => "A thin year for soup"
  else     => "The llamas will eat well"
}

expect report(Tally { squeezed: 1_234_500, missteps: 1 })
  == "You trod out 1,235 ml, with 1 misstep."

expect report(Tally {}) == "You trod out 0 ml, with no missteps."
expect outcome(:good(1), Footfall { squeezed: 27_328, soaked: 6832, harmed: 0 }) == "27 ml"
expect outcome(:cracked, Footfall { squeezed: 27_328, soaked: 0, harmed: 1 }) == "Cracked!"
expect outcome(:forgiven, Footfall { squeezed: 48_896, soaked: 0, harmed: 0 }) == "49 ml"
expect outcome(:good(0), Footfall { squeezed: 27_328, soaked: 0, harmed: 0 }) == "Wrung out!"
expect outcome(:crushed, Footfall { squeezed: 900, soaked: 0, harmed: 1 }) == "Crushed!"
expect outcome(:bruised, Footfall { squeezed: 0, soaked: 0, harmed: 15 }) == "Bruised!"
