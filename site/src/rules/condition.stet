// What the player is told about a patch.
import ./field { Field }
import ./potato { Patch, Percent, Potato }

pub type Condition =
  | raw
  // The progress is that of the potato that's furthest from thawing.
  | frozen(progress: Percent)
  // It's frozen, but so nearly thawed that a press is forgiven. That's by day, so only a season
  // gives this.
  | nearly_soft(progress: Percent)
  | soft(steps: Int)
  | wrung
  // It's raining, and a cloth is over it. That takes the time of day, so only a season gives this.
  | covered

pub fn condition_of(field: Field, patch: Patch) -> Condition {
  spec is_any_raw = any it in field.potatoes { it.patch == patch and not it.has_frozen }
  spec is_any_frozen = any it in field.potatoes { it.patch == patch and it.state() == :frozen }
  spec is_any_spent = any it in field.potatoes { it.patch == patch and it.loose == 0 }
  spec is_bare = every it in field.potatoes { it.patch != patch }

  // One potato that a step would harm is enough to warn of, and only such a potato is.
  claim (result == :raw) == is_any_raw
  claim (result is :frozen(_)) == (is_any_frozen and not is_any_raw)
  claim (result == :wrung) == ((is_any_spent or is_bare) and not is_any_raw and not is_any_frozen)
  claim (result is :soft(_)) == not (is_any_raw or is_any_frozen or is_any_spent or is_bare)

  // Every potato in a soft patch has at least that many steps to give, and one has no more.
  claim if result is :soft(steps) {
    steps > 0 and every it in field.potatoes { it.patch != patch or it.steps_left() >= steps }
  }

  claim if result is :soft(steps) {
    any it in field.potatoes { it.patch == patch and it.steps_left() == steps }
  }

  // No potato is further from thawing than the progress says, and one is just that far.
  claim if result is :frozen(progress) {
    progress < 100
      and every it in field.potatoes { it.patch != patch or 5 * it.sun >= progress * it.grams }
  }

  claim if result is :frozen(progress) {
    any it in field.potatoes { it.patch == patch and thaw_progress(it) == progress }
  }

  potatoes = field.patch(patch)
  if potatoes.any(it => it.state() == :raw) { return :raw }
  if potatoes.filter_map(thaw_progress).min() is some(least) { return :frozen(least) }
  steps = potatoes.map(it => it.steps_left()).min() else 0
  if steps > 0 { :soft(steps) } else { :wrung }
}

// This is none unless the potato is frozen.
pub fn thaw_progress(potato: Potato) -> Percent? {
  claim (result is not none) == (potato.state() == :frozen)
  claim if result is some(percent) {
    percent * potato.grams <= 5 * potato.sun < (percent + 1) * potato.grams
  }

  if potato.state() == :frozen { 100 * potato.sun / potato.sun_to_thaw() } else { none }
}

// Someone who steps only where the page says that it's soft never harms a potato.
pub proof fn a_soft_patch_is_safe(field: Field, patch: Patch) {
  require condition_of(field, patch) is :soft(_)

  claim if trodden(field, patch) returns after {
    every i, was in field.potatoes { after.potatoes[i].damage == was.damage }
  }
}

// The badge counts down by one with each step, so its number is just how many are safe.
pub proof fn a_soft_patch_counts_down(field: Field, patch: Patch, steps: Int) {
  require condition_of(field, patch) == :soft(steps)

  claim if trodden(field, patch) returns after {
    condition_of(after, patch) == if steps == 1 { Condition.wrung } else { :soft(steps - 1) }
  }
}

// No warning is a false alarm: a step on any other patch finds a potato to harm.
pub proof fn any_other_patch_is_harmed(field: Field, patch: Patch) {
  require condition_of(field, patch) is not :soft(_)
  require any it in field.potatoes { it.patch == patch }

  claim if trodden(field, patch) returns after {
    any i, was in field.potatoes {
      was.patch == patch and (after.potatoes[i].damage > was.damage or was.damage == 100)
    }
  }
}

fn trodden(take field: Field, patch: Patch) -> Field {
  _ = field.tread(patch)
  field
}
