// What the player is told about a patch.
import ./field { Field }
import ./potato { Patch, Percent, Potato }

pub type Condition =
  | raw
  // The progress is that of the potato that's furthest from thawing.
  | frozen(progress: Percent)
  | soft(steps: Int)
  | wrung

pub fn condition_of(field: Field, patch: Patch) -> Condition {
  // A patch is only called soft if every potato in it has at least that many steps to give.
  claim if result is :soft(steps) {
    steps > 0 and every it in field.potatoes { it.patch != patch or it.steps_left() >= steps }
  }

  potatoes = field.patch(patch)
  if potatoes.any(it => it.state() == :raw) { return :raw }
  if potatoes.filter_map(thaw_progress).min() is some(least) { return :frozen(least) }
  steps = potatoes.map(it => it.steps_left()).min() else 0
  if steps > 0 { :soft(steps) } else { :wrung }
}

// This is none unless the potato is frozen.
pub fn thaw_progress(potato: Potato) -> Percent? {
  if potato.state() == :frozen { 100 * potato.sun / potato.sun_to_thaw() } else { none }
}

// Someone who steps only where the page says that it's soft never harms a potato.
pub proof fn a_soft_patch_is_safe(field: Field, patch: Patch) {
  require condition_of(field, patch) is :soft(_)

  claim if trodden(field, patch) returns after {
    every i, was in field.potatoes { after.potatoes[i].damage == was.damage }
  }
}

fn trodden(take field: Field, patch: Patch) -> Field {
  _ = field.tread(patch)
  field
}
