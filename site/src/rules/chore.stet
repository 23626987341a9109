// What can be done to the field by night.
import ./potato { Patch }

pub const chores_a_night = 2

pub type Chore = swap(Patch, Patch) | ditch(below: Patch) | cloth(middle: Patch)

// Why a chore can't be done.
pub type Refusal =
  | not_night
  | no_time
  | same_patch
  | nothing_below
  | has_ditch
  | no_shower
  | nothing_new
