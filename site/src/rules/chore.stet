// What can be done to the field by night.
import ./potato { Patch }

pub const chores_a_night = 2

pub type Chore = swap(Patch, Patch) | ditch(below: Patch) | cloth(middle: Patch)

// A kind of chore, before its patches are picked.
pub table Job | label: Str {
  swap        | "Swap"
  ditch       | "Ditch"
  cloth       | "Cloth"
}

pub fn Chore.job(self) -> Job {
  match self {
    :swap(_, _) => :swap
    :ditch(_) => :ditch
    :cloth(_) => :cloth
  }
}

// Why a chore can't be done.
pub type Refusal =
  | not_night
  | no_time
  | same_patch
  | nothing_below
  | has_ditch
  | no_shower
  | nothing_new
