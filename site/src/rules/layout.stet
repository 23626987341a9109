// How the crop is spread. It lies in a ring of patches, numbered clockwise from the top of the
// slope.
import math { tau }
import random
import ./potato { Grams, Patch, Potato, Spot, patch_count }

pub const inner_radius = 500.0
pub const outer_radius = 1000.0

// Each of a patch's rows, as its distance from the middle of the field and its number of potatoes.
const rows = [(575.0, 3), (692.0, 3), (809.0, 4), (926.0, 5)]
pub const patch_size = 15

// Potatoes of a kind are spread together, so that a patch thaws within about an hour.
pub table Kind | lightest: Grams | heaviest: Grams {
  small        | 22              | 38
  medium       | 42              | 60
  large        | 68              | 92
}

pub fn kind_of(grams: Int) -> Kind {
  claim every kind: Kind {
    if kind.lightest <= grams <= kind.heaviest { result == kind }
  }

  Kind.all.first_where(kind => grams <= kind.heaviest) else :large
}

// How many patches lie above this one, on its own side of the ring.
spec fn depth(patch: Patch) -> Int { min(patch, 11 - patch) }

// The patch that this one's water runs onto. From the lowest two, it runs off the field.
pub fn downhill(patch: Patch) -> Patch? {
  claim (result is none) == (depth(patch) == 5)
  claim if result is some(lower) {
    (lower - patch).abs() == 1 and depth(lower) == depth(patch) + 1
  }

  match patch {
    0..=4 => patch + 1
    5 | 6 => none
    else => patch - 1
  }
}

// A patch and its two neighbors in the ring.
pub fn with_neighbors(middle: Patch) -> List<Patch> {
  claim every patch: Patch { result.has(patch) == ((patch - middle).abs() is 0 | 1 | 11) }

  [(middle + patch_count - 1) % patch_count, middle, (middle + 1) % patch_count]
}

// The angle of a patch's middle, clockwise from the top.
pub fn angle_of(patch: Patch) -> F64 { (F64(patch) + 0.5) * tau / F64(patch_count) }

// A crop is listed a patch at a time, and each patch a row at a time, clockwise.
pub spec fn is_spread(potatoes: [Potato]) -> Bool {
  potatoes.size == 180 and every i, potato in potatoes { potato.patch == i / 15 }
}

pub fn spread(edit rng: random.Rng) -> List<Potato> {
  claim is_spread(result)
  claim every potato in result {
    not potato.has_frozen and potato.damage == 0 and potato.water == 800 * potato.grams
  }

  // Each quarter of the ring has one patch of each kind, so no season is much harder than another.
  var kinds = List<Kind>()
  for _ in 0..4 { kinds.append(rng.sample(Kind.all, 3)) }

  var potatoes = List<Potato>()
  for patch, kind in kinds {
    // Each patch adds fifteen of its own.
    invariant potatoes.size == 15 * patch and every i, potato in potatoes { potato.patch == i / 15 }

    for row, (radius, count) in rows {
      invariant potatoes.size == 15 * patch + rows[..row].sum(it => it.1)

      for place in 0..count {
        invariant every i, potato in potatoes { potato.patch == i / 15 }

        across = (F64(place) + 0.5) / F64(count) - 0.5
        spot = scatter(angle_of(patch) + across * 0.45, radius, edit rng)
        potatoes.push(Potato(rng.between(kind.lightest, kind.heaviest), patch, spot))
      }
    }
  }

  potatoes
}

fn scatter(angle: F64, radius: F64, edit rng: random.Rng) -> Spot {
  x = radius * angle.sin() + 20.0 * (rng.float() - 0.5)
  y = -radius * angle.cos() + 36.0 * (rng.float() - 0.5)
  Spot { x: x.to_int_clamped(-1000, 1000), y: y.to_int_clamped(-1000, 1000) }
}
