fn spread_by(seed: u32) -> List<Potato> {
  var rng = random.new(seed)
  spread(edit rng)
}

test "each patch has fifteen potatoes, which lie inside it" (seed: u32) {
  potatoes = spread_by(seed)
  for patch in 0..patch_count { expect potatoes.count(potato => potato.patch == patch) == 15 }
  for potato in potatoes {
    (x, y) = (F64(potato.spot.x), F64(potato.spot.y))
    expect inner_radius < x.hypot(y) < outer_radius
    expect (x.atan2(-y).floor_mod(tau) / tau * 12.0).floor() == F64(potato.patch)
  }
}

test "every patch is listed in the same order, a row at a time and clockwise" (seed: u32) {
  for patch in spread_by(seed).chunks(patch_size) {
    var at = 0
    for (radius, count) in rows {
      spots = patch[at..at + count].map(it => (F64(it.spot.x), F64(it.spot.y)))
      angles = spots.map(((x, y)) => x.atan2(-y).floor_mod(tau))
      expect spots.all(((x, y)) => (x.hypot(y) - radius).abs() < 25.0)
      for i in 1..count { expect angles[i - 1] < angles[i] }
      at += count
    }
  }
}

test "water runs to a patch that's really lower on the slope" {
  for patch in 0..patch_count {
    lower = downhill(patch) else continue
    expect angle_of(lower).cos() < angle_of(patch).cos() - 0.1
  }

  expect [0, 5, 6, 11].map(patch => downhill(patch)) == [some(1), none, none, some(10)]
}
