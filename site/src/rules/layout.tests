fn spread_by(seed: u32) -> List<Potato> {
  var rng = random.new(seed)
  spread(edit rng)
}

test "each patch has fifteen potatoes, which lie inside it" (seed: u32) {
  potatoes = spread_by(seed)
  for patch in 0..patch_count { expect potatoes.count(potato => potato.patch == patch) == 15 }
  for potato in potatoes {
    (x, y) = (F64(potato.spot.x), F64(potato.spot.y))
    expect inner_radius < x.hypot(y) < outer_radius
    expect (x.atan2(-y).floor_mod(tau) / tau * 12.0).floor() == F64(potato.patch)
  }
}

test "water runs to a patch that's really lower on the slope" {
  for patch in 0..patch_count {
    lower = downhill(patch) else continue
    expect angle_of(lower).cos() < angle_of(patch).cos() - 0.1
  }

  expect [0, 5, 6, 11].map(patch => downhill(patch)) == [some(1), none, none, some(10)]
}
