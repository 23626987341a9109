import ./potato { Grams, Spot }

fn lying(grams: Grams, patch: Patch, x: Int) -> Potato { Potato(grams, patch, Spot { x, y: 0 }) }

fn morning(take potatoes: List<Potato>, frost: Frost, until: Minute) -> Field {
  var field = Field(potatoes)
  field.freeze(frost)
  for minute in 0..until { field.pass_minute(minute, :clear) }
  field
}

test "small potatoes thaw first, and the mountain's shadow delays even those" {
  crop = [lying(30, 9, -700), lying(80, 9, -700), lying(30, 3, 700)]

  // The sun reaches the west at minute 86, and the east at minute 286.
  expect morning(crop, :hard, 145).potatoes.map(it => it.state()) == [:frozen, :frozen, :frozen]
  expect morning(crop, :hard, 146).potatoes.map(it => it.state()) == [:thawed, :frozen, :frozen]
  expect morning(crop, :hard, 246).potatoes.map(it => it.state()) == [:thawed, :thawed, :frozen]
  expect morning(crop, :hard, 346).potatoes.map(it => it.state()) == [:thawed, :thawed, :thawed]
}

test "a step squeezes the thawed, and harms the frozen and the raw beside them" {
  var field = morning([lying(30, 6, -700), lying(60, 6, -700), lying(80, 6, -700)], :light, 146)
  expect field.tread(6) == Footfall { squeezed: 30 * 64, soaked: 0, harmed: 2 }
  expect field.potatoes.map(it => it.damage) == [0, 12, 8]

  // Of 136 grams of water, 1.92 have gone.
  expect (field.water_percent(), field.damage_percent()) == (99, 7)
}

test "a forgiven step squeezes the thawed, and leaves the frozen, the raw and the wrung alone" {
  crop = [lying(30, 9, -700), lying(60, 9, -700), lying(80, 9, -700), lying(40, 8, -700)]
  var field = morning(crop, :light, 146)
  spared = field.potatoes[1..3].list()
  for _ in 0..2 {
    expect field.tread_gently(9) == Footfall { squeezed: 1920, soaked: 480, harmed: 0 }
  }

  wrung = copy field
  expect field.tread_gently(9) == Footfall { squeezed: 0, soaked: 0, harmed: 0 }
  expect field == wrung and field.patch(9)[1..] == spared and field.damage_percent() == 0
}

test "a step on a potato that's past harming still counts against it" {
  var field = Field([lying(80, 6, 0), lying(80, 5, 0)])
  for _ in 0..12 { _ = field.tread(6) }
  expect field.potatoes.map(it => it.damage) == [96, 0]
  for _ in 0..2 {
    expect field.tread(6).harmed == 1
    expect field.potatoes.map(it => it.damage) == [100, 0]
  }
}

test "a quarter of a step's water soaks into the patch below, and none into the one above" {
  crop = [lying(30, 9, -700), lying(20, 8, -700), lying(60, 8, -700), lying(60, 10, -700)]
  var field = morning(crop, :hard, 146)
  before = field.potatoes.map(it => it.water)
  expect field.tread(9) == Footfall { squeezed: 1920, soaked: 480, harmed: 0 }
  expect [0, 1, 2, 3].map(i => field.potatoes[i].water - before[i]) == [-1920, 120, 360, 0]
}

test "a large patch below gets its whole quarter, though that's under a milligram for each gram" {
  var field = morning([lying(20, 9, -700)] + List.filled(4, lying(90, 8, -700)), :hard, 146)
  expect field.tread(9) == Footfall { squeezed: 1280, soaked: 320, harmed: 0 }
  expect field.patch(8).map(it => it.water - 90 * 800) == [80, 80, 80, 80]
}

test "a shower wets every potato" {
  var field = Field([lying(50, 0, 0), lying(100, 7, 0)])
  for minute in 0..720 { field.pass_minute(minute, :shower) }
  expect field.potatoes.map(it => it.water) == [43_000, 86_000]
}
