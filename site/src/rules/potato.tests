import ./helpers { tread_on }

fn fresh(grams: Grams) -> Potato { Potato(grams, 0, Spot { x: 0, y: 0 }) }

fn after_frost(grams: Grams, frost: Frost, sunny_minutes: Int) -> Potato {
  var potato = fresh(grams)
  potato.freeze(frost)
  for _ in 0..sunny_minutes { potato.bask(10, false) }
  potato
}

test "a potato takes two minutes of full sun for each gram to thaw" {
  expect after_frost(30, :hard, 59).state() == :frozen
  expect after_frost(30, :hard, 60).state() == :thawed
  expect after_frost(80, :hard, 159).state() == :frozen
  expect after_frost(80, :hard, 160).state() == :thawed
}

test "a light frost leaves large potatoes raw, however much sun follows" {
  expect after_frost(60, :light, 0).state() == :frozen
  expect after_frost(61, :light, 500).state() == :raw
  expect after_frost(61, :light, 500).water_percent() == 100
}

test "a hard frost gives three steps of water, and a fourth step crushes" {
  var potato = after_frost(50, :hard, 100)
  expect potato.steps_left() == 3
  for _ in 0..3 { expect tread_on(edit potato) == 3200 }
  expect (potato.water_percent(), potato.damage) == (76, 0)
  expect tread_on(edit potato) == 0
  expect (potato.water_percent(), potato.damage) == (76, 6)
}

test "a step cracks a frozen potato and bruises a raw one, even if it's wet" {
  var frozen = after_frost(50, :hard, 99), raw = fresh(50)
  expect raw.soak(2000) == 2000
  expect tread_on(edit frozen) == 0 and tread_on(edit raw) == 0
  expect (frozen.damage, raw.damage) == (12, 8)
}

test "water that wasn't trodden out before the next frost is no longer loose" {
  var potato = after_frost(50, :hard, 100)
  potato.freeze(:light)
  expect (potato.water, potato.loose) == (40_000, 6400)
}

test "a potato dries faster once it's wrung out, and faster still in the wind" {
  var wet = after_frost(50, :light, 100), wrung = after_frost(50, :light, 100)
  while wrung.steps_left() > 0 { _ = tread_on(edit wrung) }
  var windswept = copy wrung
  wet.bask(10, false)
  wrung.bask(10, false)
  windswept.bask(10, true)
  expect (40_000 - wet.water, 33_600 - wrung.water, 33_600 - windswept.water) == (3, 11, 22)
}
