import ./potato { Spot }

test "a patch is soft once its largest potato is, and until its water is out" {
  spot = Spot { x: -700, y: 0 }
  var field = Field([Potato(25, 9, spot), Potato(50, 9, spot), Potato(80, 8, spot)])
  field.freeze(:light)
  expect (condition_of(field, 9), condition_of(field, 8)) == (:frozen(0), :raw)

  // The sun arrives at minute 86, and the larger potato needs 100 minutes of it.
  for minute in 0..161 { field.pass_minute(minute, :clear) }
  expect condition_of(field, 9) == :frozen(75)
  for minute in 161..186 { field.pass_minute(minute, :clear) }
  expect condition_of(field, 9) == :soft(2)
  _ = field.tread(9)
  expect condition_of(field, 9) == :soft(1)
  _ = field.tread(9)
  expect (condition_of(field, 9), condition_of(field, 8)) == (:wrung, :raw)
}

test "one raw potato outweighs a frozen one, and one frozen potato a thawed one" {
  spot = Spot { x: -700, y: 0 }
  var field =
    Field([Potato(25, 0, spot), Potato(60, 0, spot), Potato(60, 1, spot), Potato(61, 1, spot)])
  field.freeze(:light)
  for minute in 0..146 { field.pass_minute(minute, :clear) }
  expect field.potatoes.map(it => it.state()) == [:thawed, :frozen, :frozen, :raw]
  expect [0, 1, 2].map(patch => condition_of(field, patch)) == [Condition.frozen(50), :raw, :wrung]
}
