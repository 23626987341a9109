import ./potato { Spot }

test "a patch is soft once its largest potato is, and until its water is out" {
  spot = Spot { x: -700, y: 0 }
  var field = Field([Potato(25, 9, spot), Potato(50, 9, spot), Potato(80, 8, spot)])
  field.freeze(:light)
  expect (condition_of(field, 9), condition_of(field, 8)) == (:frozen(0), :raw)

  // The sun arrives at minute 86, and the larger potato needs 100 minutes of it.
  for minute in 0..161 { field.pass_minute(minute, :clear) }
  expect condition_of(field, 9) == :frozen(75)
  for minute in 161..186 { field.pass_minute(minute, :clear) }
  expect condition_of(field, 9) == :soft(2)
  _ = field.tread(9)
  expect condition_of(field, 9) == :soft(1)
  _ = field.tread(9)
  expect (condition_of(field, 9), condition_of(field, 8)) == (:wrung, :raw)
}
