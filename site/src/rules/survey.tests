import ./helpers { tread_on }
import ./potato { Potato, Spot }
import ./season { Number, Season }

test "a patch's figures are its own, go by weight, and are rounded up" {
  spot = Spot { x: 0, y: 0 }
  var broken = Potato(70, 2, spot), wet = Potato(90, 2, spot)
  for _ in 0..7 { _ = tread_on(edit broken) }
  _ = wet.soak(1300)
  field = Field([Potato(25, 1, spot), broken, wet, Potato(80, 2, spot)])

  // It has 1.3 grams more than its 192, and 56 points of damage among three.
  expect survey_of(field, 2)
    == Survey { kind: :large, water_percent: 101, damage_percent: 19, counts: [0, 0, 2, 1] }
  expect survey_of(field, 1)
    == Survey { kind: :small, water_percent: 100, damage_percent: 0, counts: [0, 0, 1, 0] }
}

test "every potato is of the size that's given for its patch" (number: Number) {
  field = Season(number).field
  for potato in field.potatoes {
    kind = survey_of(field, potato.patch).kind
    expect kind.lightest <= potato.grams <= kind.heaviest
  }
}
