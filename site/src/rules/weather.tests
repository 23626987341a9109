test "every season starts gently, and has three hard frosts and every sky" (seed: u32) {
  var rng = random.new(seed)
  days = forecast(edit rng)
  expect days[0] == Weather { frost: :light, sky: :clear }
  expect days.count(day => day.frost == :hard) == 3
  for sky in Sky.all { expect days.any(day => day.sky == sky) }
}
