test "finishing a season reaches the next, up to the last" {
  var progress = Progress()
  for (number, score, furthest) in [
    (1, 10, 2), (2, 0, 3), (1, 5, 3), (9999, 70, 9999), (1, 64, 9999),
  ] {
    progress.finish(number, score)
    expect progress.furthest() == furthest
  }

  expect [1, 2, 3].map(number => progress.best_in(number)) == [some(64), some(0), none]
}

test "what the earlier page saved still opens, and a season that it finished reaches the next" {
  (text, furthest) = each(
    (`{}`, 1),
    (`{"season":7,"best":[[1,64],[6,80]]}`, 7),
    (`{"season":6,"best":[[1,64],[6,80]],"is_slow":true,"has_sound":false}`, 7),
    (`{"season":1,"best":[[9999,10]]}`, 9999),
  )
  expect json.decode<Progress>(text).furthest() == furthest
}
