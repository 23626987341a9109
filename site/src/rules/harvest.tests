import ./helpers { tread_on }
import ./potato { Spot }

// A potato that's trodden out after some hard frosts, and then crushed some more times.
fn worked(patch: Patch, frosts: Int, missteps: Int) -> Potato {
  var potato = Potato(20, patch, Spot { x: 0, y: 0 })
  for _ in 0..frosts {
    potato.freeze(:hard)
    while potato.state() == :frozen { potato.bask(10, false) }
    while potato.steps_left() > 0 { _ = tread_on(edit potato) }
  }

  for _ in 0..missteps { _ = tread_on(edit potato) }
  potato
}

fn sizes(harvest: Harvest) -> List<Int> { Grade.all.map(grade => Int(harvest.sack(grade).size)) }

test "a potato at a sack's limit goes in it" {
  expect [grade_for(15, 12), grade_for(16, 12), grade_for(15, 13)] == [:fine, :good, :good]
  expect [grade_for(40, 50), grade_for(41, 50), grade_for(0, 51)] == [:good, :damp, :broken]
  expect grade_for(120, 100) == :broken
}

test "each patch goes into the sacks once, and the score is their average worth" {
  var harvest =
    Harvest([worked(0, 4, 0), worked(0, 3, 0), worked(0, 4, 3), worked(5, 1, 0), worked(11, 4, 9)])
  expect sizes(harvest) == [0, 0, 0, 0] and harvest.score() == 0

  expect harvest.gather(0) and not harvest.gather(0)
  expect sizes(harvest) == [1, 2, 0, 0] and harvest.on_the_ground().size == 2
  expect not harvest.is_finished()

  for patch in 1..patch_count { expect harvest.gather(patch) }
  expect harvest.is_finished() and sizes(harvest) == [1, 2, 1, 1]
  expect harvest.score() == (100 + 60 + 60 + 10 + 0) / 5
}
