// Whole seasons. The tests of each part are beside it.
import ./harvest { Grade }

type Player = idle | careful | late | heavy_footed | stamping

// Plays a season, deciding four times a second whether to press.
fn play(number: Number, player: Player) -> Harvest {
  var season = Season(number), was_soft = false
  loop {
    if season.stage is :sorting(harvest) and harvest.is_finished() { return harvest }
    season.begin_day()
    is_soft = season.underfoot() is :soft(_)
    presses = match player {
      :idle => false
      :careful => is_soft
      :late => is_soft and season.minute > 480
      :heavy_footed => is_soft or was_soft
      :stamping => season.walker.pause == 0 and season.minute % 3 == 0
    }

    if presses or season.stage != :day { _ = season.press() }
    was_soft = is_soft
    _ = season.advance(250)
  }
}

test "care and good timing are what pay" {
  number = each(1, 2, 3)
  careful = play(number, :careful)
  expect careful.score() >= 70 and careful.crop.all(potato => potato.damage == 0)
  expect play(number, :late).score() < careful.score() - 20
  expect play(number, :heavy_footed).score() < careful.score() - 20
  expect play(number, :idle).sack(:damp).size == 180
  expect play(number, :stamping).sack(:broken).size > 150
}

type Move = wait(Elapsed) | press | turn | rest | begin

test "however it's played, all 180 potatoes end in the sacks" (number: Number, moves: List<Move>) {
  var season = Season(number)
  for move in moves {
    match move {
      :wait(ms) => _ = season.advance(ms)
      :press => _ = season.press()
      :turn => season.turn()
      :rest => season.toggle_rest()
      :begin => season.begin_day()
    }
  }

  while not season.is_over() {
    season.begin_day()
    _ = season.press()
    season.toggle_rest()
    _ = season.advance(1000)
    if season.stage != :day { _ = season.advance(200) }
  }

  :sorting(harvest) = season.stage else panic("the season is over")
  expect Grade.all.sum(grade => harvest.sack(grade).size) == 180
}
