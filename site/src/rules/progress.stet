// How far the player has got, with their best scores and their settings.
import json { Json }
import ./season { Number, last_number }

pub type Progress {
  season: Number = 1,
  // The best score in each season that has been finished.
  best: Map<Int, Int> = Map(),
  pub readonly is_slow: Bool = false,
  pub readonly has_sound: Bool = true,
}
  claim every method { loses_nothing(old self, self) }

pub Progress is Json

// Whether no best score is lower or gone, and the furthest season is no nearer.
spec fn loses_nothing(before: Progress, after: Progress) -> Bool {
  after.furthest() >= before.furthest() and every number: Number {
    if before.best_in(number) is some(was) { after.best_in(number) is some(now) and now >= was }
  }
}

pub fn Progress.new() -> Progress { Progress {} }

pub fn Progress.best_in(self, number: Number) -> Int? { @best.get(number) }

// An earlier page moved `season` on only at Next season, and back to 1 after the last, so the
// scores count too.
pub fn Progress.furthest(self) -> Number {
  claim result >= @season and every finished, _ in @best { result >= reached_by(finished) }
  claim result == @season or any finished, _ in @best { result == reached_by(finished) }

  var furthest = @season
  for finished, _ in @best { furthest = max(furthest, reached_by(finished)) }
  furthest
}

fn reached_by(finished: Int) -> Number {
  if 1 <= finished <= last_number { min(finished + 1, last_number) } else { 1 }
}

pub fn Progress.finish(edit self, number: Number, score: Int) {
  claim @furthest() == max(old @furthest(), min(number + 1, 9999))
  claim @best_in(number) == max(score, old @best_in(number) else 0)
  claim every other: Number { other == number or @best_in(other) == old @best_in(other) }
  claim (@is_slow, @has_sound) == old (@is_slow, @has_sound)

  @best[number] = max(score, @best.get(number) else 0)
  @season = max(@season, reached_by(number))
}

pub fn Progress.toggle_sound(edit self) { @has_sound = not @has_sound }

pub fn Progress.toggle_slow(edit self) { @is_slow = not @is_slow }
