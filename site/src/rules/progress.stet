// How far the player has got, with their best scores and their settings.
import json { Json }
import ./season { Number, last_number }

pub type Progress {
  season: Number = 1,
  // The best score in each season that has been finished.
  best: Map<Int, Int> = Map(),
  pub readonly is_slow: Bool = false,
  pub readonly has_sound: Bool = true,
}
  claim every method { loses_nothing(old self, self) }

pub Progress is Json

// Whether no best score is lower or gone, and the furthest season is no nearer.
spec fn loses_nothing(before: Progress, after: Progress) -> Bool {
  after.furthest() >= before.furthest() and every number: Number {
    if before.best_in(number) is some(was) { after.best_in(number) is some(now) and now >= was }
  }
}

pub fn Progress.new() -> Progress { Progress {} }

pub fn Progress.best_in(self, number: Number) -> Int? { @best.get(number) }

// An earlier page moved `season` on only at Next season, and back to 1 after the last, so the
// scores count too.
pub fn Progress.furthest(self) -> Number {
  claim result >= @season and every finished, _ in @best { result >= reached_by(finished) }
  claim result == @season or any finished, _ in @best { result == reached_by(finished) }

  var furthest = @season
  for finished, _ in @best { furthest = max(furthest, reached_by(finished)) }
  furthest
}

fn reached_by(finished: Int) -> Number {
  if 1 <= finished <= last_number { min(finished + 1, last_number) } else { 1 }
}

pub fn Progress.finish(edit self, number: Number, score: Int) {
  claim @furthest() == max(old @furthest(), min(number + 1, 9999))
  claim @best_in(number) == max(score, old @best_in(number) else 0)
  claim every other: Number { other == number or @best_in(other) == old @best_in(other) }
  claim (@is_slow, @has_sound) == old (@is_slow, @has_sound)

  @best[number] = max(score, @best.get(number) else 0)
  @season = max(@season, reached_by(number))
}

// Making one of these a second time changes nothing more, so a save can be tried again.
pub type Change = score(number: Number, score: Int) | sound(is_on: Bool) | slow(is_on: Bool)

pub fn Progress.apply(edit self, changes: [Change]) {
  claim every change in changes { has_earned(self, change) }

  for change in changes {
    match change {
      :score(number, score) => @finish(number, score)
      :sound(is_on) => @has_sound = is_on
      :slow(is_on) => @is_slow = is_on
    }
  }
}

// Whether a score or a better one is there, with the season that it reached.
spec fn has_earned(progress: Progress, change: Change) -> Bool {
  if change is :score(number, score) {
    progress.best_in(number) is some(best)
      and best >= score
      and progress.furthest() >= min(number + 1, 9999)
  }
}
