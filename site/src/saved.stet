// What the browser remembers between visits. A season in progress isn't kept.
import json { Json }
import storage
import ./rules/season { Number }

pub data Saved {
  season: Number = 1,
  // The best score in each season that has been finished.
  best: Map<Int, Int> = Map(),
  is_gentle: Bool = false,
}

Saved is Json

live slot = storage.slot("frost-sun-footsteps", Saved {})

pub live season = @slot.value.season
pub live is_gentle = @slot.value.is_gentle

pub fn best_in(number: Number) -> Int? { @slot.value.best.get(number) }

pub fn set_season(number: Number) { @slot.change(it => it.season = number) }

pub fn record(number: Number, score: Int) {
  @slot.change(it => it.best[number] = max(score, it.best.get(number) else 0))
}

pub fn toggle_gentle() { @slot.change(it => it.is_gentle = not it.is_gentle) }
