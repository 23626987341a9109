// What the browser remembers between visits. A season in progress isn't kept.
import json { Json }
import storage
import ./rules/season { Number }

pub data Saved {
  season: Number = 1,
  // The best score in each season that has been finished.
  best: Map<Int, Int> = Map(),
  is_slow: Bool = false,
  has_sound: Bool = true,
}

Saved is Json

live slot = storage.slot("frost-sun-footsteps", Saved {})

pub live season = @slot.value.season
pub live is_slow = @slot.value.is_slow
pub live has_sound = @slot.value.has_sound

pub fn best_in(number: Number) -> Int? { @slot.value.best.get(number) }

// Another tab may already have gone further, and then its season is the one to keep.
pub fn move_on(finished: Number, next: Number) {
  @slot.change(it => if it.season <= finished { it.season = next })
}

pub fn record(number: Number, score: Int) {
  @slot.change(it => it.best[number] = max(score, it.best.get(number) else 0))
}

pub fn toggle_sound() { @slot.change(it => it.has_sound = not it.has_sound) }

pub fn toggle_slow() { @slot.change(it => it.is_slow = not it.is_slow) }
