// The progress and the settings that the browser remembers between visits.
import storage
import ./rules/progress { Progress }
import ./rules/season { Number }

live slot = storage.slot("frost-sun-footsteps", Progress())

pub live furthest = @slot.value.furthest()
pub live is_slow = @slot.value.is_slow
pub live has_sound = @slot.value.has_sound

pub fn best_in(number: Number) -> Int? { @slot.value.best_in(number) }

pub fn finish(number: Number, score: Int) { @slot.change(it => it.finish(number, score)) }

pub fn toggle_sound() { @slot.change(it => it.toggle_sound()) }

pub fn toggle_slow() { @slot.change(it => it.toggle_slow()) }
