// The progress and the settings that the browser remembers between visits.
import json
import storage
import ./rules/progress { Change, Progress }
import ./rules/season { Number }

const storage_key = "frost-sun-footsteps"

live slot = storage.slot(storage_key, Progress())

// This tab's changes that storage hasn't taken yet.
var unsaved = List<Change>()

pub live furthest = @slot.value.furthest()
pub live is_slow = @slot.value.is_slow
pub live has_sound = @slot.value.has_sound

pub fn best_in(number: Number) -> Int? { @slot.value.best_in(number) }

pub fn finish(number: Number, score: Int) { record(:score(number, score)) }

pub fn toggle_sound() { record(:sound(not @has_sound)) }

pub fn toggle_slow() { record(:slow(not @is_slow)) }

fn record(change: Change) {
  @unsaved.push(change)
  catch_up()
}

// Tries to save whatever hasn't been saved.
pub fn catch_up() {
  if @unsaved.is_empty() { return }
  changes = @unsaved
  if @slot.has_failed {
    // A slot that has failed doesn't hear other tabs, and its `change` won't save over their work.
    var latest = read_latest() else copy @slot.value
    latest.apply(changes)
    @slot.set(latest)
  } else {
    @slot.change(it => it.apply(changes))
  }

  if not @slot.has_failed { @unsaved.clear() }
}

fn read_latest() -> Progress? {
  json.try_decode<Progress>(try Storage.get(:local, storage_key))
}
