// The one season that survives a reload. It's stored apart from the player's progress, so that
// nothing else is lost if it can't be read.
import json { Json }
import page
import storage
import ./rules/season { Season, Sunset }

const storage_key = "frost-sun-footsteps-sunset"

// Two tabs can play alike, so each sunset has an id of its own.
data Kept { id: Text, sunset: Sunset }
Kept is Json

live slot = storage.slot<Kept?>(storage_key, none)

// The sunsets that this tab has opened on or kept. Any other is another tab's to drop.
var own_ids: List<Text> = if @slot.value is some(kept) { [kept.id] } else { [] }

// This is for when the page opens. It drops a season that can't be read.
pub fn take_up() -> Season? {
  if @slot.value is some(kept) and Season.resume(kept.sunset) is some(season) { return season }
  remove()
  none
}

pub fn keep(sunset: Sunset) {
  id = page.uuid()
  @own_ids.push(id)
  @slot.set(Kept { id, sunset })
}

pub fn drop() {
  // The slot doesn't know what other tabs have kept if this one was frozen, or its save failed.
  text = Storage.get(:local, storage_key) else return
  if json.try_decode<Kept>(text) is some(kept) and @own_ids.has(kept.id) { remove() }
}

fn remove() { _ = Storage.set(:local, storage_key, none) }
