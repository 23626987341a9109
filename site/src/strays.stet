// Stray presses of Enter and Space, which are stopped before any button or shortcut gets them.
import browser
import ./game

pub const double_press_time = 500ms

// The Enter or Space that the page is acting on. It's none once a pointer or another key has acted.
var acting: Text? = none

// When each key last began a day, went on from a pause or started a season.
var started_at = Map<Text, MonotonicTime>()

// A stray press does nothing for as long as it's held, or as it comes up.
var held = Set<Text>()

// This listens on the window, since a key that's pressed in a dialog never reaches the page.
pub fn listen() {
  window.on_keydown(event => key_down(event), capture: true)
  window.on_keyup(event => key_up(event), capture: true)
  window.on_pointerup(_ => @acting = none, capture: true)
}

// If Enter or Space led to this start, more of that key would be the rest of a double press.
pub fn note_start() {
  if @acting is some(key) { @started_at[key] = Clock.monotonic() }
}

fn is_stray(event: KeyboardEvent) -> Bool { is_double_press(event) or is_late_step(event) }

fn is_late_step(event: KeyboardEvent) -> Bool {
  event.key == " " and game.is_dusk and event.target_element?.closest("dialog") is none
}

fn is_double_press(event: KeyboardEvent) -> Bool {
  @started_at.get(event.key) is some(start) and Clock.monotonic() - start < double_press_time
}

fn key_down(event: KeyboardEvent) {
  if not event.repeat { @held.swap_remove(event.key) }
  if is_stray(event) { @held.add(event.key) }
  if @held.has(event.key) { stop(event) } else { let_through(event) }
}

// Space presses a button as it comes up.
fn key_up(event: KeyboardEvent) {
  if @held.swap_remove(event.key) or is_stray(event) { stop(event) } else { let_through(event) }
}

fn stop(event: KeyboardEvent) {
  event.prevent_default()
  event.stop_immediate_propagation()
}

fn let_through(event: KeyboardEvent) {
  @acting = if event.key is "Enter" | " " { event.key } else { none }
}
