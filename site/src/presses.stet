// Whether a press counts, by key, mouse or finger. That's all decided here.
//
// - In play, Space, the Step button and the field each tread or gather. A key that's held down
//   does so once, and only a mouse's main button counts.
// - Between spells of play, Space presses whichever button has the focus.
// - The second half of a double press does nothing, if the first began a day, went on from a pause,
//   started a season or gathered the last patch.
// - In the dusk, from sunset until it's dark, Space does nothing and the day can't be begun, since
//   the player may still be treading.
import browser
import ./game
import ./keys
import ./picking
import ./rules/season { Number }

const double_press_time = 500ms

pub live is_dark = game.season.stage == :night and game.animation.night == 1.0
live is_dusk = game.season.stage == :night and not @is_dark

// STARTS. Every button or key that starts something calls one of these, and not the game's own.

pub fn begin_day() {
  if not @is_dark { return }
  note_start()
  game.begin_day()
}

pub fn go_on() {
  note_start()
  game.go_on()
}

pub fn start_season(number: Number) {
  note_start()
  game.start(number)
}

// If Enter or Space led to this start, more of that key would be the rest of a double press.
fn note_start() {
  if @acting_key is some(key) { @started_at[key] = Clock.monotonic() }
}

// KEYS. The window hears each one first, and stops it if it's a stray. Any other goes on to the
// button that has the focus, and to `run_shortcut`.

// The Enter or Space that the page is acting on. It's none once a pointer or another key has acted.
var acting_key: Text? = none

// When each key last started something.
var started_at = Map<Text, MonotonicTime>()

// A stray does nothing for as long as it's held, or as it comes up.
var held_strays = Set<Text>()

// This listens on the window, since a key that's pressed in a dialog never reaches the page.
pub fn listen() {
  window.on_keydown(event => key_down(event), capture: true)
  window.on_keyup(event => key_up(event), capture: true)
  window.on_pointerup(_ => @acting_key = none, capture: true)
}

fn key_down(event: KeyboardEvent) {
  if not event.repeat { @held_strays.swap_remove(event.key) }
  if is_stray(event) { @held_strays.add(event.key) }
  if @held_strays.has(event.key) { stop(event) } else { let_through(event) }
}

// Space presses a button as it comes up, and in some browsers even if it went to a step.
fn key_up(event: KeyboardEvent) {
  if @held_strays.swap_remove(event.key) or is_stray(event) { return stop(event) }
  let_through(event)
  if event.key == " " and game.is_playing and is_inside(event, "main") { event.prevent_default() }
}

fn is_stray(event: KeyboardEvent) -> Bool {
  is_late_step = event.key == " " and @is_dusk and not is_inside(event, "dialog")
  is_second_half =
    @started_at.get(event.key) is some(start) and Clock.monotonic() - start < double_press_time
  is_late_step or is_second_half
}

fn is_inside(event: KeyboardEvent, tag: Str) -> Bool {
  event.target_element?.closest(tag) is not none
}

fn stop(event: KeyboardEvent) {
  event.prevent_default()
  event.stop_immediate_propagation()
}

fn let_through(event: KeyboardEvent) {
  @acting_key = if event.key is "Enter" | " " { event.key } else { none }
}

pub fn run_shortcut(event: KeyEvent) {
  is_for_button = event.key == " " and not game.is_playing and not event.target_is_self
  if is_for_button and not event.repeat { return }

  action = keys.take_action(event) else return

  // A key that's held down would trample a patch in a moment.
  if event.repeat { return }
  match action {
    :press if game.is_playing => game.press()
    :press => begin_day()
    :turn => game.turn()
    :rest => game.toggle_rest()
    :pause if game.is_paused => go_on()
    :pause => game.pause()
    :drop => picking.drop()
  }
}

// An Enter that's held down on a chore would go on to pick patches by itself.
pub fn enter_on_chores(event: KeyEvent) {
  if event.repeat { event.prevent_default() }
}

// THE MOUSE AND FINGERS. Stet's page drops the click of a double press whose first half put another
// button in that place. These deal with the presses that don't wait for a click.

// The field never scrolls, so a finger acts as it goes down there, like a mouse.
pub fn down_on_field(event: PointerEvent) {
  if event.button == 0 { game.press() }
}

// Timing matters, so a mouse acts as it goes down. A finger or a pen may be about to scroll the
// panel, so it acts as it lifts, and the browser cancels it if it does scroll.
//
// A press may also be the second half of a double press on the button that was in this place, or a
// touch that stops the panel. Neither of those gets a click, so at such times this waits for one.
pub view PressButton(children: view()) {
  var is_new = true
  var waits_for_click = true
  var fingers = Set<Int>()

  task settle {
    await sleep(double_press_time)
    @is_new = false
  }

  fn go_down(event: PointerEvent) {
    can_scroll = event.touch or event.pen
    @waits_for_click = event.button != 0 or @is_new or (can_scroll and note_scroll.running)
    if @waits_for_click { return }
    if can_scroll { @fingers.add(event.id) } else { press_without_click() }
  }

  // A click that has no count came from the keyboard or a screen reader.
  <button
    class="primary big"
    autofocus
    on.pointerdown={go_down(event)}
    on.pointerup={if @fingers.swap_remove(event.id) { press_without_click() }}
    on.pointercancel={@fingers.swap_remove(event.id)}
    on.click={if event.click_count == 0 or @waits_for_click { game.press() }}
  >
    children()
  </button>
}

// This runs while the panel is moving. It may glide on after a swipe, until a finger stops it.
pub action note_scroll() {
  restart if running

  await sleep(100ms)
}

// If this gathers the last patch, the button goes before its click. The page then can't see that a
// double press has begun, so Next season has to wait for as long as a second half may come.
fn press_without_click() {
  game.press()
  if game.season.is_over() { hold_off_next_season() }
}

action hold_off_next_season() {
  restart if running

  await sleep(double_press_time)
}

pub live is_next_season_held_off = hold_off_next_season.running
