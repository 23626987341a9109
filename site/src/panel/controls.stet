import icons { Icon }
import ../game
import ../strays { double_press_time }

// The buttons that steer the walker. The children go between Turn and Pause.
pub view Controls(verb: Str, children: view()) {
  if game.is_paused {
    <button class="primary big" autofocus on.click={game.toggle_pause()}>
      <Icon name={icons.play}/>"Go on"
    </button>
  } else {
    <PressButton verb={verb}/>
  }
  <div class="controls">
    <button disabled={game.is_paused} on.click={game.turn()}>
      <Icon name={icons.undo_2}/>"Turn"<kbd aria-hidden="true">"T"</kbd>
    </button>
    children()
    <button disabled={game.is_paused} on.click={game.pause()}>
      <Icon name={icons.pause}/>"Pause"<kbd aria-hidden="true">"P"</kbd>
    </button>
  </div>
}

// This runs while the panel is moving. It may glide on after a swipe, until a finger stops it.
pub action note_scroll() {
  restart if running

  await sleep(100ms)
}

// The page can't see that a double press has begun if its first half gathers the last patch, since
// the button goes before its click. So this then runs on, for as long as a second half may come.
pub action press_without_click() {
  restart if running

  game.press()
  if game.season.is_over() { await sleep(double_press_time) }
}

// Timing matters, so a mouse acts as it goes down. A finger or a pen may be about to scroll the
// panel, so it acts as it lifts, and the browser cancels it if it does scroll.
//
// A press may also be the second half of a double press on the button that was in this place, or a
// touch that stops the panel. Neither of those gets a click, so at such times this waits for one.
view PressButton(verb: Str) {
  var is_new = true
  var waits_for_click = true
  var fingers = Set<Int>()

  task settle {
    await sleep(double_press_time)
    @is_new = false
  }

  fn go_down(event: PointerEvent) {
    can_scroll = event.touch or event.pen
    @waits_for_click = event.button != 0 or @is_new or (can_scroll and note_scroll.running)
    if @waits_for_click { return }
    if can_scroll { @fingers.add(event.id) } else { press_without_click() }
  }

  // A click that has no count came from the keyboard or a screen reader.
  <button
    class="primary big"
    autofocus
    on.pointerdown={go_down(event)}
    on.pointerup={if @fingers.swap_remove(event.id) { press_without_click() }}
    on.pointercancel={@fingers.swap_remove(event.id)}
    on.click={if event.click_count == 0 or @waits_for_click { game.press() }}
  >
    <Icon name={icons.footprints}/>{verb}<kbd aria-hidden="true">"Space"</kbd>
  </button>
}
