import icons { Icon }
import ../game

const double_press_time = 500ms

// The buttons that steer the walker. The children go between Turn and Pause.
pub view Controls(verb: Str, children: view()) {
  if game.is_paused {
    <button class="primary big" autofocus on.click={game.toggle_pause()}>
      <Icon name={icons.play}/>"Go on"
    </button>
  } else {
    <PressButton verb={verb}/>
  }
  <div class="controls">
    <button disabled={game.is_paused} on.click={game.turn()}>
      <Icon name={icons.undo_2}/>"Turn"<kbd aria-hidden="true">"T"</kbd>
    </button>
    children()
    <button disabled={game.is_paused} on.click={game.pause()}>
      <Icon name={icons.pause}/>"Pause"<kbd aria-hidden="true">"P"</kbd>
    </button>
  </div>
}

// Timing matters, so a pointer acts as it goes down. But just after the button appears, that may be
// the second half of a double press on the one that was in its place. The page drops such a press's
// click, so for that long the button waits for the click.
view PressButton(verb: Str) {
  var is_new = true
  var has_acted = false

  task settle {
    await sleep(double_press_time)
    @is_new = false
  }

  // A click that has no count came from the keyboard or a screen reader.
  <button
    class="primary big"
    autofocus
    on.pointerdown={
      @has_acted = event.button == 0 and not @is_new
      if @has_acted { game.press() }
    }
    on.click={if event.click_count == 0 or not @has_acted { game.press() }}
  >
    <Icon name={icons.footprints}/>{verb}<kbd aria-hidden="true">"Space"</kbd>
  </button>
}
