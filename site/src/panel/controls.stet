import icons { Icon }
import ../game

// The buttons that steer the walker. The children go between Turn and Pause.
pub view Controls(verb: Str, children: view()) {
  if game.is_paused {
    <button class="primary big" autofocus on.click={game.toggle_pause()}>
      <Icon name={icons.play}/>"Go on"
    </button>
  } else {
    // Timing matters, so a pointer acts as it goes down. A click that has no count came from the
    // keyboard or a screen reader.
    <button
      class="primary big"
      autofocus
      on.pointerdown={if event.button == 0 { game.press() }}
      on.click={if event.click_count == 0 { game.press() }}
    >
      <Icon name={icons.footprints}/>{verb}<kbd aria-hidden="true">"Space"</kbd>
    </button>
  }
  <div class="controls">
    <button disabled={game.is_paused} on.click={game.turn()}>
      <Icon name={icons.undo_2}/>"Turn"<kbd aria-hidden="true">"T"</kbd>
    </button>
    children()
    <button disabled={game.is_paused} on.click={game.pause()}>
      <Icon name={icons.pause}/>"Pause"<kbd aria-hidden="true">"P"</kbd>
    </button>
  </div>
}
