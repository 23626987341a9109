import icons { Icon }
import ../game
import ../presses { PressButton }

// The buttons that steer the walker. The children go between Turn and Pause.
pub view Controls(verb: Str, children: view()) {
  if game.is_paused {
    <button class="primary big" autofocus on.click={presses.go_on()}>
      <Icon name={icons.play}/>"Go on"
    </button>
  } else {
    <PressButton>
      <Icon name={icons.footprints}/>{verb}<kbd aria-hidden="true">"Space"</kbd>
    </PressButton>
  }
  <div class="controls">
    <button disabled={game.is_paused} on.click={game.turn()}>
      <Icon name={icons.undo_2}/>"Turn"<kbd aria-hidden="true">"T"</kbd>
    </button>
    children()
    <button disabled={game.is_paused} on.click={game.pause()}>
      <Icon name={icons.pause}/>"Pause"<kbd aria-hidden="true">"P"</kbd>
    </button>
  </div>
}
