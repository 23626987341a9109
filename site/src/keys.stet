// The keyboard.
import widgets/shortcuts { Command }
import ./game
import ./picking

pub type Action = press | turn | rest | pause | drop

pub const commands = [
  Command { id: Action.press, label: "Step, or gather a patch", keys: "space" },
  Command { id: Action.turn, label: "Turn around", keys: "t" },
  Command { id: Action.rest, label: "Rest, or get up", keys: "r" },
  Command { id: Action.pause, label: "Pause, or go on", keys: "p" },
  Command { id: Action.drop, label: "Drop a half-picked chore", keys: "escape" },
]

var listener = shortcuts.Listener()

pub fn key_down(event: KeyEvent) {
  // Between spells of play, Space belongs to whichever button has the focus.
  is_for_button = event.key == " " and not game.is_playing and not event.target_is_self
  if is_for_button and not event.repeat { return }

  action = @listener.press(event, commands) else return

  // A key that's held down would trample a patch in a moment.
  if event.repeat { return }
  match action {
    :press if game.is_playing => game.press()
    :press => game.begin_day()
    :turn => game.turn()
    :rest => game.toggle_rest()
    :pause => game.toggle_pause()
    :drop => picking.drop()
  }
}

// Some browsers click the focused button when Space comes up, even though it went to a step.
pub fn key_up(event: KeyEvent) {
  if event.key == " " and game.is_playing { event.prevent_default() }
}
