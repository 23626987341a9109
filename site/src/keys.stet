// Which key does what. Whether a press of one counts is decided in presses.stet.
import widgets/shortcuts { Command }

pub type Action = press | turn | rest | pause | drop

pub const commands = [
  Command { id: Action.press, label: "Step, or gather a patch", keys: "space" },
  Command { id: Action.turn, label: "Turn around", keys: "t" },
  Command { id: Action.rest, label: "Rest, or get up", keys: "r" },
  Command { id: Action.pause, label: "Pause, or go on", keys: "p" },
  Command { id: Action.drop, label: "Drop a half-picked chore", keys: "escape" },
]

var listener = shortcuts.Listener()

// If the key has an action, this takes it from the browser, so that Space doesn't scroll as well.
pub fn take_action(event: KeyEvent) -> Action? { @listener.press(event, commands) }
