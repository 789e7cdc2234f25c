// The keyboard's shortcuts.
import widgets/shortcuts { Command }
import ./game

pub type Action = bone | rock | hint | trial | undo | redo

pub const all = [
  Command { id: Action.bone, label: "Switch to bone", keys: "b" },
  Command { id: Action.rock, label: "Switch to rock", keys: "r" },
  Command { id: Action.hint, label: "Get a hint, or follow it", keys: "h" },
  Command { id: Action.trial, label: "Try an idea", keys: "t" },
  Command { id: Action.undo, label: "Undo", keys: "mod+z" },
  Command { id: Action.redo, label: "Redo", keys: "mod+shift+z" },
]

var listener = shortcuts.Listener()

pub fn press(event: KeyEvent) {
  match @listener.press(event, all) else return {
    :bone => game.choose_tool(:bone)
    :rock => game.choose_tool(:rock)
    :hint => if not event.repeat { game.ask_for_help() }
    :trial => game.start_trial()
    :undo => game.undo()
    :redo => game.redo()
  }
}
