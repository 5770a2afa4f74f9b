// The keyboard's shortcuts.
import widgets/shortcuts { Command }
import ./timeline/pulling
import ./workspace

pub type Action = undo | redo | deselect

pub const commands: List<Command<Action>> = [
  Command { id: :undo, label: "Undo", keys: "mod+z" },
  Command { id: :redo, label: "Redo", keys: "mod+shift+z" },
  Command { id: :deselect, label: "Let go of the selection, or abandon a drag", keys: "escape" },
]

var listener = shortcuts.Listener()

pub fn press(event: KeyEvent) {
  chosen = @listener.press(event, commands) else return

  // A drag mustn't go on over a plan that has changed under it.
  pulling.cancel()
  match chosen {
    :undo => workspace.step_back()
    :redo => workspace.step_forward()
    :deselect => workspace.select(none)
  }
}
