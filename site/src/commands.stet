// The keyboard's shortcuts.
import widgets/shortcuts { Command }
import ./changes
import ./editing
import ./replay/playhead
import ./selection
import ./timeline/pulling

pub type Action = play | undo | redo | cancel | delete | deselect

pub const commands: List<Command<Action>> = [
  Command { id: :play, label: "Play or pause", keys: "p" },
  Command { id: :undo, label: "Undo", keys: "mod+z" },
  Command { id: :redo, label: "Redo", keys: "mod+shift+z" },
  Command { id: :cancel, label: "Cancel or restore what's selected", keys: "x" },
  Command { id: :delete, label: "Delete what's selected", keys: "delete" },
  Command { id: :deselect, label: "Let go of the selection, or abandon a drag", keys: "escape" },
]

// A Mac's key that says "delete" is Backspace.
const backspace = Command<Action> { id: :delete, label: "", keys: "backspace" }

var listener = shortcuts.Listener()

pub fn press(event: KeyEvent) {
  run(@listener.press(event, commands + [backspace]) else return)
}

// A text field usually keeps the keys for Undo and Redo. One with no typing in it passes them here.
pub fn press_undo_or_redo(event: KeyEvent) {
  offered = commands.filter(it => it.id is :undo | :redo)
  run(@listener.press(KeyEvent { ..event, in_text_field: false }, offered) else return)
}

fn run(chosen: Action) {
  // A drag mustn't go on over a plan that has changed under it.
  pulling.cancel()
  match chosen {
    :play => playhead.play_or_pause()
    :undo => changes.undo()
    :redo => changes.redo()
    :cancel => editing.cancel_or_restore(selection.activity else return)
    :delete => editing.delete(selection.activity?.id else return)
    :deselect => selection.select(none)
  }
}
