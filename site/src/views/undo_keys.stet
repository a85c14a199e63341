// Ctrl+Z and Ctrl+Shift+Z. The browser is never left to act on them, since it has one history of
// typing for the whole page, and would put an old number back in some other field.
import page
import widgets/shortcuts { Command }
import ../state

pub type Step = undo | redo

const commands = [
  Command { id: Step.undo, label: "Undo", keys: "mod+z" },
  Command { id: Step.redo, label: "Redo", keys: "mod+shift+z" },
]

var listener = shortcuts.Listener()

// Takes the key from the browser if it's one of the two, even in a field.
pub fn take_step(event: KeyEvent) -> Step? {
  @listener.press(KeyEvent { ..event, in_text_field: false }, commands)
}

pub fn is_dialog_open() -> Bool { page.exists("dialog[open]") }

// For a key that no field has taken. Keys don't leave a dialog, so `NameDialog` calls this too.
pub fn press(event: KeyEvent) {
  step = take_step(event) else return
  if is_dialog_open() { return }
  match step {
    :undo => state.undo()
    :redo => state.redo()
  }
}
