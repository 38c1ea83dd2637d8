// The keys for Undo and Redo, which work wherever the focus is.
import page
import widgets/shortcuts

import ../state/document
import ../state/preview

// A shortcuts.Listener won't do, since it leaves these keys to a text field.
pub fn press(key: KeyEvent) {
  if preview.current is not none or page.exists("dialog[open]") { return }
  keys = shortcuts.keys_of(key) else return
  match keys {
    "mod+z" => document.step_back()
    "mod+shift+z" | "mod+y" => document.step_forward()
    else => return
  }

  key.prevent_default()
}
