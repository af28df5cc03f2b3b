// The keyboard shortcuts, which work at the counter.
import widgets/shortcuts { Command }
import ./desk
import ./grid_focus
import ./state
import ./text_fields
import ./typing

type Shortcut = undo | redo | print

const commands = [
  Command { id: Shortcut.undo, label: "Undo", keys: "mod+z" },
  Command { id: Shortcut.redo, label: "Redo", keys: "mod+shift+z" },
  Command { id: Shortcut.redo, label: "Redo", keys: "mod+y" },
  Command { id: Shortcut.print, label: "Print the quote", keys: "mod+p" },
]

var listener = shortcuts.Listener()

pub fn press(event: KeyEvent) {
  if desk.screen != :counter { return }

  // Undo and Redo mean the order's, unless the field has typing of its own for them.
  is_for_field =
    text_fields.can_undo() or (text_fields.can_redo() and shortcuts.keys_of(event) != "mod+z")
  shortcut =
    @listener.press(KeyEvent { ..event, in_text_field: is_for_field }, commands) else return
  if shortcut != :print { typing.cancel() }
  match shortcut {
    :undo => state.step_back()
    :redo => state.step_forward()
    :print => desk.show_quote()
  }

  grid_focus.keep_in_grid()
}
