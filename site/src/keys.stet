// The keyboard shortcuts, which work at the counter.
import widgets/shortcuts { Command }
import ./desk
import ./state
import ./typing

type Shortcut = undo | redo | print

const commands = [
  Command { id: Shortcut.undo, label: "Undo", keys: "mod+z" },
  Command { id: Shortcut.redo, label: "Redo", keys: "mod+shift+z" },
  Command { id: Shortcut.redo, label: "Redo", keys: "mod+y" },
  Command { id: Shortcut.print, label: "Print the quote", keys: "mod+p" },
]

var listener = shortcuts.Listener()

pub fn press(event: KeyEvent) {
  if desk.screen != :counter { return }
  key = KeyEvent { ..event, in_text_field: event.in_text_field and not typing.is_idle_in_cell }
  shortcut = @listener.press(key, commands) else return
  match shortcut {
    :undo => state.step_back()
    :redo => state.step_forward()
    :print => desk.show_quote()
  }

  typing.keep_focus()
}
