// The browser's own Undo has one list of keystrokes for the whole page, and takes back the latest,
// whichever field and entry that was part of. This keeps it to the entry that's being typed.
import browser

// `first` is the field's text before the entry, and `latest` is its text after the last keystroke.
data Entry { first: Text, latest: Text, undone: Size = 0 }

var entry: Entry? = none

pub fn can_undo() -> Bool { current() is some(it) and it.latest != it.first }

pub fn can_redo() -> Bool { current() is some(it) and it.undone > 0 }

pub fn end_entry() { @entry = none }

// An entry is also over once the page has put another text in its field.
fn current() -> Entry? {
  entry_so_far = try @entry
  if focused_text() == entry_so_far.latest { entry_so_far } else { none }
}

fn focused_text() -> Text? { document.active_element?.as<HTMLInputElement>()?.value }

pub fn watch() {
  document.on_focus(_ => end_entry(), capture: true)
  document.on_beforeinput(event => before_edit(event), capture: true)
  document.on_input(event => after_edit(event), capture: true)
}

fn before_edit(event: InputEvent) {
  match event.input_type {
    "historyUndo" => if not can_undo() { event.prevent_default() }
    "historyRedo" => if not can_redo() { event.prevent_default() }
    else => @entry = current() else focused_text().map(text => Entry { first: text, latest: text })
  }
}

fn after_edit(event: Event) {
  edit it = @entry else return
  it.latest = focused_text() else return
  it.undone = match event.as<InputEvent>()?.input_type {
    "historyUndo" => it.undone + 1
    "historyRedo" => it.undone - 1
    else => 0
  }
}
