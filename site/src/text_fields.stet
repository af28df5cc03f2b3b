// Stands between the browser and every text field, on every screen, so that an entry stays in one
// piece through the browser's Undo and through a look at another tab. It knows nothing of orders.
import browser

pub fn watch() {
  watch_looks_away()
  watch_keystrokes()
}

// The field that a view's handler was called for.
pub fn target_of(handle: EventHandle) -> HTMLInputElement? {
  field_of(try browser.event_of(handle))
}

fn field_of(event: Event) -> HTMLInputElement? { event.target?.as<HTMLInputElement>() }

// A field stays the active one while its page is left.
fn active_field() -> HTMLInputElement? { document.active_element?.as<HTMLInputElement>() }

// The browser's own Undo has one list of keystrokes for the whole page, and takes back the latest,
// whichever field and entry that was part of. These listeners keep it to the present entry.
fn watch_keystrokes() {
  document.on_focus(_ => forget_keystrokes(), capture: true)
  document.on_beforeinput(event => before_edit(event), capture: true)
  document.on_input(event => after_edit(event), capture: true)
}

// The active field's text before and after the keystrokes that the browser may undo.
data Keystrokes { before: Text, after: Text, undone: Size = 0 }

var keystrokes: Keystrokes? = none

pub fn can_undo() -> Bool { undoable_keystrokes() is some(it) and it.after != it.before }

pub fn can_redo() -> Bool { undoable_keystrokes() is some(it) and it.undone > 0 }

pub fn forget_keystrokes() { @keystrokes = none }

// They no longer count once the page has put another text in their field.
fn undoable_keystrokes() -> Keystrokes? {
  so_far = try @keystrokes
  if active_field()?.value == so_far.after { so_far } else { none }
}

fn before_edit(event: InputEvent) {
  match event.input_type {
    "historyUndo" => if not can_undo() { event.prevent_default() }
    "historyRedo" => if not can_redo() { event.prevent_default() }
    else => if undoable_keystrokes() is none {
      @keystrokes =
        active_field().map(field => Keystrokes { before: field.value, after: field.value })
    }
  }
}

fn after_edit(event: Event) {
  edit it = @keystrokes else return
  it.after = active_field()?.value else return
  it.undone = match event.as<InputEvent>()?.input_type {
    "historyUndo" => it.undone + 1
    "historyRedo" => it.undone - 1
    else => 0
  }
}

// When the clerk looks at another tab or window, the browser tells the active field that it has
// been changed and left, and later that it has been entered. These listeners hold that back.
fn watch_looks_away() {
  window.on_change(event => hear_change(event), capture: true)
  window.on_blur(event => hear_blur(event), capture: true)
  window.on_focus(event => hear_focus(event), capture: true)
  window.on_keyup(event => if event.key == "Enter" { report_change() }, capture: true)
}

// The field that the clerk looked away from, and its text at the time.
var left: (HTMLInputElement, Text)? = none

// The field whose change was held back. The browser won't report that change again.
var unreported: HTMLInputElement? = none

fn hear_change(event: Event) {
  field = field_of(event) else return
  @unreported = none
  if document.has_focus() or active_field() != field { return }
  event.stop_propagation()
  @unreported = field
}

fn hear_blur(event: Event) {
  field = field_of(event) else return
  if active_field() != field { return report_change() }
  event.stop_propagation()
  @left = (field, field.value)
}

// If another tab has changed the field's text or taken it away, there's no entry to carry on.
fn hear_focus(event: Event) {
  field = field_of(event) else return
  if replace(edit @left, none) == (field, field.value) { event.stop_propagation() }
}

// A change is reported by its field's id, and most fields have none.
var ids_given = 0

fn report_change() {
  field = replace(edit @unreported, none) else return
  if field.id.is_empty() {
    @ids_given += 1
    field.id = "field-{@ids_given}"
  }

  Window.report_change(field.id)
}
