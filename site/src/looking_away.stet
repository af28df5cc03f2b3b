// When the clerk looks at another tab or window, the browser tells the focused field that it has
// been changed and left, and later that it has been entered. This keeps those events from every
// field, so its entry carries on.
import browser

// The field that the clerk looked away from, and its text at the time.
var left: (HTMLInputElement, Text)? = none

// The field whose change was held back. The browser won't report that change again.
var unreported: HTMLInputElement? = none

pub fn watch() {
  window.on_change(event => hear_change(event), capture: true)
  window.on_blur(event => hear_blur(event), capture: true)
  window.on_focus(event => hear_focus(event), capture: true)
  window.on_keyup(event => if event.key == "Enter" { report_change() }, capture: true)
}

fn field_of(event: Event) -> HTMLInputElement? { event.target?.as<HTMLInputElement>() }

// A field stays the active one while its page is left.
fn is_active(field: HTMLInputElement) -> Bool {
  document.active_element?.as<HTMLInputElement>() == field
}

fn hear_change(event: Event) {
  field = field_of(event) else return
  @unreported = none
  if document.has_focus() or not is_active(field) { return }
  event.stop_propagation()
  @unreported = field
}

fn hear_blur(event: Event) {
  field = field_of(event) else return
  if not is_active(field) { return report_change() }
  event.stop_propagation()
  @left = (field, field.value)
}

// If another tab has changed the field's text or taken it away, there's no entry to carry on.
fn hear_focus(event: Event) {
  field = field_of(event) else return
  if replace(edit @left, none) == (field, field.value) { event.stop_propagation() }
}

// A change is reported by its field's id, and most fields have none.
var ids_given = 0

fn report_change() {
  field = replace(edit @unreported, none) else return
  if field.id.is_empty() {
    @ids_given += 1
    field.id = "field-{@ids_given}"
  }

  Window.report_change(field.id)
}
