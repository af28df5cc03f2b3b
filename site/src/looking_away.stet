// When the clerk looks at another tab or window, the browser tells the focused field that it has
// been changed and left, and later that it has been entered. This keeps those events from every
// field, so its entry carries on.
import browser

var text_when_left: Text? = none

// The field whose change was held back. The browser won't report that change again.
var unreported: HTMLInputElement? = none

pub fn watch() {
  window.on_change(event => hear_change(event), capture: true)
  window.on_blur(event => hear_blur(event), capture: true)
  window.on_focus(event => hear_focus(event), capture: true)
  window.on_keyup(event => if event.key == "Enter" { report_change() }, capture: true)
}

fn field_of(event: Event) -> HTMLInputElement? { event.target?.as<HTMLInputElement>() }

fn is_only_looking_away(field: HTMLInputElement) -> Bool {
  not document.has_focus() and field.is_same_node(document.active_element)
}

fn hear_change(event: Event) {
  field = field_of(event) else return
  @unreported = none
  if not is_only_looking_away(field) { return }
  event.stop_propagation()
  @unreported = field
}

fn hear_blur(event: Event) {
  field = field_of(event) else return
  if not is_only_looking_away(field) { return report_change() }
  event.stop_propagation()
  @text_when_left = field.value
}

// If another tab has changed the field's text, there's no entry to carry on.
fn hear_focus(event: Event) {
  field = field_of(event) else return
  if replace(edit @text_when_left, none) == field.value { event.stop_propagation() }
}

var ids_given = 0

fn report_change() {
  field = replace(edit @unreported, none) else return
  if field.id.is_empty() {
    @ids_given += 1
    field.id = "field-{@ids_given}"
  }

  Window.report_change(field.id)
}
