// The cell that's being typed in. Its text joins the order when the clerk moves on, so the plan
// doesn't jump about through "3", "3 f" and "3 ft 7 5/".
import ./rules/order { Field, Row, mark_of }
import ./state

data Draft { row_id: Int, field: Field, text: Text }

var draft: Draft? = none
var focused_row: Int? = none

// The drawing picks out this row's pieces.
pub live focused_mark = state.order.position_of(@focused_row else 0).map(at => mark_of(at))

pub fn arrive(row: Row) { @focused_row = row.id }

pub fn leave() {
  finish()
  @focused_row = none
}

pub fn text_in(row: Row, field: Field) -> Text? {
  typed = try @draft
  if typed.row_id == row.id and typed.field == field { typed.text } else { none }
}

pub fn set(row: Row, field: Field, text: Str) { @draft = Draft { row_id: row.id, field, text } }

pub fn cancel() { @draft = none }

pub fn finish() {
  Draft { row_id, field, text } = replace(edit @draft, none) else return
  entry: Text = if field == :lumber { state.yard.resolve(text) } else { text.trim() }
  state.change_order(order => order.enter(row_id, field, entry))
}

pub fn cell_id(row_id: Int, field: Field) -> HtmlName { "cell-{row_id}-{field.name}" }

// Finishes the entry, and goes to a cell that's `rows_down` from this row, if there is one.
pub fn move(from: Row, rows_down: Int, field: Field) {
  finish()
  rows = state.order.rows
  at = (state.order.position_of(from.id) else rows.size) + rows_down
  if 0 <= at <= rows.size {
    Window.focus(cell_id(rows.get(at)?.id else state.order.next_id, field))
  }
}

// Enter follows the order in which a customer speaks: how many, of what, and how long.
pub fn move_on(from: Row, field: Field) {
  match field {
    :quantity => move(from, 0, :lumber)
    :lumber => move(from, 0, :length)
    :length | :note => move(from, 1, :quantity)
  }
}
