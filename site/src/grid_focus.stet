// Which row of the order's grid has the focus, and where the focus goes next.
import ./rules/order { Field, Row, mark_of }
import ./state
import ./typing

var focused_row: Int? = none

// The drawing picks out this row's pieces.
pub live focused_mark = state.order.position_of(@focused_row else 0).map(at => mark_of(at))

pub live is_in_grid = @focused_row is not none

// Each order has a grid of its own, and a field isn't told that it has been taken away.
task leave_with_the_order {
  restart on state.order.number

  leave()
}

pub fn arrive(row: Row) { @focused_row = row.id }

pub fn leave() {
  typing.finish()
  @focused_row = none
}

// An Undo can take away the row that has the focus, and typing should still go somewhere.
pub fn keep_in_grid() {
  id = @focused_row else return
  if id != state.order.next_id and state.order.position_of(id) is none { go_to_new_row() }
}

pub fn go_to_new_row() { Window.focus(cell_id(state.order.next_id, :quantity)) }

pub fn cell_id(row_id: Int, field: Field) -> HtmlName { "cell-{row_id}-{field.name}" }

// Finishes the entry, and goes to a cell that's `rows_down` from this row, if there is one.
pub fn move(from: Row, rows_down: Int, field: Field) {
  typing.finish()
  rows = state.order.rows
  at = (state.order.position_of(from.id) else rows.size) + rows_down
  if 0 <= at <= rows.size {
    Window.focus(cell_id(rows.get(at)?.id else state.order.next_id, field))
  }
}

// Enter follows the order in which a customer speaks: how many, of what, and how long.
pub fn move_on(from: Row, field: Field) {
  match field {
    :quantity => move(from, 0, :lumber)
    :lumber => move(from, 0, :length)
    :length | :note => move(from, 1, :quantity)
  }
}
