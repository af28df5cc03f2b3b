// The field that's being typed in. Its text joins the order when the clerk moves on, so the plan
// doesn't jump about through "3", "3 f" and "3 ft 7 5/".
import unicode
import extra/data_table/clipboard_text
import widgets/toasts
import ./keystrokes
import ./rules/draft { Draft, Place }
import ./rules/order { Field, Row, mark_of }
import ./rules/yard { Yard }
import ./state

var last_typed: Draft? = none
live draft = if @last_typed is some(it) and it.is_for(state.order) { it } else { none }

var focused_row: Int? = none

// The drawing picks out this row's pieces.
pub live focused_mark = state.order.position_of(@focused_row else 0).map(at => mark_of(at))

pub live is_starting_row = @draft is some(it)
  and it.place is :cell(id, _)
  and id == state.order.next_id
  and not unicode.trim(it.text).is_empty()

pub live is_in_grid = @focused_row is not none

pub live customer = text_at(:customer) else state.order.customer

pub fn set_customer(text: Str) { set_at(:customer, text) }

// The page may be closed while the clerk is elsewhere, or its order be sold from another tab.
task save_before_the_page_goes {
  loop {
    await Window.wait_for(["blur", "visibilitychange", "pagehide"])
    save_early()
  }
}

// Each order has a grid of its own, and a field isn't told that it has been taken away.
task leave_with_the_order {
  restart on state.order.number

  leave()
}

pub fn arrive(row: Row) { @focused_row = row.id }

pub fn leave() {
  finish()
  @focused_row = none
}

// An Undo can take away the row that has the focus, and typing should still go somewhere.
pub fn keep_focus() {
  id = @focused_row else return
  if id != state.order.next_id and state.order.position_of(id) is none {
    Window.focus(cell_id(state.order.next_id, :quantity))
  }
}

pub fn text_in(row: Row, field: Field) -> Text? { text_at(:cell(row.id, field)) }

fn text_at(place: Place) -> Text? {
  typed = try @draft
  if typed.place == place { typed.text } else { none }
}

pub fn set(row: Row, field: Field, text: Str) { set_at(:cell(row.id, field), text) }

fn set_at(place: Place, text: Str) {
  if @draft is some(it) and it.place != place { finish() }
  @last_typed = Draft { number: state.order.number, place, text, early: @draft?.early }
}

pub fn cancel() {
  keystrokes.end_entry()
  typed = replace(edit @last_typed, none) else return
  if typed.early is not none {
    state.change_order_unrecorded(order => typed.take_back(edit order))
  }
}

pub fn finish() {
  unfinished = copy @draft
  cancel()
  typed = unfinished else return
  entry = entry_of(typed)
  state.change_order(order => if order.number == typed.number {
    typed.place.enter(edit order, entry)
  })
}

fn save_early() {
  typed = copy (@draft else return)
  entry = entry_of(typed)
  @last_typed = state.change_order_unrecorded(order => typed.save_early(edit order, entry))
}

fn entry_of(typed: Draft) -> Text {
  if typed.place is :cell(_, field) {
    tidy(typed.text, field, state.yard)
  } else {
    unicode.trim(typed.text)
  }
}

fn tidy(text: Str, field: Field, yard: Yard) -> Text {
  trimmed = unicode.trim(text)
  if field == :lumber { yard.resolve(trimmed) } else { trimmed }
}

// Cells from a spreadsheet become new rows at the end, so they never overwrite a length. Their
// first column is the one that they're pasted in. Returns false for text that's just one cell.
pub fn paste_rows(text: Str, first: Field) -> Bool {
  if not text.has('\t') and not text.trim().has('\n') { return false }
  finish()
  (lines, yard, before) = (cells_in(text), copy state.yard, state.order.rows.size)
  state.change_order(
    order => for cells in lines {
      id = order.next_id
      for at, field in Field.all[Int(first)..] {
        rest = cells[min(at, cells.size)..]
        cell: Text = if field == :note { rest.join(" ") } else { rest.first() else "" }
        order.enter(id, field, tidy(cell, field, yard))
      }
    }
  )
  toasts.show("Added {(state.order.rows.size - before).with_noun("row", "rows")}.")
  Window.focus(cell_id(state.order.next_id, :quantity))
  true
}

// A spreadsheet puts quotes round a cell that has several lines. But a ditto mark looks like such a
// quote too, and would take in every cell and row up to the next ditto or inch mark.
fn cells_in(text: Str) -> List<List<Text>> {
  lines = clipboard_text.read(text)
  has_dittos = lines.any(cells => cells.any(it => it.has('\t') or it.bytes is ['\r' | '\n', ..]))
  if not has_dittos { return lines }
  text.lines().map(line => line.split('\t').list().map(cell => Text(cell)))
}

pub fn cell_id(row_id: Int, field: Field) -> HtmlName { "cell-{row_id}-{field.name}" }

// Finishes the entry, and goes to a cell that's `rows_down` from this row, if there is one.
pub fn move(from: Row, rows_down: Int, field: Field) {
  finish()
  rows = state.order.rows
  at = (state.order.position_of(from.id) else rows.size) + rows_down
  if 0 <= at <= rows.size {
    Window.focus(cell_id(rows.get(at)?.id else state.order.next_id, field))
  }
}

// Enter follows the order in which a customer speaks: how many, of what, and how long.
pub fn move_on(from: Row, field: Field) {
  match field {
    :quantity => move(from, 0, :lumber)
    :lumber => move(from, 0, :length)
    :length | :note => move(from, 1, :quantity)
  }
}
