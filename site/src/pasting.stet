// Rows that are pasted into the order's grid.
import extra/data_table/clipboard_text
import widgets/toasts
import ./grid_focus
import ./rules/order { Field }
import ./state
import ./typing

// Cells from a spreadsheet become new rows at the end, so they never overwrite a length. Their
// first column is the one that they're pasted in. Returns false for text that's just one cell.
pub fn paste_rows(text: Str, first: Field) -> Bool {
  if not text.has('\t') and not text.trim().has('\n') { return false }
  typing.finish()
  (lines, yard, before) = (cells_in(text), copy state.yard, state.order.rows.size)
  state.change_order_with_undo(
    order => for cells in lines {
      id = order.next_id
      for at, field in Field.all[Int(first)..] {
        rest = cells[min(at, cells.size)..]
        cell: Text = if field == :note { rest.join(" ") } else { rest.first() else "" }
        order.enter(id, field, field.tidy(cell, yard))
      }
    }
  )
  toasts.show("Added {(state.order.rows.size - before).with_noun("row", "rows")}.")
  grid_focus.go_to_new_row()
  true
}

// A spreadsheet puts quotes round a cell that has several lines. But a ditto mark looks like such a
// quote too, and would take in every cell and row up to the next ditto or inch mark.
fn cells_in(text: Str) -> List<List<Text>> {
  lines = clipboard_text.read(text)
  has_dittos = lines.any(cells => cells.any(it => it.has('\t') or it.bytes is ['\r' | '\n', ..]))
  if not has_dittos { return lines }
  text.lines().map(line => line.split('\t').list().map(cell => Text(cell)))
}
