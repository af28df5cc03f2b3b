// The order's rows. There's always an empty one at the end, to type the next into.
import fields
import icons { Icon }
import extra/data_table
import ../rules/order { Field, Order, Row, mark_of }
import ../state
import ../typing
import ./cells { Cell, LumberCell, press }
import ./parts { Mark, drawn_column, every_row }
import ./reading { Reading }

data Line is fields.Fields { id: Int, position: Size }

const columns = [
  drawn_column("mark", "Mark"),
  drawn_column("quantity", "Qty"),
  drawn_column("lumber", "Board"),
  drawn_column("length", "Length"),
  drawn_column("reading", "Cut to"),
  drawn_column("note", "Note"),
  data_table.actions_column("Remove"),
]

pub view Grid() {
  live lines = lines_of(state.order, typing.is_starting_row)
  live table = data_table.table(@lines, line => "{line.id}", columns, every_row)

  <data_table.Table table={@table} label="Cut list" cards={false} class="cut-list">
    view cell(line, name) {
      <GridCell id={line.id} at={line.position} name={name}/>
    }
  </data_table.Table>
}

// The next empty row appears at the first key, so that nothing moves under a click that ends the
// entry.
fn lines_of(order: Order, is_starting_row: Bool) -> List<Line> {
  var ids = order.rows.map(row => row.id) + [order.next_id]
  if is_starting_row { ids.push(order.next_id + 1) }
  List.filled_by(ids.size, position => Line { id: ids[position], position })
}

view GridCell(id: Int, at: Size, name: Str) {
  live row = state.order.rows.get(at) else Row { id }
  live mark = mark_of(at)
  live is_new = id >= state.order.next_id

  match name {
    "mark" => <Mark mark={@mark} class.unused={@is_new}/>
    "quantity" => <Plain
      row={@row}
      mark={@mark}
      field={:quantity}
      inputmode="numeric"
      placeholder="1"
    />
    "lumber" => <LumberCell
      row={@row}
      mark={@mark}
      above={state.order.lumber_above(min(at, state.order.rows.size))}
    />
    "length" => <Plain
      row={@row}
      mark={@mark}
      field={:length}
      placeholder={if @is_new { "3 ft 7 5/8" } else { "" }}
    />
    "reading" => <Reading row={@row} mark={@mark}/>
    "note" => <Plain row={@row} mark={@mark} field={:note} placeholder="Note"/>
    else => if not @is_new {
      <button class="icon ghost small" aria-label="Remove row {@mark}" on.click={remove(id)}>
        <Icon name={icons.x}/>
      </button>
    }
  }
}

view Plain(row: Row, mark: Str, field: Field, ...Cell) {
  <Cell row={row} mark={mark} field={field} on.key={press(value, row, field)} .../>
}

fn remove(id: Int) { state.change_order_with_undo(order => order.remove(id)) }
