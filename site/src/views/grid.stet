// The order's rows. There's always an empty one at the end, to type the next into.
import fields
import icons { Icon }
import extra/data_table
import ../rules/order { Field, Row, mark_of }
import ../state
import ../typing
import ./cells { Cell, LumberCell, press }
import ./parts { Mark, column, every_row }
import ./reading { Reading }

data Line is fields.Fields { id: Int }

const columns = [
  column("mark", "Mark"),
  column("quantity", "Qty"),
  column("lumber", "Board"),
  column("length", "Length"),
  column("reading", "Cut to"),
  column("note", "Note"),
  data_table.actions_column("Remove"),
]

pub view Grid() {
  // The next empty row appears at the first key, so that nothing moves under a click that ends the
  // entry.
  live empty_ids = List.filled_by(1 + Int(typing.is_starting_row), n => state.order.next_id + n)
  live lines = (state.order.rows.map(row => row.id) + @empty_ids).map(id => Line { id })
  live table = data_table.table(@lines, line => "{line.id}", columns, every_row)

  <data_table.Table table={@table} label="Cut list" cards={false} class="cut-list">
    view cell(line, name) { <GridCell id={line.id} name={name}/> }
  </data_table.Table>
}

view GridCell(id: Int, name: Str) {
  live at =
    state.order.position_of(id) else (state.order.rows.size + max(id - state.order.next_id, 0))
  live row = state.order.rows.get(@at) else Row { id }
  live mark = mark_of(@at)
  live is_new = id >= state.order.next_id

  match name {
    "mark" => <Mark mark={@mark} class.unused={@is_new}/>
    "quantity" => <Plain
      row={@row}
      mark={@mark}
      field={:quantity}
      inputmode="numeric"
      placeholder="1"
    />
    "lumber" => <LumberCell
      row={@row}
      mark={@mark}
      above={state.order.lumber_above(min(@at, state.order.rows.size))}
    />
    "length" => <Plain
      row={@row}
      mark={@mark}
      field={:length}
      placeholder={if @is_new { "3 ft 7 5/8" } else { "" }}
    />
    "reading" => <Reading row={@row} mark={@mark}/>
    "note" => <Plain row={@row} mark={@mark} field={:note} placeholder="Note"/>
    else => if not @is_new {
      <button class="icon ghost small" aria-label="Remove row {@mark}" on.click={remove(id)}>
        <Icon name={icons.x}/>
      </button>
    }
  }
}

view Plain(row: Row, mark: Str, field: Field, ...Cell) {
  <Cell row={row} mark={mark} field={field} on.key={press(value, row, field)} .../>
}

fn remove(id: Int) { state.change_order(order => order.remove(id)) }
