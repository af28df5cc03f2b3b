// The wood to fetch for an order. Its quote already has one line for each stack and leftover.
import fields
import extra/data_table
import ../rules/length { in_feet }
import ../rules/quote { Line, Quote }
import ./parts { every_row, unsorted_column }

data Pull is fields.Fields { lumber: Text, wood: Text }

const columns = [
  unsorted_column("lumber", "Board"),
  unsorted_column("wood", "Pull"),
]

pub view PullList(quote: Quote) {
  live pulls = quote.lines.map(line => Pull { lumber: line.supply.lumber, wood: wood_of(line) })
  live table = data_table.table(@pulls, pull => "{pull.lumber}: {pull.wood}", columns, every_row)

  <h3>"Pull list"</h3>
  <data_table.Table table={@table} label="Pull list" cards={false} class="ledger pull-list"/>
}

fn wood_of(line: Line) -> Text {
  length = in_feet(line.supply.length)
  match line.supply.origin {
    :stock(_) => "{line.count.with_noun("board", "boards")} of {length}"
    :leftover(tag) => "Leftover #{tag}, {length}"
  }
}
