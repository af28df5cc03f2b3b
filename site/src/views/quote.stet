// The charges, and what they leave out. The screen and the printed quote both use these.
import fields
import locale
import extra/data_table
import ../rules/estimate { Estimate, Reason }
import ../rules/length { in_feet }
import ../rules/quote { Line, Quote }
import ./parts { Mark, dollars, every_row, name_orders, unsorted_column }

data Charge is fields.Fields { item: Text, count: Text, each: Text, amount: Text }

const columns = [
  unsorted_column("item", "Item"),
  unsorted_column("count", "Qty", numeric: true),
  unsorted_column("each", "Each", numeric: true),
  unsorted_column("amount", "Amount", numeric: true),
]

pub view QuoteTable(quote: Quote) {
  live table = data_table.table(charges(quote), charge => charge.item, columns, every_row)

  <data_table.Table
    table={@table}
    label="Charges"
    empty="Nothing to charge for yet."
    cards={false}
    class="ledger charges"
  />
  <dl class="totals">
    <div><dt>"Subtotal"</dt><dd>{dollars(quote.subtotal())}</dd></div>
    <div><dt>"Tax at {locale.number(quote.tax_rate)}%"</dt><dd>{dollars(quote.tax())}</dd></div>
    <div><dt>"Total"</dt><dd>{dollars(quote.total())}</dd></div>
  </dl>
}

fn charges(quote: Quote) -> List<Charge> {
  var rows = quote.lines.map(line => Charge {
    item: describe(line),
    count: "{line.count}",
    each: dollars(line.supply.price),
    amount: dollars(line.amount()),
  })

  if quote.cut_pieces > 0 {
    rows.push(Charge {
      item: "Pieces cut to length",
      count: "{quote.cut_pieces}",
      each: dollars(quote.cutting_fee),
      amount: dollars(quote.cutting()),
    })
  }

  rows
}

fn describe(line: Line) -> Text {
  board = "{line.supply.lumber}, {in_feet(line.supply.length)}"
  if line.supply.origin is :leftover(tag) { "{board} (leftover #{tag})" } else { board }
}

pub view Omissions(estimate: Estimate) {
  if estimate.shortages.is_empty() and estimate.unfinished.is_empty() { return }
  <div class="omissions">
    <h3>"Not included"</h3>
    <ul>
      for shortage in estimate.shortages key shortage.request.mark {
        request = shortage.request
        <li>
          <Mark mark={request.mark}/>
          " "
          <span>
            <b>"{shortage.count} of {request.quantity} unavailable:"</b>
            " {request.lumber} at {in_feet(request.length)}. {explain(shortage.reason)}"
            if not shortage.reserved_for.is_empty() {
              " Wood that would hold it is reserved for {name_orders(shortage.reserved_for)}."
            }
          </span>
        </li>
      }
      for mark in estimate.unfinished {
        <li><Mark mark={mark}/> " " <span>"This row is unfinished, or couldn’t be read."</span></li>
      }
    </ul>
  </div>
}

fn explain(reason: Reason) -> Text {
  match reason {
    :not_stocked => "The yard doesn’t stock that type."
    :unclear => "Choose which type that means."
    :too_long(longest) => "The longest board is {in_feet(longest)} before its ends are trimmed."
    :ran_out => "There aren’t enough boards in stock."
  }
}
