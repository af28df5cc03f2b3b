// The quote and the saw ticket, shown as they'll be printed.
import fields
import icons { Icon }
import locale
import extra/data_table
import widgets/dialog
import widgets/tabs
import ../desk { Paperwork }
import ../rules/estimate { Estimate }
import ../rules/length { in_feet, in_inches }
import ../rules/order { Request }
import ../state
import ./parts { every_row, unsorted_column }
import ./pull_list { PullList }
import ./quote { Omissions, QuoteTable }
import ./ticket { TicketBody }

table Sheet | title: Str {
  ticket    | "Saw ticket"
  quote     | "Quote"
}

pub view Papers(paperwork: Paperwork) {
  var sheet = Sheet.ticket

  <dialog.Dialog class="papers" aria-label="Paperwork" on.close={desk.close_paperwork()}>
    <div class="paper-tools">
      if paperwork is :sale(_) {
        <tabs.Tabs
          id="sheets"
          aria-label="Sheets"
          items={Sheet.all}
          selected={@sheet}
          on.select={@sheet = value}
        >
          view label(choice) { "{choice.title}" }
        </tabs.Tabs>
      }
      <button class="ghost end" on.click={desk.close_paperwork()}>"Close"</button>
      <button class="primary" autofocus on.click={Window.print()}>
        <Icon name={icons.printer}/>"Print"
      </button>
    </div>
    match paperwork {
      :quote(at) => <Paper
        sheet={:quote}
        estimate={state.estimate}
        yard_name={state.yard.settings.name}
        at={at}
      >
        <QuoteBody estimate={state.estimate}/>
        <p class="small-print">
          "This quote reserves nothing. Its wood and its price may change until the order is reserved."
        </p>
      </Paper>
      :reservation(reservation) => <Paper
        sheet={:quote}
        estimate={reservation.estimate}
        yard_name={reservation.yard_name}
        at={reservation.reserved_at}
      >
        <p class="promise">"Reserved through {locale.date(reservation.last_day)}"</p>
        <QuoteBody estimate={reservation.estimate}/>
        <PullList quote={reservation.estimate.quote}/>
      </Paper>
      :sale(sale) => <tabs.Panel id="sheets">
        <Paper
          sheet={@sheet}
          estimate={sale.estimate}
          yard_name={sale.yard_name else state.yard.settings.name}
          at={sale.sold_at}
        >
          if @sheet == :ticket {
            <TicketBody sale={sale}/>
          } else {
            <QuoteBody estimate={sale.estimate}/>
          }
        </Paper>
      </tabs.Panel>
    }
  </dialog.Dialog>
}

view Paper(sheet: Sheet, estimate: Estimate, yard_name: Str, at: Moment, children: view()) {
  <article class="paper light">
    <header>
      <div><h2>"{sheet.title} {estimate.number}"</h2><p>{estimate.customer}</p></div>
      <div><b>{yard_name}</b><p>{locale.date_time(at)}</p></div>
    </header>
    <Omissions estimate={estimate}/>
    children()
  </article>
}

data Item is fields.Fields { mark: Text, count: Text, lumber: Text, length: Text, note: Text }

const columns = [
  unsorted_column("mark", "Mark"),
  unsorted_column("count", "Qty", numeric: true),
  unsorted_column("lumber", "Board"),
  unsorted_column("length", "Length"),
  unsorted_column("note", "Note"),
]

view QuoteBody(estimate: Estimate) {
  live items = estimate.requests.map(request => item_for(request, estimate.missing(request.mark)))
  live table = data_table.table(@items, item => item.mark, columns, every_row)

  <h3>"Pieces"</h3>
  <data_table.Table table={@table} label="Pieces" cards={false} class="ledger pieces"/>
  <h3>"Charges"</h3>
  <QuoteTable quote={estimate.quote}/>
}

fn item_for(request: Request, missing: Int) -> Item {
  var length = in_feet(request.length)
  if request.length != request.asked {
    length += " ({in_inches(request.asked - request.length)} off {in_feet(request.asked)}, as approved)"
  }

  count = if missing == 0 {
    "{request.quantity}"
  } else {
    "{request.quantity - missing} of {request.quantity}"
  }

  Item { mark: request.mark, count, lumber: request.lumber, length, note: request.note }
}
