// Orders that are reserved or on hold, and those that have gone to the saw.
import fields
import locale
import time { Date }
import extra/data_table { DataTable }
import ../desk
import ../rules/money { Usd }
import ../rules/reservation { Reservation }
import ../rules/shop { max_sales }
import ../state
import ./parts { dollars, every_row, unsorted_column }

pub view Orders() {
  <div class="stack orders">
    <section class="sheet">
      <h2>"Reserved"</h2>
      <p class="hint">
        "Each has its wood and its price through its last day, and then goes on hold. Reopen one to change or cancel it."
      </p>
      <Reserved/>
    </section>
    <section class="sheet">
      <h2>"On hold"</h2>
      <p class="hint">
        "These reserve nothing. Each is priced afresh when it comes back to the counter."
      </p>
      <Held/>
    </section>
    <section class="sheet">
      <h2>"Sent to the saw"</h2>
      <p class="hint">"The latest {max_sales} are kept, as they were printed."</p>
      <Sold/>
    </section>
  </div>
}

data ReservedOrder is fields.Fields { number: Int, customer: Text, total: Usd, last_day: Date }

const reserved_columns = [
  unsorted_column("number", "Order", width: 90),
  unsorted_column("customer", "Customer"),
  unsorted_column("total", "Total"),
  unsorted_column("last_day", "Last day"),
  data_table.actions_column("Actions", width: 290),
]

view Reserved() {
  live rows = state.reserved
    .map(it => ReservedOrder {
      number: it.order.number,
      customer: it.order.customer,
      total: it.estimate.quote.total(),
      last_day: it.last_day,
    })
    .sorted_by(row => (row.last_day.day_number(), row.number))
  live table = data_table.table(@rows, row => "{row.number}", reserved_columns, every_row)

  <data_table.Table
    table={@table}
    label="Reserved orders"
    class="reserved"
    empty="Reserve puts the order at the counter here."
  >
    view cell(row, name) {
      match name {
        "number" => "{row.number}"
        "customer" => "{row.customer}"
        "total" => "{dollars(row.total)}"
        "last_day" => "{locale.date(row.last_day)}"
        else => if state.reserved.first_where(it => it.order.number == row.number) is some(it) {
          <ReservedActions reservation={it}/>
        }
      }
    }
  </data_table.Table>
}

view ReservedActions(reservation: Reservation) {
  number = reservation.order.number

  <button
    class="ghost small"
    aria-label="Quote for {number}"
    on.click={desk.show_reservation(reservation)}
  >
    "Quote"
  </button>
  " "
  <button class="ghost small" aria-label="Reopen {number}" on.click={desk.reopen(reservation)}>
    "Reopen"
  </button>
  " "
  <button
    class="small"
    aria-label="Send to saw {number}"
    on.click={desk.send_reserved(reservation)}
  >
    "Send to saw"
  </button>
}

data HeldOrder is fields.Fields { number: Int, customer: Text, pieces: Int }

const held_columns = [
  unsorted_column("number", "Order", width: 90),
  unsorted_column("customer", "Customer"),
  unsorted_column("pieces", "Pieces"),
  data_table.actions_column("Actions", width: 190),
]

view Held() {
  live rows = state.held.map(order => HeldOrder {
    number: order.number,
    customer: order.customer,
    pieces: order.rows.filter_map(row => row.request("")).sum(request => request.quantity),
  })

  live table = data_table.table(@rows, row => "{row.number}", held_columns, every_row)

  <data_table.Table
    table={@table}
    label="Orders on hold"
    class="held"
    empty="New order puts the one at the counter here."
  >
    view cell(row, name) {
      number = row.number
      match name {
        "number" => "{number}"
        "customer" => {
          "{row.customer}"
          if state.expired.has(number) {
            " " <span class="badge warning">"Reservation expired"</span>
          }
        }
        "pieces" => "{row.pieces}"
        else => {
          <button class="ghost small" aria-label="Discard {number}" on.click={desk.discard(number)}>
            "Discard"
          </button>
          " "
          <button class="small" aria-label="Resume {number}" on.click={desk.resume(number)}>
            "Resume"
          </button>
        }
      }
    }
  </data_table.Table>
}

data SoldOrder is fields.Fields { number: Int, customer: Text, sold_at: Moment, total: Usd }

const sold_columns = [
  data_table.column("number", "Order", width: 90),
  data_table.column("customer", "Customer"),
  data_table.column("sold_at", "Sent"),
  data_table.column("total", "Total"),
  data_table.actions_column("Actions", width: 130),
]

view Sold() {
  live rows = state.sales.map(sale => SoldOrder {
    number: sale.estimate.number,
    customer: sale.estimate.customer,
    sold_at: sale.sold_at,
    total: sale.estimate.quote.total(),
  })

  live table =
    data_table.table(@rows, row => "{row.number}", sold_columns, default_sort: "-sold_at")

  fn reprint(number: Int) {
    if state.sales.first_where(it => it.estimate.number == number) is some(sale) {
      desk.show_sale(sale)
    }
  }

  <DataTable table={@table} label="Sales" class="sold" empty="Nothing has been sent yet.">
    view cell(row, name) {
      match name {
        "number" => "{row.number}"
        "customer" => "{row.customer}"
        "sold_at" => "{locale.date_time(row.sold_at)}"
        "total" => "{dollars(row.total)}"
        else => <button
          class="small"
          aria-label="Paperwork for {row.number}"
          on.click={reprint(row.number)}
        >
          "Paperwork"
        </button>
      }
    }
  </DataTable>
}
