// What the clerk does with a whole order, and which screen and paperwork are open.
import locale
import widgets/dialog
import widgets/toasts
import ./rules/estimate { Estimate }
import ./rules/length { in_feet }
import ./rules/plan { Board }
import ./rules/reservation { Reservation }
import ./rules/sale { Sale }
import ./rules/shop { TooTight }
import ./state { NotSaved }
import ./typing
import ./views/parts { dollars }

pub table Screen | label: Str {
  counter        | "Counter"
  orders         | "Orders"
  stock          | "Stock"
  settings       | "Settings"
}

// Only a sale has a saw ticket, so two tickets can never call for the same leftover.
pub type Paperwork = quote(Moment) | reservation(Reservation) | sale(Sale)

pub var screen = Screen.counter
pub var paperwork: Paperwork? = none

pub fn show(next: Screen) {
  typing.finish()
  @screen = next
}

pub fn start_order() {
  typing.finish()
  if not state.order.is_blank() {
    toasts.show("Order {state.order.number} is on hold, under Orders.")
  }

  state.start_order()
  show(:counter)
  Window.focus("customer")
}

pub fn resume(number: Int) {
  state.resume(number)
  show(:counter)
}

pub action discard(number: Int) {
  skip if running

  if await dialog.confirm("Discard order {number}?", accept: "Discard", is_destructive: true) {
    state.discard(number)
  }
}

pub fn show_quote() {
  typing.finish()
  @paperwork = :quote(Clock.now())
}

pub fn show_reservation(reservation: Reservation) { @paperwork = :reservation(reservation) }

pub fn show_sale(sale: Sale) { @paperwork = :sale(sale) }

pub fn close_paperwork() { @paperwork = none }

pub action send_to_saw() {
  skip if running

  seen = finished_order() else return
  if not await ask_to_send(seen) { return }
  show_sale(state.sell(seen)) catch refusal {
    refuse(match refusal {
      NotSaved(_) => sale_not_saved
      else => "The order or the stock has just changed, so nothing was sent. Check it again."
    })
  }
}

pub action reserve() {
  skip if running

  seen = finished_order() else return
  days = state.yard.settings.days_to_reserve.with_noun("day", "days")
  detail = "This sets {boards_of(seen)} aside for {days}, at {dollars(seen.quote.total())}.{left_out(seen)}"
  if not await dialog.confirm(
    "Reserve order {seen.number}?",
    detail: detail,
    accept: "Reserve it",
  ) {
    return
  }

  show_reservation(state.reserve(seen)) catch refusal {
    refuse(match refusal {
      NotSaved(_) => "This browser couldn’t save the reservation, so nothing was reserved."
      else => "The order or the stock has just changed, so nothing was reserved. Check it again."
    })
  }
}

pub action send_reserved(seen: Reservation) {
  skip if running

  if not await ask_to_send(seen.estimate) { return }
  number = seen.order.number
  show_sale(state.sell_reserved(seen)) catch refusal {
    refuse(match refusal {
      NotSaved(_) => sale_not_saved
      TooTight(tight) =>
        "Order {number} wasn’t sent, and stays reserved. {explain_tight(tight.boards)}"
      else => "{no_longer_reserved(number)}, so nothing was sent."
    })
  }
}

pub action reopen(seen: Reservation) {
  skip if running

  number = seen.order.number
  detail = "Its wood is freed, and it comes to the counter to be priced afresh."
  if not await dialog.confirm("Reopen order {number}?", detail: detail, accept: "Reopen it") {
    return
  }

  state.reopen(seen) catch refusal {
    return refuse(match refusal {
      NotSaved(_) => "This browser couldn’t save that, so order {number} stays reserved."
      else => "{no_longer_reserved(number)}, so nothing was changed."
    })
  }

  show(:counter)
}

const sale_not_saved = "This browser couldn’t save the sale, so nothing was sent."

fn no_longer_reserved(number: Int) -> Text {
  "Order {number} has just been sold or reopened, or has expired"
}

// A large order could have more than a toast has room for.
const max_boards_named = 6

fn explain_tight(boards: [Board]) -> Text {
  named = boards[..min(boards.size, max_boards_named)].map(board => {
    supply = board.supply
    wood = match supply.origin {
      :stock(_) => "the {in_feet(supply.length)} {supply.lumber}"
      :leftover(tag) => "leftover #{tag}"
    }

    "{wood} no longer holds {locale.list(board.runs().map(run => run.0.mark))}"
  })

  others = (boards.size - named.size).with_noun("more layout doesn’t", "more layouts don’t")
  rest = if boards.size > named.size { "; and {others} fit" } else { "" }
  "With today’s blade and trim, {named.join("; ")}{rest}."
}

// The order at the counter as the clerk sees it. If a row is unfinished, the clerk is told instead.
fn finished_order() -> Estimate? {
  typing.finish()
  mark = state.estimate.unfinished.first() else return state.estimate
  toasts.show("Finish or remove row {mark} first.", kind: :warning)
  none
}

fn refuse(why: Str) { toasts.show(why, kind: :error, duration: 0s) }

fn ask_to_send(estimate: Estimate) -> Bool {
  total = dollars(estimate.quote.total())
  await dialog.confirm(
    "Send order {estimate.number} to the saw?",
    detail: "This takes {boards_of(estimate)} out of stock, for {total}. It can’t be undone.{left_out(estimate)}",
    accept: "Send it",
  )
}

fn boards_of(estimate: Estimate) -> Text { estimate.board_count().with_noun("board", "boards") }

fn left_out(estimate: Estimate) -> Text {
  missing = estimate.shortages.sum(shortage => shortage.count)
  if missing == 0 { return "" }
  " It leaves out {missing.with_noun("unavailable piece", "unavailable pieces")}."
}
