// What the clerk does with a whole order, and which screen and paperwork are open.
import widgets/dialog
import widgets/toasts
import ./rules/estimate { Estimate }
import ./rules/reservation { Reservation }
import ./rules/shop { Sale }
import ./state { NotSaved }
import ./typing
import ./views/parts { dollars }

pub table Screen | label: Str {
  counter        | "Counter"
  orders         | "Orders"
  stock          | "Stock"
  settings       | "Settings"
}

// Only a sale has a saw ticket, so two tickets can never call for the same leftover.
pub type Paperwork = quote(Moment) | reservation(Reservation) | sale(Sale)

pub var screen = Screen.counter
pub var paperwork: Paperwork? = none

pub fn show(next: Screen) {
  typing.finish()
  @screen = next
}

pub fn start_order() {
  typing.finish()
  if not state.order.is_blank() {
    toasts.show("Order {state.order.number} is on hold, under Orders.")
  }

  state.start_order()
  show(:counter)
  Window.focus("customer")
}

pub fn resume(number: Int) {
  state.resume(number)
  show(:counter)
}

pub action discard(number: Int) {
  skip if running

  if await dialog.confirm("Discard order {number}?", accept: "Discard", is_destructive: true) {
    state.discard(number)
  }
}

pub fn show_quote() {
  typing.finish()
  @paperwork = :quote(Clock.now())
}

pub fn show_reservation(reservation: Reservation) { @paperwork = :reservation(reservation) }

pub fn show_sale(sale: Sale) { @paperwork = :sale(sale) }

pub fn close_paperwork() { @paperwork = none }

pub action send_to_saw() {
  skip if running

  seen = finished_order() else return
  title = "Send order {seen.number} to the saw?"
  if not await dialog.confirm(title, detail: summary(seen), accept: "Send it") { return }
  show_sale(state.sell(seen)) catch refusal {
    refuse(match refusal {
      NotSaved(_) => "This browser couldn’t save the sale, so nothing was sent."
      else => "The order or the stock has just changed, so nothing was sent. Check it again."
    })
  }
}

pub action reserve() {
  skip if running

  seen = finished_order() else return
  days = state.yard.settings.days_to_reserve.with_noun("day", "days")
  detail = "This sets {boards_of(seen)} aside for {days}, at {dollars(seen.quote.total())}.{left_out(seen)}"
  if not await dialog.confirm(
    "Reserve order {seen.number}?",
    detail: detail,
    accept: "Reserve it",
  ) {
    return
  }

  show_reservation(state.reserve(seen)) catch refusal {
    refuse(match refusal {
      NotSaved(_) => "This browser couldn’t save the reservation, so nothing was reserved."
      else => "The order or the stock has just changed, so nothing was reserved. Check it again."
    })
  }
}

// The order at the counter as the clerk sees it. If a row is unfinished, the clerk is told instead.
fn finished_order() -> Estimate? {
  typing.finish()
  mark = state.estimate.unfinished.first() else return state.estimate
  toasts.show("Finish or remove row {mark} first.", kind: :warning)
  none
}

fn refuse(why: Str) { toasts.show(why, kind: :error, duration: 0s) }

fn summary(estimate: Estimate) -> Text {
  total = dollars(estimate.quote.total())
  "This takes {boards_of(estimate)} out of stock, for {total}. It can’t be undone.{left_out(estimate)}"
}

fn boards_of(estimate: Estimate) -> Text { estimate.board_count().with_noun("board", "boards") }

fn left_out(estimate: Estimate) -> Text {
  missing = estimate.shortages.sum(shortage => shortage.count)
  if missing == 0 { return "" }
  " It leaves out {missing.with_noun("unavailable piece", "unavailable pieces")}."
}
