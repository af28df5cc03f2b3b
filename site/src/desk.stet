// What the clerk does with a whole order, and which screen and paperwork are open.
import widgets/dialog
import widgets/toasts
import ./rules/estimate { Estimate }
import ./rules/shop { Sale }
import ./state
import ./typing
import ./views/parts { dollars }

pub table Screen | label: Str {
  counter        | "Counter"
  orders         | "Orders"
  stock          | "Stock"
  settings       | "Settings"
}

// Only a sale has a saw ticket, so two tickets can never call for the same leftover.
pub type Paperwork = quote(Moment) | sale(Sale)

pub var screen = Screen.counter
pub var paperwork: Paperwork? = none

pub fn show(next: Screen) {
  typing.finish()
  @screen = next
}

pub fn start_order() {
  typing.finish()
  if not state.order.is_blank() {
    toasts.show("Order {state.order.number} is on hold, under Orders.")
  }

  state.start_order()
  show(:counter)
  Window.focus("customer")
}

pub fn resume(number: Int) {
  state.resume(number)
  show(:counter)
}

pub action discard(number: Int) {
  skip if running

  if await dialog.confirm("Discard order {number}?", accept: "Discard", is_destructive: true) {
    state.discard(number)
  }
}

pub fn show_quote() {
  typing.finish()
  @paperwork = :quote(Clock.now())
}

pub fn show_sale(sale: Sale) { @paperwork = :sale(sale) }

pub fn close_paperwork() { @paperwork = none }

pub action send_to_saw() {
  skip if running

  typing.finish()
  seen = copy state.estimate
  if seen.unfinished.first() is some(mark) {
    return toasts.show("Finish or remove row {mark} first.", kind: :warning)
  }

  title = "Send order {seen.number} to the saw?"
  if not await dialog.confirm(title, detail: summary(seen), accept: "Send it") { return }
  show_sale(state.sell(seen)) catch refusal {
    toasts.show(explain(refusal), kind: :error, duration: 0s)
  }
}

table explain(refusal: state.Refusal) -> Str {
  :out_of_date => "The order or the stock has just changed, so nothing was sent. Check it again."
  :not_saved   => "This browser couldn’t save the sale, so nothing was sent."
}

fn summary(estimate: Estimate) -> Text {
  boards = estimate.board_count().with_noun("board", "boards")
  sale =
    "This takes {boards} out of stock, for {dollars(estimate.quote.total())}. It can’t be undone."
  missing = estimate.shortages.sum(shortage => shortage.count)
  if missing == 0 { return sale }
  "{sale} It leaves out {missing.with_noun("unavailable piece", "unavailable pieces")}."
}
