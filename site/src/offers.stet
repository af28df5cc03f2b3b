// Offers to shorten a row, and the customer's answers to them.
import worker
import widgets/dialog
import widgets/toasts
import ./rules/length { in_feet, in_inches }
import ./rules/order { Order, Row, mark_of }
import ./rules/savings { Saving }
import ./state

// What the search for savings found for one order.
data Findings { order_number: Int, savings: List<Saving> }

var latest: Findings? = none

pub live found = @latest?.offers_for(state.order) else []

// An offer is shown only with its own order, and while its mark still names its row. This goes by
// the order as it is now, so it doesn't depend on how soon the task below is restarted.
fn Findings.offers_for(self, order: Order) -> List<Saving> {
  if order.number != @order_number { return [] }
  @savings.filter(it => order.position_of(it.row.id).map(at => mark_of(at)) == it.request.mark)
}

// The offers are for an earlier state of the order, and can't be taken until new ones replace them.
pub var is_stale = false

// This plans the order many times over, so it's kept away from the clerk's typing.
task look_for_savings {
  restart on state.order.number, state.order.rows, state.free_yard

  (order, yard) = (copy state.order, copy state.free_yard)

  // `offers_for` only hides another order's offers. They're dropped too, or they'd show again if
  // that order came back before this search had ended, though the yard may have changed since.
  if @latest?.order_number != order.number { @latest = none }
  @is_stale = true

  // If the browser can't start a worker, the page does the work itself.
  results = await worker.run(() => savings.find_all(order, yard)) else savings.find_all(order, yard)
  @latest = Findings { order_number: order.number, savings: results }
  @is_stale = false
}

pub action ask_customer(saving: Saving) {
  skip if running

  (number, request) = (state.order.number, saving.request)
  pieces = request.quantity.with_noun("piece", "pieces")
  is_approved = await dialog.confirm(
    "Cut row {request.mark} to {in_feet(saving.shorter)}?",
    detail: "That’s {pieces} of {request.lumber}, {in_inches(request.asked - saving.shorter)} shorter than the {in_feet(request.asked)} that the customer asked for.",
    accept: "Customer approves",
  )
  if not is_approved { return }

  // Another tab may have changed the order, the row or the limit while the question was open.
  settings = copy state.yard.settings
  state.change_order_with_undo(order => order.approve(number, saving.row, saving.shorter, settings))
  approved = Row { ..saving.row, answer: :approved(saving.shorter) }
  if state.order.number != number or not state.order.rows.has(approved) {
    toasts.show("The order or the limit has changed, so nothing was shortened.", kind: :warning)
  }
}

pub fn keep_as_asked(row_id: Int) {
  state.change_order_with_undo(order => order.keep_as_asked(row_id))
}
