// The shop, which is saved in the browser and is the same in every tab, and what follows from it.
import storage
import extra/undo
import ./rules/estimate { Estimate, plan_for }
import ./rules/order { Order }
import ./rules/reservation { free_part }
import ./rules/sample
import ./rules/shop { Sale }
import ./rules/yard { Yard }

// This area outlasts a crash, which could otherwise put a sold leftover back on the rack.
live store = storage.slot("shop", sample.shop(), area: :unsent, on.outside_change: @history.clear())

// Undo covers only the order at the counter, so it can never put a sold leftover back.
var history = undo.History<Order>.new(max_steps: 200)

pub live is_unreadable = @store.is_unreadable
pub live yard = @store.value.yard
pub live order = @store.value.order
pub live held = @store.value.held
pub live sales = @store.value.sales
pub live reserved = @store.value.reserved

// Plans and offers are made from this.
pub live free_yard = free_part(@yard, @reserved)

live requests = @order.requests(@free_yard)
live plan = plan_for(@requests, @free_yard)
pub live estimate = Estimate(@order, @plan, @free_yard)

pub fn change_order(make_change: pure fn(edit Order)) {
  before = @store.change(shop => {
    before = copy shop.order
    make_change(edit shop.order)
    before
  })

  if before != @order { @history.record(before) }
}

pub live can_undo = @history.can_undo()
pub live can_redo = @history.can_redo()

pub fn step_back() {
  var version = copy @order
  if @history.undo(edit version) { restore(version) }
}

pub fn step_forward() {
  var version = copy @order
  if @history.redo(edit version) { restore(version) }
}

fn restore(version: Order) {
  @store.change(shop => if shop.order.number == version.number { shop.order = copy version })
}

pub fn change_yard(make_change: pure fn(edit Yard)) {
  @store.change(shop => shop.change_yard(make_change))
}

pub fn start_order() {
  @store.change(shop => shop.start_order())
  @history.clear()
}

pub fn resume(number: Int) {
  @store.change(shop => shop.resume(number))
  @history.clear()
}

pub fn discard(number: Int) { @store.change(shop => shop.discard(number)) }

pub type Refusal = out_of_date | not_saved

// The order may no longer work out as it was `seen`, as when another tab has sold a leftover.
pub fn sell(seen: Estimate) -> Sale {
  now = Clock.now()
  (before, sale) = @store.change(shop => (copy shop, shop.sell(seen, now))) catch _ {
    fail Refusal.out_of_date
  }

  // After a reload, the leftovers of an unsaved sale would be back on the rack, so it's called off.
  if @store.has_failed {
    @store.change(shop => shop = copy before)
    fail Refusal.not_saved
  }

  @history.clear()
  sale
}
