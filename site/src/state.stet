// The shop, which is saved in the browser and is the same in every tab, and what follows from it.
import storage
import ./rules/estimate { Estimate, plan_for }
import ./rules/order { Order }
import ./rules/sample

live store = storage.slot("shop", sample.shop())

pub live yard = @store.value.yard
pub live order = @store.value.order

live requests = @order.requests()
live plan = plan_for(@requests, @yard)
pub live estimate = Estimate(@order, @plan, @yard)

pub fn change_order(make_change: pure fn(edit Order)) {
  @store.change(shop => make_change(edit shop.order))
}
