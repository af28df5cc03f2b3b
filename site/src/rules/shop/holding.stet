// Puts the order at the counter on hold, to make way for a new, held or reserved one.
part of shop

// An order on hold reserves nothing. It's planned afresh when it comes back to the counter.
pub fn Shop.start_order(edit self) {
  claim @has_same_orders_and_stock(old self) and @reserved == old @reserved
  claim @order.is_blank()

  if @order.is_blank() { return }
  set_aside = @start_next_order()
  @held.insert(0, set_aside)
}

pub fn Shop.resume(edit self, number: Int) {
  claim @has_same_orders_and_stock(old self) and @reserved == old @reserved
  claim if (old @held).any(order => order.number == number) { @order.number == number }

  at = @held.find_where(order => order.number == number) else return
  @bring_to_counter(@held.remove(at))
  @expired.retain(other => other != number)
}

// Frees a reserved order's wood, and brings the order back to the counter.
pub fn Shop.reopen(edit self, seen: Reservation) {
  claim succeeds == (old @reserved).has(seen)
  claim if fails {
    identical(self, old self)
  } else {
    @order == seen.order and @has_released(seen, old self)
  }

  claim @has_same_orders_and_stock(old self)

  at = @reserved.find(seen) else fail NotReserved {}
  @bring_to_counter(@reserved.remove(at).order)
}

fn Shop.bring_to_counter(edit self, take order: Order) {
  set_aside = replace(edit @order, order)
  if not set_aside.is_blank() { @held.insert(0, set_aside) }
}

pub fn Shop.discard(edit self, number: Int) {
  @held.retain(order => order.number != number)
  @expired.retain(other => other != number)
}
