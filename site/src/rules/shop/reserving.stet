// Makes reservations, and ends those whose last day is over.
part of shop

// The order has been sold or reopened, or has expired, since the clerk saw it.
pub data NotReserved {}

// Sets the wood aside for the order at the counter, as the clerk saw it, and starts a new order.
pub fn Shop.reserve(edit self, seen: Estimate, now: Moment, today: Date) -> Reservation {
  // It's refused just when a sale would be, and then nothing changes.
  claim succeeds == (seen == (old self).estimate() and seen.unfinished.is_empty())
  claim if fails { identical(self, old self) }

  claim if succeeds {
    @reserved == old @reserved + [result]
      and result.order == old @order
      and result.estimate == seen
      and result.last_day.day_number() == today.day_number() + @yard.settings.days_to_reserve
      and @order.is_blank()
  }

  claim @has_same_orders_and_stock(old self)

  @refuse_unless_ready(seen)
  reservation = Reservation {
    order: @order,
    estimate: seen,
    reserved_at: now,
    last_day: today.plus_days(@yard.settings.days_to_reserve) else panic("the calendar has ended"),
    yard_name: @yard.settings.name,
  }

  @reserved.push(reservation)
  _ = @start_next_order()
  reservation
}

// Puts each reserved order whose last day is over on hold, which frees its wood.
pub fn Shop.expire(edit self, today: Date) {
  // A reservation lasts through its last day, and no longer.
  claim every it: Reservation {
    is_over = time.days_between(it.last_day, today) >= 1
    @reserved.count_of(it) == if is_over { 0 } else { (old @reserved).count_of(it) }
  }

  claim every it in old @reserved { @reserved.has(it) or @holds_as_expired(it.order) }
  claim @has_same_orders_and_stock(old self) and @order == old @order

  while @reserved.find_where(it => it.has_ended(today)) is some(at) {
    invariant every it: Reservation {
      it.has_ended(today) or @reserved.count_of(it) == (old @reserved).count_of(it)
    }

    invariant every it in old @reserved { @reserved.has(it) or @holds_as_expired(it.order) }
    invariant @has_same_orders_and_stock(old self) and @order == old @order

    order = @reserved.remove(at).order
    @expired.push(order.number)
    @held.insert(0, order)
  }
}

pub fn Shop.as_of(self, today: Date) -> Shop {
  var shop = copy self
  shop.expire(today)
  shop
}

pub spec fn Shop.holds_as_expired(self, order: Order) -> Bool {
  @held.has(order) and @expired.has(order.number)
}

// Whether the shop has the reservations that it had `before`, less this one.
pub spec fn Shop.has_released(self, released: Reservation, before: Shop) -> Bool {
  every reservation: Reservation {
    @reserved.count_of(reservation)
      == before.reserved.count_of(reservation) - Int(reservation == released)
  }
}
