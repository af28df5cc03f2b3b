// All that the page saves: the yard, the order at the counter, those on hold or reserved, and past
// sales.
import json { Json }
import time { Date }
import ./estimate { Estimate, boards_from, drawn, listed, plan_for, wanted }
import ./length { Length }
import ./order { Order }
import ./plan { Board, Piece, Source }
import ./reservation {
  Reservation, boards_reserved, count_reserved, free_part, is_reserved, orders_with,
}
import ./sale { Sale, is_for_a_batch, new_leftovers }
import ./yard { OutOfDate, Yard }

// A browser gives a site about 5 MB, so only the latest sales are kept.
pub const max_sales = 100

pub type Shop {
  pub readonly yard: Yard,
  pub order: Order,
  pub readonly next_number: Int,
  pub readonly held: List<Order> = [],
  pub sales: List<Sale> = [],
  pub readonly reserved: List<Reservation> = [],
  // These orders are on hold because their reservations ended.
  pub readonly expired: List<Int> = [],
}
  // No wood is promised twice. A stack's reserved boards never exceed its count, and a reserved
  // leftover is on the rack and belongs to one order.
  // allow(slow-guard): a browser's storage only has room for a few thousand batches.
  claim every reservation in @reserved {
    every batch in reservation.estimate.batches {
      source = batch.board.supply.source()
      batch.count >= 1 and boards_reserved(source, @reserved) <= @yard.on_hand(source)
    }
  }

pub Shop is Json

pub fn Shop.new(yard: Yard, order: Order) -> Shop {
  Shop { yard, order, next_number: order.number + 1 }
}

// The order has a row that has to be finished or removed first.
pub data Unfinished {}

// A change to the stock would take or alter wood that these orders have reserved.
pub data WoodReserved { orders: List<Int> }

// The stock and the settings are changed only through here.
pub fn Shop.change_yard(edit self, make_change: pure fn(edit Yard)) {
  claim if fails { identical(self, old self) }
  claim identical(self, Shop { ..old self, yard: @yard })

  // A reserved leftover keeps the length that its order's pieces and offcut were planned on.
  claim every tag: Int {
    if is_reserved(tag, @reserved) {
      @yard.rack.leftovers.get(tag) == (old @yard.rack.leftovers).get(tag)
    }
  }

  var yard = copy @yard
  make_change(edit yard)
  orders = orders_with(@reserved, supply => match supply.origin {
    :stock(_) => yard.on_hand(supply.source()) < count_reserved(supply.source(), @reserved)
    :leftover(tag) => yard.rack.leftovers.get(tag) != @yard.rack.leftovers.get(tag)
  })

  if not orders.is_empty() { fail WoodReserved { orders } }
  @yard = yard
}

// A leftover's price isn't kept, so it follows the new length by itself.
pub fn Shop.correct_leftover(edit self, tag: Int, length: Length) {
  // That leftover gets just this length, and nothing else in the shop changes.
  claim if succeeds { @yard.rack.is_corrected(old @yard.rack, tag, length) }
  claim identical(self, Shop { ..old self, yard: Yard { ..old @yard, rack: @yard.rack } })

  // It's refused just when it would change a reserved leftover, and then nothing changes.
  spec is_change = (old @yard.rack.leftovers).get(tag)?.length != length
  claim fails == (is_reserved(tag, old @reserved) and is_change)
  claim if fails { identical(self, old self) }

  @change_yard(yard => yard.rack.correct(tag, length))
}

// The order at the counter, worked out from the wood that isn't reserved.
pub fn Shop.estimate(self) -> Estimate {
  // The yard has all of its boards besides the reserved ones.
  claim every source: Source {
    boards_from(source, result.batches) + boards_reserved(source, @reserved)
      <= @yard.on_hand(source)
  }

  claim every piece: Piece {
    drawn(piece, result.batches) + listed(piece, result.shortages) == wanted(piece, result.requests)
  }

  free = free_part(@yard, @reserved)
  prove every source: Source { boards_reserved(source, @reserved) <= @yard.on_hand(source) }
  prove every tag: Int {
    is_reserved(tag, @reserved) or boards_reserved(:leftover(tag), @reserved) == 0
  }

  prove every source: Source {
    free.on_hand(source) + boards_reserved(source, @reserved) <= @yard.on_hand(source)
  }

  Estimate(@order, plan_for(@order.requests(free), free), free, @reserved)
}

// An order can be sold or reserved if it's finished, and still works out as the clerk saw it.
fn Shop.check(self, seen: Estimate) {
  if seen != @estimate() { fail OutOfDate {} }
  if not seen.unfinished.is_empty() { fail Unfinished {} }
}

// Sends the order at the counter to the saw, provided that it still works out as the clerk saw it.
pub fn Shop.sell(edit self, seen: Estimate, now: Moment) -> Sale {
  spec order = old @order
  spec yard = old @yard
  claim if succeeds { result.has_taken_its_boards(yard, @yard) }
  claim if succeeds { result.has_racked_its_offcuts(yard, @yard) }
  claim every tag: Int {
    if yard.rack.is_spent(tag) { @yard.rack.is_spent(tag) }
  }

  // An order is never sold while a row's type is still to be chosen, or a row is unfinished.
  claim if succeeds {
    every row in order.rows { not yard.is_unclear(row.lumber) }
  }

  claim if succeeds { result.estimate.unfinished.is_empty() }

  // A finished order is sold if it works out as it was seen, and a refusal changes nothing.
  claim succeeds == (seen == (old self).estimate() and seen.unfinished.is_empty())
  claim if fails { identical(self, old self) } else { result.estimate == seen }

  // The papers have each of the order's pieces just once, on a board or as unavailable.
  claim if succeeds {
    every piece: Piece {
      drawn(piece, seen.batches) + listed(piece, seen.shortages)
        == wanted(piece, order.requests(free_part(yard, old @reserved)))
    }
  }

  // The sale is kept, and its order leaves the counter, so that it can't be sold again.
  claim if succeeds {
    @sales.first() == result and @order.is_blank() and @held == old @held
  }

  claim @reserved == old @reserved

  @check(seen)
  sale = @cut(seen, now)
  @order = Order(@next_number)
  @next_number += 1
  sale
}

// Sets the wood aside for the order at the counter, as the clerk saw it, and starts a new order.
pub fn Shop.reserve(edit self, seen: Estimate, now: Moment, today: Date) -> Reservation {
  // It's refused just when a sale would be, and then nothing changes.
  claim succeeds == (seen == (old self).estimate() and seen.unfinished.is_empty())
  claim if fails { identical(self, old self) }

  claim if succeeds {
    @reserved == old @reserved + [result]
      and result.order == old @order
      and result.estimate == seen
      and result.last_day.day_number() == today.day_number() + @yard.settings.days_to_reserve
      and @order.is_blank()
  }

  claim @has_same_orders_and_stock(old self)

  @check(seen)
  reservation = Reservation {
    order: @order,
    estimate: seen,
    reserved_at: now,
    last_day: today.plus_days(@yard.settings.days_to_reserve) else panic("the calendar has ended"),
    yard_name: @yard.settings.name,
  }

  @reserved.push(reservation)
  @order = Order(@next_number)
  @next_number += 1
  reservation
}

// The order has been sold or reopened, or has expired, since the clerk saw it.
pub data NotReserved {}

// These reserved boards don't hold their pieces with the yard's blade and trim as they are now.
pub data TooTight { boards: List<Board> }

// Sells a reserved order as it was promised, to be cut as the yard cuts now.
pub fn Shop.sell_reserved(edit self, seen: Reservation, now: Moment) -> Sale {
  spec yard = old @yard
  spec saw = yard.settings.saw

  // Prices and stock can't stand in its way, and a refusal changes nothing.
  spec fits = every batch in seen.estimate.batches { batch.board.fits(saw) }
  claim succeeds == ((old @reserved).has(seen) and fits)
  claim if fails { identical(self, old self) }

  // The pieces, the boards and the amounts are those that were reserved,
  claim if succeeds {
    result.estimate
      == Estimate { ..seen.estimate, saw, shortest_leftover: yard.settings.shortest_leftover }
  }

  // each board still has room for its pieces,
  claim if succeeds {
    every batch in seen.estimate.batches {
      if batch.board.is_sound(seen.estimate.saw) { batch.board.is_sound(saw) }
    }
  }

  // and the stock changes as it does in any sale.
  claim if succeeds { result.has_taken_its_boards(yard, @yard) }
  claim if succeeds { result.has_racked_its_offcuts(yard, @yard) }
  claim every tag: Int {
    if yard.rack.is_spent(tag) { @yard.rack.is_spent(tag) }
  }

  // The sale uses the reservation up, so that it can't be sold again, and no other order changes.
  claim if succeeds { @sales.first() == result and @has_released(seen, old self) }
  claim @order == old @order and @held == old @held

  at = @reserved.find(seen) else fail NotReserved {}
  settings = copy @yard.settings
  boards = seen.estimate.batches.map(batch => batch.board).filter(it => not it.fits(settings.saw))
  if not boards.is_empty() { fail TooTight { boards } }

  _ = @reserved.remove(at)
  @cut(
    Estimate { ..seen.estimate, saw: settings.saw, shortest_leftover: settings.shortest_leftover },
    now,
  )
}

// Frees a reserved order's wood, and brings the order back to the counter.
pub fn Shop.reopen(edit self, seen: Reservation) {
  claim succeeds == (old @reserved).has(seen)
  claim if fails {
    identical(self, old self)
  } else {
    @order == seen.order and @has_released(seen, old self)
  }

  claim @has_same_orders_and_stock(old self)

  at = @reserved.find(seen) else fail NotReserved {}
  @bring_to_counter(@reserved.remove(at).order)
}

// Puts each reserved order whose last day is over on hold, which frees its wood.
pub fn Shop.expire(edit self, today: Date) {
  // A reservation lasts through its last day, and no longer.
  claim every it: Reservation {
    is_over = time.days_between(it.last_day, today) >= 1
    @reserved.count_of(it) == if is_over { 0 } else { (old @reserved).count_of(it) }
  }

  claim every it in old @reserved { @reserved.has(it) or @holds_as_expired(it.order) }
  claim @has_same_orders_and_stock(old self) and @order == old @order

  while @reserved.find_where(it => it.has_ended(today)) is some(at) {
    invariant every it: Reservation {
      it.has_ended(today) or @reserved.count_of(it) == (old @reserved).count_of(it)
    }

    invariant every it in old @reserved { @reserved.has(it) or @holds_as_expired(it.order) }
    invariant @has_same_orders_and_stock(old self) and @order == old @order

    order = @reserved.remove(at).order
    @expired.push(order.number)
    @held.insert(0, order)
  }
}

pub fn Shop.as_of(self, today: Date) -> Shop {
  var shop = copy self
  shop.expire(today)
  shop
}

pub spec fn Shop.holds_as_expired(self, order: Order) -> Bool {
  @held.has(order) and @expired.has(order.number)
}

// Whether the shop has the reservations that it had `before`, less this one.
pub spec fn Shop.has_released(self, released: Reservation, before: Shop) -> Bool {
  every reservation: Reservation {
    @reserved.count_of(reservation)
      == before.reserved.count_of(reservation) - Int(reservation == released)
  }
}

// Takes an estimate's boards out of stock, racks its offcuts, and keeps the sale.
fn Shop.cut(edit self, estimate: Estimate, now: Moment) -> Sale {
  proved require every batch in estimate.batches { batch.count >= 1 }
  proved require every source: Source {
    boards_from(source, estimate.batches) + boards_reserved(source, @reserved)
      <= @yard.on_hand(source)
  }

  claim succeeds and result.estimate == estimate and @sales.first() == result
  claim succeeds and result.has_taken_its_boards(old @yard, @yard)
  claim succeeds and result.has_racked_its_offcuts(old @yard, @yard)
  claim every tag: Int {
    if (old @yard.rack).is_spent(tag) { @yard.rack.is_spent(tag) }
  }

  @yard.take_boards(estimate.batches)
  sale = Sale {
    estimate,
    sold_at: now,
    first_tag: @yard.rack.next_tag,
    yard_name: @yard.settings.name,
  }

  @yard.rack.add_all(new_leftovers(estimate))
  prove every tag, _ in @yard.rack.leftovers {
    if tag >= sale.first_tag {
      any at in 0..estimate.batches.size { sale.gives_tag(at, tag) }
    }
  } by {
    proof is_for_a_batch(sale, tag, estimate.batches.size)
  }

  @sales.insert(0, sale)
  @sales.truncate(max_sales)
  sale
}

// How many times the shop has just this order, at the counter, on hold or reserved.
pub spec fn Shop.copies_of(self, order: Order) -> Int {
  Int(@order == order) + @held.count_of(order) + @reserved.count(it => it.order == order)
}

// No order has been lost, changed or doubled, and the yard and the sales have been left alone.
pub spec fn Shop.has_same_orders_and_stock(self, before: Shop) -> Bool {
  identical(@yard, before.yard) and @sales == before.sales and every order: Order {
    order.is_blank() or @copies_of(order) == before.copies_of(order)
  }
}

// An order on hold reserves nothing. It's planned afresh when it comes back to the counter.
pub fn Shop.start_order(edit self) {
  claim @has_same_orders_and_stock(old self) and @reserved == old @reserved
  claim @order.is_blank()

  if @order.is_blank() { return }
  @held.insert(0, replace(edit @order, Order(@next_number)))
  @next_number += 1
}

pub fn Shop.resume(edit self, number: Int) {
  claim @has_same_orders_and_stock(old self) and @reserved == old @reserved
  claim if (old @held).any(order => order.number == number) { @order.number == number }

  at = @held.find_where(order => order.number == number) else return
  @bring_to_counter(@held.remove(at))
  @expired.retain(other => other != number)
}

fn Shop.bring_to_counter(edit self, take order: Order) {
  set_aside = replace(edit @order, order)
  if not set_aside.is_blank() { @held.insert(0, set_aside) }
}

pub fn Shop.discard(edit self, number: Int) {
  @held.retain(order => order.number != number)
  @expired.retain(other => other != number)
}
