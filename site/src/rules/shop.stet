// All that the page saves: the yard, the order at the counter, those on hold or reserved, and past
// sales. This file has the type, and what its parts share. Each part has one kind of change to it.
import json { Json }
import time { Date }
import ./estimate { Estimate, boards_from, drawn, listed, plan_for, wanted }
import ./length { Length }
import ./order { Order }
import ./plan { Board, Piece, Source }
import ./reservation {
  Reservation, boards_reserved, count_reserved, free_part, is_reserved, orders_with,
}
import ./sale { Sale, is_for_a_batch, new_leftovers }
import ./yard { Yard }

part shop/stock_edits, shop/selling, shop/reserving, shop/holding

pub type Shop {
  pub readonly yard: Yard,
  pub order: Order,
  pub readonly next_number: Int,
  pub readonly held: List<Order> = [],
  pub sales: List<Sale> = [],
  pub readonly reserved: List<Reservation> = [],
  // These orders are on hold because their reservations ended.
  pub readonly expired: List<Int> = [],
}
  // No wood is promised twice. A stack's reserved boards never exceed its count, and a reserved
  // leftover is on the rack and belongs to one order.
  // allow(slow-guard): a browser's storage only has room for a few thousand batches.
  claim every reservation in @reserved {
    every batch in reservation.estimate.batches {
      source = batch.board.supply.source()
      batch.count >= 1 and boards_reserved(source, @reserved) <= @yard.on_hand(source)
    }
  }

pub Shop is Json

pub fn Shop.new(yard: Yard, order: Order) -> Shop {
  Shop { yard, order, next_number: order.number + 1 }
}

// The order at the counter, worked out from the wood that isn't reserved.
pub fn Shop.estimate(self) -> Estimate {
  // The yard has all of its boards besides the reserved ones.
  claim every source: Source {
    boards_from(source, result.batches) + boards_reserved(source, @reserved)
      <= @yard.on_hand(source)
  }

  claim every piece: Piece {
    drawn(piece, result.batches) + listed(piece, result.shortages) == wanted(piece, result.requests)
  }

  free = free_part(@yard, @reserved)
  prove every source: Source { boards_reserved(source, @reserved) <= @yard.on_hand(source) }
  prove every tag: Int {
    is_reserved(tag, @reserved) or boards_reserved(:leftover(tag), @reserved) == 0
  }

  prove every source: Source {
    free.on_hand(source) + boards_reserved(source, @reserved) <= @yard.on_hand(source)
  }

  Estimate(@order, plan_for(@order.requests(free), free), free, @reserved)
}

// The order, the stock or the settings have changed since the clerk saw the estimate.
pub data OutOfDate {}

// The order has a row that has to be finished or removed first.
pub data Unfinished {}

// An order can be sold or reserved if it's finished, and still works out as the clerk saw it.
fn Shop.refuse_unless_ready(self, seen: Estimate) {
  if seen != @estimate() { fail OutOfDate {} }
  if not seen.unfinished.is_empty() { fail Unfinished {} }
}

// Puts a blank order with the next number at the counter, and returns the one that was there.
fn Shop.start_next_order(edit self) -> Order {
  previous = replace(edit @order, Order(@next_number))
  @next_number += 1
  previous
}

// How many times the shop has just this order, at the counter, on hold or reserved.
pub spec fn Shop.copies_of(self, order: Order) -> Int {
  Int(@order == order) + @held.count_of(order) + @reserved.count(it => it.order == order)
}

// No order has been lost, changed or doubled, and the yard and the sales have been left alone.
pub spec fn Shop.has_same_orders_and_stock(self, before: Shop) -> Bool {
  identical(@yard, before.yard) and @sales == before.sales and every order: Order {
    order.is_blank() or @copies_of(order) == before.copies_of(order)
  }
}
