// All that the page saves: the yard, the order at the counter, those on hold, and past sales.
import json { Json }
import ./estimate { Estimate, drawn, listed, new_boards, plan_for, wanted }
import ./length { Length }
import ./order { Order }
import ./plan { Piece }
import ./rack { Leftover }
import ./yard { OutOfDate, Yard }

// A browser gives a site about 5 MB, so only the latest sales are kept.
pub const max_sales = 100

// The offcuts that went on the rack were tagged in the order of the batches, from `first_tag`.
pub data Sale is Json { estimate: Estimate, sold_at: Moment, first_tag: Int }

pub data Shop is Json {
  yard: Yard,
  order: Order,
  next_number: Int,
  held: List<Order> = [],
  sales: List<Sale> = [],
}

// The order has a row that has to be finished or removed first.
pub data Unfinished {}

// Sends the order at the counter to the saw, provided that it still works out as the clerk saw it.
pub fn Shop.sell(edit self, seen: Estimate, now: Moment) -> Sale {
  // Each leftover on the saw ticket had never been used before, and can never be used again.
  claim if succeeds {
    every batch in result.estimate.batches {
      if batch.board.supply.origin is :leftover(tag) {
        not (old @yard.rack).is_spent(tag) and @yard.rack.is_spent(tag)
      }
    }
  }

  claim every tag: Int {
    if (old @yard.rack).is_spent(tag) { @yard.rack.is_spent(tag) }
  }

  // An order is never sold while a row's type is still to be chosen, or a row is unfinished.
  claim if succeeds {
    every row in old @order.rows { not (old @yard).is_unclear(row.lumber) }
  }

  claim if succeeds { result.estimate.unfinished.is_empty() }

  // A finished order is sold if it works out as it was seen, and a refusal changes nothing.
  spec order = old @order
  spec yard = old @yard
  spec is_as_seen = seen == Estimate(order, plan_for(order.requests(yard), yard), yard)
  claim succeeds == (is_as_seen and seen.unfinished.is_empty())
  claim if fails { identical(self, old self) } else { result.estimate == seen }

  // The papers have each of the order's pieces just once, on a board or as unavailable.
  claim if succeeds {
    every piece: Piece {
      drawn(piece, seen.batches) + listed(piece, seen.shortages)
        == wanted(piece, order.requests(yard))
    }
  }

  // Each stack loses just the boards that the saw ticket calls for.
  claim if succeeds {
    every name: Text, length: Length {
      @yard.has_given(yard, name, length, new_boards(name, length, seen.batches))
    }
  }

  plan = plan_for(@order.requests(@yard), @yard)
  estimate = Estimate(@order, plan, @yard)
  if estimate != seen { fail OutOfDate {} }
  if not estimate.unfinished.is_empty() { fail Unfinished {} }

  @yard.take_boards(plan)
  sale = Sale { estimate, sold_at: now, first_tag: @yard.rack.next_tag }
  for leftover in new_leftovers(seen) { _ = @yard.rack.add(leftover) }
  @sales.insert(0, sale)
  @sales.truncate(max_sales)
  @order = Order(@next_number)
  @next_number += 1
  sale
}

fn new_leftovers(estimate: Estimate) -> List<Leftover> {
  var leftovers = List<Leftover>()
  for batch in estimate.batches {
    if estimate.offcut(batch.board) is some((length, :rack)) {
      leftovers += List.filled(batch.count, Leftover { lumber: batch.board.supply.lumber, length })
    }
  }

  leftovers
}

// The first and last tags for the offcuts of one batch, if they go on the rack.
pub fn Sale.tags_for(self, at: Size) -> (Int, Int)? {
  batch = @estimate.batches[at]
  if @estimate.offcut(batch.board) is not some((_, :rack)) { return none }
  first = @first_tag + @estimate.batches[..at].sum(earlier => {
    if @estimate.offcut(earlier.board) is some((_, :rack)) { earlier.count } else { 0 }
  })

  (first, first + batch.count - 1)
}

// An order on hold reserves nothing. It's planned afresh when it comes back to the counter.
pub fn Shop.start_order(edit self) {
  if @order.is_blank() { return }
  @held.insert(0, replace(edit @order, Order(@next_number)))
  @next_number += 1
}

pub fn Shop.resume(edit self, number: Int) {
  at = @held.find_where(order => order.number == number) else return
  resumed = @held.remove(at)
  set_aside = replace(edit @order, resumed)
  if not set_aside.is_blank() { @held.insert(0, set_aside) }
}

pub fn Shop.discard(edit self, number: Int) { @held.retain(order => order.number != number) }
