// Sends an order to the saw, from the counter or from its reservation.
part of shop

// A browser gives a site about 5 MB, so only the latest sales are kept.
pub const max_sales = 100

// Sends the order at the counter to the saw, provided that it still works out as the clerk saw it.
pub fn Shop.sell(edit self, seen: Estimate, now: Moment) -> Sale {
  spec order = old @order
  spec yard = old @yard
  claim if succeeds { result.has_taken_its_boards(yard, @yard) }
  claim if succeeds { result.has_racked_its_offcuts(yard, @yard) }
  claim every tag: Int {
    if yard.rack.is_spent(tag) { @yard.rack.is_spent(tag) }
  }

  // An order is never sold while a row's type is still to be chosen, or a row is unfinished.
  claim if succeeds {
    every row in order.rows { not yard.is_unclear(row.lumber) }
  }

  claim if succeeds { result.estimate.unfinished.is_empty() }

  // A finished order is sold if it works out as it was seen, and a refusal changes nothing.
  claim succeeds == (seen == (old self).estimate() and seen.unfinished.is_empty())
  claim if fails { identical(self, old self) } else { result.estimate == seen }

  // The papers have each of the order's pieces just once, on a board or as unavailable.
  claim if succeeds {
    every piece: Piece {
      drawn(piece, seen.batches) + listed(piece, seen.shortages)
        == wanted(piece, order.requests(free_part(yard, old @reserved)))
    }
  }

  // The sale is kept, and its order leaves the counter, so that it can't be sold again.
  claim if succeeds {
    @sales.first() == result and @order.is_blank() and @held == old @held
  }

  claim @reserved == old @reserved

  @refuse_unless_ready(seen)
  sale = @record_sale(seen, now)
  _ = @start_next_order()
  sale
}

// These reserved boards don't hold their pieces with the yard's blade and trim as they are now.
pub data TooTight { boards: List<Board> }

// Sells a reserved order as it was promised, to be cut as the yard cuts now.
pub fn Shop.sell_reserved(edit self, seen: Reservation, now: Moment) -> Sale {
  spec yard = old @yard
  spec saw = yard.settings.saw

  // Prices and stock can't stand in its way, and a refusal changes nothing.
  spec fits = every batch in seen.estimate.batches { batch.board.fits(saw) }
  claim succeeds == ((old @reserved).has(seen) and fits)
  claim if fails { identical(self, old self) }

  // The pieces, the boards and the amounts are those that were reserved,
  claim if succeeds {
    result.estimate
      == Estimate { ..seen.estimate, saw, shortest_leftover: yard.settings.shortest_leftover }
  }

  // each board still has room for its pieces,
  claim if succeeds {
    every batch in seen.estimate.batches {
      if batch.board.is_sound(seen.estimate.saw) { batch.board.is_sound(saw) }
    }
  }

  // and the stock changes as it does in any sale.
  claim if succeeds { result.has_taken_its_boards(yard, @yard) }
  claim if succeeds { result.has_racked_its_offcuts(yard, @yard) }
  claim every tag: Int {
    if yard.rack.is_spent(tag) { @yard.rack.is_spent(tag) }
  }

  // The sale uses the reservation up, so that it can't be sold again, and no other order changes.
  claim if succeeds { @sales.first() == result and @has_released(seen, old self) }
  claim @order == old @order and @held == old @held

  at = @reserved.find(seen) else fail NotReserved {}
  settings = copy @yard.settings
  boards = seen.estimate.batches.map(batch => batch.board).filter(it => not it.fits(settings.saw))
  if not boards.is_empty() { fail TooTight { boards } }

  _ = @reserved.remove(at)
  @record_sale(
    Estimate { ..seen.estimate, saw: settings.saw, shortest_leftover: settings.shortest_leftover },
    now,
  )
}

// Takes an estimate's boards out of stock, racks its offcuts, and keeps the sale.
fn Shop.record_sale(edit self, estimate: Estimate, now: Moment) -> Sale {
  proved require every batch in estimate.batches { batch.count >= 1 }
  proved require every source: Source {
    boards_from(source, estimate.batches) + boards_reserved(source, @reserved)
      <= @yard.on_hand(source)
  }

  claim succeeds and result.estimate == estimate and @sales.first() == result
  claim succeeds and result.has_taken_its_boards(old @yard, @yard)
  claim succeeds and result.has_racked_its_offcuts(old @yard, @yard)
  claim every tag: Int {
    if (old @yard.rack).is_spent(tag) { @yard.rack.is_spent(tag) }
  }

  @yard.take_boards(estimate.batches)
  sale = Sale {
    estimate,
    sold_at: now,
    first_tag: @yard.rack.next_tag,
    yard_name: @yard.settings.name,
  }

  @yard.rack.add_all(new_leftovers(estimate))
  prove every tag, _ in @yard.rack.leftovers {
    if tag >= sale.first_tag {
      any at in 0..estimate.batches.size { sale.gives_tag(at, tag) }
    }
  } by {
    proof is_for_a_batch(sale, tag, estimate.batches.size)
  }

  @sales.insert(0, sale)
  @sales.truncate(max_sales)
  sale
}
