// An order whose wood is set aside, and whose price is promised. The wood stays in the yard's
// stock, so what's reserved is always worked out from the reservations, and is never counted twice.
import json { Json }
import time { Date }
import ./estimate { Estimate, boards_from }
import ./length { Length }
import ./order { Order }
import ./plan { Source, Supply }
import ./yard { Yard }

// `order` is what comes back to the counter, and `estimate` is what was promised for it.
pub data Reservation is Json {
  order: Order,
  estimate: Estimate,
  reserved_at: Moment,
  last_day: Date,
  yard_name: Text,
}

pub fn Reservation.has_ended(self, today: Date) -> Bool {
  today.day_number() > @last_day.day_number()
}

// How many boards of this stack or leftover are reserved, for all the orders together.
pub spec fn boards_reserved(source: Source, reserved: [Reservation]) -> Int {
  reserved.sum(reservation => boards_from(source, reservation.estimate.batches))
}

pub fn count_reserved(source: Source, reserved: [Reservation]) -> Int {
  claim result == boards_reserved(source, reserved)

  reserved.sum(reservation => reservation.estimate.batches.sum(batch => {
    if batch.board.supply.source() == source { batch.count } else { 0 }
  }))
}

// The numbers of the orders that have reserved any such wood.
pub fn orders_with(reserved: [Reservation], is_such: pure fn(Supply) -> Bool) -> List<Int> {
  reserved
    .filter(reservation => reservation.estimate.batches.any(batch => is_such(batch.board.supply)))
    .map(reservation => reservation.order.number)
}

// The yard as other orders see it, without the wood that's reserved.
pub fn free_part(yard: Yard, reserved: [Reservation]) -> Yard {
  proved require every source: Source {
    0 <= boards_reserved(source, reserved) <= yard.on_hand(source)
  }

  claim every name: Text, length: Length {
    result.has_given(yard, name, length, boards_reserved(:stack(name, length), reserved))
  }

  claim every tag: Int {
    result.rack.leftovers.get(tag)
      == if boards_reserved(:leftover(tag), reserved) == 0 {
        yard.rack.leftovers.get(tag)
      } else {
        none
      }
  }

  claim result.settings == yard.settings and result.lumber.keys() == yard.lumber.keys()

  var lumber = copy yard.lumber
  for name, edit of_type in lumber {
    for length, edit stack in of_type.stacks {
      stack.on_hand -= count_reserved(:stack(name, length), reserved)
    }
  }

  Yard {
    ..yard,
    lumber,
    rack: yard.rack.only(tag => count_reserved(:leftover(tag), reserved) == 0),
  }
}
