// An order whose wood is set aside, and whose price is promised. The wood stays in the yard's
// stock, so what's reserved is always worked out from the reservations, and is never counted twice.
import json { Json }
import time { Date }
import ./estimate { Estimate, boards_from }
import ./length { Length }
import ./order { Order }
import ./plan { Source, Supply }
import ./yard { Lumber, Stack, Yard }

// `order` is what comes back to the counter, and `estimate` is what was promised for it.
pub data Reservation is Json {
  order: Order,
  estimate: Estimate,
  reserved_at: Moment,
  last_day: Date,
  yard_name: Text,
}

pub fn Reservation.has_ended(self, today: Date) -> Bool {
  today.day_number() > @last_day.day_number()
}

// How many boards of this stack or leftover are reserved, for all the orders together.
pub spec fn boards_reserved(source: Source, reserved: [Reservation]) -> Int {
  reserved.sum(reservation => boards_from(source, reservation.estimate.batches))
}

pub fn count_reserved(source: Source, reserved: [Reservation]) -> Int {
  claim result == boards_reserved(source, reserved)

  reserved.sum(reservation => reservation.estimate.batches.sum(batch => {
    if batch.board.supply.source() == source { batch.count } else { 0 }
  }))
}

// The numbers of the orders that have reserved any such wood.
pub fn orders_with(reserved: [Reservation], is_such: pure fn(Supply) -> Bool) -> List<Int> {
  reserved
    .filter(reservation => reservation.estimate.batches.any(batch => is_such(batch.board.supply)))
    .map(reservation => reservation.order.number)
}

// The yard as other orders see it, without the wood that's reserved.
pub fn free_part(yard: Yard, reserved: [Reservation]) -> Yard {
  // It has each stack at its price, less just the reserved boards, and each unreserved leftover.
  claim every name: Text {
    match (yard.lumber.get(name), result.lumber.get(name)) {
      (some(whole), some(free)) => is_free_part(free, whole, name, reserved)
      (none, none) => true
      else => false
    }
  }

  claim every tag: Int {
    result.rack.leftovers.get(tag)
      == if is_reserved(tag, reserved) { none } else { yard.rack.leftovers.get(tag) }
  }

  claim result.settings == yard.settings
  claim every typed: Text { result.is_unclear(typed) == yard.is_unclear(typed) }

  var lumber = copy yard.lumber
  for name, whole in yard.lumber {
    invariant lumber.keys() == yard.lumber.keys()
    invariant every done, was in yard.lumber {
      _rest.has(done)
        or (lumber.get(done) is some(free) and is_free_part(free, was, done, reserved))
    }

    lumber[name] = free_boards(whole, name, reserved)
  }

  Yard { ..yard, lumber, rack: yard.rack.without(reserved_tags(reserved)) }
}

pub spec fn is_reserved(tag: Int, reserved: [Reservation]) -> Bool {
  any reservation in reserved {
    any batch in reservation.estimate.batches { batch.board.supply.origin == :leftover(tag) }
  }
}

fn reserved_tags(reserved: [Reservation]) -> Set<Int> {
  claim every tag: Int { result.has(tag) == is_reserved(tag, reserved) }

  var tags = Set<Int>()
  for at, reservation in reserved {
    for done, batch in reservation.estimate.batches {
      invariant every tag: Int {
        tags.has(tag)
          == (is_reserved(tag, reserved[..at]) or any it in reservation.estimate.batches[..done] {
            it.board.supply.origin == :leftover(tag)
          })
      }

      if batch.board.supply.origin is :leftover(tag) { tags.add(tag) }
    }
  }

  tags
}

pub spec fn is_free_part(free: Lumber, whole: Lumber, name: Text, reserved: [Reservation]) -> Bool {
  free.leftover_rate == whole.leftover_rate and every length: Length {
    match (whole.stacks.get(length), free.stacks.get(length)) {
      (some(all), some(rest)) => rest.price == all.price
        and rest.on_hand == all.on_hand - boards_reserved(:stack(name, length), reserved)
      (none, none) => true
      else => false
    }
  }
}

fn free_boards(whole: Lumber, name: Text, reserved: [Reservation]) -> Lumber {
  claim is_free_part(result, whole, name, reserved)

  var free = copy whole
  for length, stack in whole.stacks {
    invariant every other: Length { free.stacks.has(other) == whole.stacks.has(other) }
    invariant every done, all in whole.stacks {
      _rest.has(done)
        or (free.stacks.get(done) is some(rest)
          and rest.price == all.price
          and rest.on_hand == all.on_hand - boards_reserved(:stack(name, done), reserved))
    }

    on_hand = stack.on_hand - count_reserved(:stack(name, length), reserved)
    free.stacks[length] = Stack { ..stack, on_hand }
  }

  free
}
