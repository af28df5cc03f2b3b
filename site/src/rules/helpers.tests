import random
import ./estimate { Estimate, plan_for }
import ./length { Length, foot }
import ./money { Usd }
import ./order { Order }
import ./patterns { Need }
import ./rack { Leftover }
import ./sample
import ./saw { Saw }
import ./yard { Lumber, Stack, Yard }

pub const usual_saw = Saw { blade: 8, trim: 16 }

// This is on March 1, 2027, in UTC.
pub const noon = Moment.checked_from_ms(1_803_902_400_000) else panic("this is in range")

// The length that's left out, the subtotal in cents, and the number of boards. Lower is better.
pub type PlanScore = (Int, Int, Int)

// The type is entered last, so that a blank one isn't filled in from the row above.
pub fn add_row(edit order: Order, quantity: Str, lumber: Str, length: Str) {
  id = order.next_id
  order.enter(id, :quantity, quantity)
  order.enter(id, :length, length)
  order.enter(id, :lumber, lumber)
}

// Each row has its quantity, its type and its length.
pub fn order_of(rows: [(Str, Str, Str)]) -> Order {
  var order = Order(1)
  for (quantity, lumber, length) in rows { add_row(edit order, quantity, lumber, length) }
  order
}

pub fn estimate_of(order: Order, yard: Yard = sample.yard()) -> Estimate {
  Estimate(order, plan_for(order.requests(yard), yard), yard)
}

pub fn need(length: Length, count: Int) -> Need {
  Need { length, count, can_go_whole: false, is_cheaper_whole: false }
}

// Round prices make ties, a stack may be short, and the fee may be more than a board costs.
pub fn drawn_yard(edit rng: random.Rng, leftovers: Int) -> Yard {
  var yard = sample.yard()
  yard.settings.saw = Saw { blade: 8 * rng.below(2), trim: 16 * rng.below(2) }
  yard.settings.cutting_fee = Usd.units([0, 25, 50, 100, 400, 1500][rng.below(6)])
  var pine = Lumber { leftover_rate: Usd.units(25 * rng.below(4)), stacks: Map() }
  for _ in 0..3 {
    feet = 4 + 2 * rng.below(7)
    price = Usd.units(25 * (2 * feet + rng.below(8)))
    pine.stacks[feet * foot] = Stack { price, on_hand: rng.below(4) }
  }

  yard.lumber["pine"] = pine
  for _ in 0..leftovers {
    _ = yard.rack.add(Leftover { lumber: "pine", length: 2 * foot + 8 * rng.below(600) })
  }

  yard
}
