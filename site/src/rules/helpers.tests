import random
import ./length { foot }
import ./money { Usd }
import ./order { Order }
import ./rack { Leftover }
import ./sample
import ./saw { Saw }
import ./yard { Lumber, Stack, Yard }

// Each row has its quantity, its type and its length.
pub fn order_of(rows: [(Str, Str, Str)]) -> Order {
  var order = Order(1)
  for (quantity, lumber, length) in rows {
    id = order.next_id
    order.enter(id, :lumber, lumber)
    order.enter(id, :quantity, quantity)
    order.enter(id, :length, length)
  }

  order
}

// Round prices make ties, a stack may be short, and the fee may be more than a board costs.
pub fn drawn_yard(edit rng: random.Rng, leftovers: Int) -> Yard {
  var yard = sample.yard()
  yard.settings.saw = Saw { blade: 8 * rng.below(2), trim: 16 * rng.below(2) }
  yard.settings.cutting_fee = Usd.units([0, 25, 50, 100, 400, 1500][rng.below(6)])
  var pine = Lumber { leftover_rate: Usd.units(25 * rng.below(4)), stacks: Map() }
  for _ in 0..3 {
    feet = 4 + 2 * rng.below(7)
    price = Usd.units(25 * (2 * feet + rng.below(8)))
    pine.stacks[feet * foot] = Stack { price, on_hand: rng.below(4) }
  }

  yard.lumber["pine"] = pine
  for _ in 0..leftovers {
    _ = yard.rack.add(Leftover { lumber: "pine", length: 2 * foot + 8 * rng.below(600) })
  }

  yard
}
