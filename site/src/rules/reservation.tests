import json
import ./length { foot, inch }
import ./plan { Board }
import ./sample
import ./shop { NotReserved, Shop, TooTight, Unfinished, WoodReserved }
import ./yard { OutOfDate }

const oak = "1x10 Oak"
const oak_stack = Source.stack(oak, 8 * foot)
const noon = Moment.checked_from_ms(1_803_902_400_000) else panic("this is in range")

fn march(day: Int) -> Date { Date.of(2027, 3, day) else panic("March has no such day") }

// Each row has its quantity and its length.
fn type_oak(edit shop: Shop, rows: [(Str, Str)]) {
  for (quantity, length) in rows {
    id = shop.order.next_id
    shop.order.enter(id, :lumber, oak)
    shop.order.enter(id, :quantity, quantity)
    shop.order.enter(id, :length, length)
  }
}

fn reserve_oak(edit shop: Shop, rows: [(Str, Str)]) -> Reservation {
  type_oak(edit shop, rows)
  shop.reserve(shop.estimate(), noon, march(1))
}

// Order 1001 has two of the nine oak boards, and leftover #5.
fn shop_with_1001() -> Shop {
  var shop = Shop(sample.yard(), Order(1001))
  _ = reserve_oak(edit shop, [("2", "70"), ("1", "28")])
  shop
}

test "reserving fixes the quote and starts a new order, and nothing leaves the stock" {
  shop = shop_with_1001()
  expect shop.reserved.map(it => (it.order.number, it.estimate.quote.total().units, it.last_day))
    == [(1001, 13769, march(8))]
  expect shop.order == Order(1002) and shop.yard == sample.yard() and shop.sales == []
  expect [oak_stack, :leftover(5), :leftover(4)].map(it => count_reserved(it, shop.reserved))
    == [2, 1, 0]
  expect json.decode<Shop>(json.encode(shop)) == shop
}

test "another order is planned and sold without the reserved wood" {
  var shop = shop_with_1001()
  type_oak(edit shop, [("1", "28")])
  expect shop.estimate().quote.subtotal() == 58.50

  type_oak(edit shop, [("8", "8 ft")])
  expect shop.sell(shop.estimate(), noon).estimate.board_count() == 7
  expect shop.yard.on_hand(oak_stack) == 2 and shop.yard.on_hand(:leftover(5)) == 1
}

test "an order that's unfinished, or isn't as it was seen, isn't reserved" {
  var shop = shop_with_1001()
  type_oak(edit shop, [("1", "70")])
  seen = shop.estimate()
  type_oak(edit shop, [("1", "")])
  before = copy shop
  expect shop.reserve(seen, noon, march(1)) fails OutOfDate {}
  expect shop.reserve(shop.estimate(), noon, march(1)) fails Unfinished {}
  expect shop == before
}

test "the stock can't lose reserved wood, and the refusal has just the orders that it would hurt" {
  var shop = shop_with_1001()
  _ = reserve_oak(edit shop, [("1", "90")])
  before = copy shop
  expect shop.change_yard(
    it => it.change_stack(oak, 8 * foot, stack => stack.on_hand = 2)
  ) fails WoodReserved { orders: [1001, 1002] }
  expect shop.change_yard(it => it.remove_stack(oak, 8 * foot)) fails WoodReserved {
    orders: [1001, 1002],
  }

  expect shop.change_yard(it => it.remove_lumber(oak)) fails WoodReserved { orders: [1001, 1002] }
  expect shop.change_yard(it => _ = it.rack.remove(5)) fails WoodReserved { orders: [1001] }
  expect shop == before

  shop.change_yard(it => it.change_stack(oak, 8 * foot, stack => stack.on_hand = 3))
  shop.change_yard(it => it.remove_lumber("4x4 Cedar"))
  expect shop.yard.on_hand(oak_stack) == 3 and shop.yard.on_hand(:leftover(4)) == 0
}

test "saved text that promises more wood than there is doesn't load" {
  saved = json.encode(shop_with_1001())
  expect json.try_decode<Shop>(saved.replace(`"on_hand":9`, `"on_hand":2`)) is not none
  expect json.try_decode<Shop>(saved.replace(`"on_hand":9`, `"on_hand":1`)) is none
}

test "a short row names just the orders whose wood could hold its piece" {
  var shop = Shop(sample.yard(), Order(1001))
  for row in [("1", "28"), ("4", "90"), ("5", "90")] { _ = reserve_oak(edit shop, [row]) }
  type_oak(edit shop, [("1", "28"), ("1", "28 1/2"), ("1", "9 ft")])
  shop.order.enter(4, :length, "20")
  shop.order.enter(4, :lumber, "teak")
  expect shop.estimate().shortages.map(it => (it.reason, it.reserved_for)) == [
    (:ran_out, [1001, 1002, 1003]),
    (:ran_out, [1002, 1003]),
    (:too_long(8 * foot), []),
    (:not_stocked, []),
  ]
}

test "a type whose only wood is a reserved leftover is still stocked" {
  var shop = Shop(sample.yard(), Order(1001))
  shop.change_yard(it => it.remove_stack(oak, 8 * foot))
  _ = reserve_oak(edit shop, [("1", "28")])
  type_oak(edit shop, [("1", "28"), ("1", "30")])
  expect shop.estimate().shortages.map(it => (it.reason, it.reserved_for))
    == [(:ran_out, [1001]), (:too_long(29 * inch), [])]
}

test "a reserved order is sold once, at its own amounts, and with today's shortest leftover" {
  var shop = shop_with_1001()
  seen = copy shop.reserved[0]
  shop.change_yard(yard => {
    yard.change_stack(oak, 8 * foot, stack => (stack.price, stack.on_hand) = (70.00, 2))
    yard.settings.shortest_leftover = 26 * inch
  })

  sale = shop.sell_reserved(seen, noon)
  expect sale.estimate.quote.total() == 137.69 and sale.estimate.batches == seen.estimate.batches
  expect shop.yard.on_hand(oak_stack) == 0
    and shop.yard.rack.leftovers.keys().sorted() == [1, 2, 3, 4]
  before = copy shop
  expect shop.sell_reserved(seen, noon) fails NotReserved {}
  expect shop.reopen(seen) fails NotReserved {}
  expect shop == before
}

test "a wider blade stops the sale of just the boards that it no longer fits" {
  var shop = shop_with_1001()
  seen = copy shop.reserved[0]
  shop.change_yard(yard => yard.settings.saw.blade = 17)
  before = copy shop
  expect shop.sell_reserved(seen, noon) fails TooTight {
    boards: [Board { supply: Supply { origin: :leftover(5), .. }, .. }],
  }

  expect shop == before
}

test "an order that's reopened and reserved again isn't the one that the clerk was asked about" {
  var shop = shop_with_1001()
  seen = copy shop.reserved[0]
  shop.reopen(seen)
  expect shop.order == seen.order and shop.held == [] and shop.reserved == []
  _ = shop.reserve(shop.estimate(), noon + 1m, march(1))
  expect shop.sell_reserved(seen, noon + 2m) fails NotReserved {}
}
