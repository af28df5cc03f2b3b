import json
import random
import ./helpers { add_row, noon }
import ./length { foot, inch }
import ./money { Usd }
import ./plan { Board }
import ./quote { Quote }
import ./sample
import ./shop { NotReserved, OutOfDate, Shop, TooTight, Unfinished, WoodReserved }

const oak = "1x10 Oak"
const oak_stack = Source.stack(oak, 8 * foot)

fn march(day: Int) -> Date { Date.of(2027, 3, day) else panic("March has no such day") }

// Each row has its quantity and its length.
fn reserve_oak(edit shop: Shop, rows: [(Str, Str)]) -> Reservation {
  for (quantity, length) in rows { add_row(edit shop.order, quantity, oak, length) }
  shop.reserve(shop.estimate(), noon, march(1))
}

// Order 1001 has two of the nine oak boards, and leftover #5.
fn shop_with_1001() -> Shop {
  var shop = Shop(sample.yard(), Order(1001))
  _ = reserve_oak(edit shop, [("2", "70"), ("1", "28")])
  shop
}

test "reserving fixes the quote and starts a new order, and nothing leaves the stock" {
  shop = shop_with_1001()
  expect shop.reserved.map(it => (it.order.number, it.estimate.quote.total().units, it.last_day))
    == [(1001, 13769, march(8))]
  expect shop.order == Order(1002) and shop.yard == sample.yard() and shop.sales == []
  expect [oak_stack, :leftover(5), :leftover(4)].map(it => count_reserved(it, shop.reserved))
    == [2, 1, 0]
  expect json.decode<Shop>(json.encode(shop)) == shop
}

test "another order is planned and sold without the reserved wood" {
  var shop = shop_with_1001()
  add_row(edit shop.order, "1", oak, "28")
  expect shop.estimate().quote.subtotal() == 58.50

  add_row(edit shop.order, "8", oak, "8 ft")
  expect shop.sell(shop.estimate(), noon).estimate.board_count() == 7
  expect shop.yard.on_hand(oak_stack) == 2 and shop.yard.on_hand(:leftover(5)) == 1
}

test "an order that's unfinished, or isn't as it was seen, isn't reserved" {
  var shop = shop_with_1001()
  add_row(edit shop.order, "1", oak, "70")
  seen = shop.estimate()
  add_row(edit shop.order, "1", oak, "")
  before = copy shop
  expect shop.reserve(seen, noon, march(1)) fails OutOfDate {}
  expect shop.reserve(shop.estimate(), noon, march(1)) fails Unfinished {}
  expect shop == before
}

test "the stock can't lose reserved wood, and the refusal has just the orders that it would hurt" {
  var shop = shop_with_1001()
  _ = reserve_oak(edit shop, [("1", "90")])
  before = copy shop
  expect shop.change_yard(
    it => it.change_stack(oak, 8 * foot, stack => stack.on_hand = 2)
  ) fails WoodReserved { orders: [1001, 1002] }
  expect shop.change_yard(it => it.remove_stack(oak, 8 * foot)) fails WoodReserved {
    orders: [1001, 1002],
  }

  expect shop.change_yard(it => it.remove_lumber(oak)) fails WoodReserved { orders: [1001, 1002] }
  expect shop.change_yard(it => _ = it.rack.remove(5)) fails WoodReserved { orders: [1001] }
  expect shop == before

  shop.change_yard(it => it.change_stack(oak, 8 * foot, stack => stack.on_hand = 3))
  shop.change_yard(it => it.remove_lumber("4x4 Cedar"))
  expect shop.yard.on_hand(oak_stack) == 3 and shop.yard.on_hand(:leftover(4)) == 0
}

test "saved text that promises more wood than there is doesn't load" {
  saved = json.encode(shop_with_1001())
  expect json.try_decode<Shop>(saved.replace(`"on_hand":9`, `"on_hand":2`)) is not none
  expect json.try_decode<Shop>(saved.replace(`"on_hand":9`, `"on_hand":1`)) is none
}

test "a reserved leftover can't be made shorter or longer until its order is reopened" {
  var shop = shop_with_1001()
  _ = reserve_oak(edit shop, [("1", "90")])
  before = copy shop
  length = Length(each(27 * inch, 29 * inch - 1, 29 * inch + 1, 5 * foot))
  expect shop.correct_leftover(5, length) fails WoodReserved { orders: [1001] }
  shop.correct_leftover(5, 29 * inch)
  expect shop == before

  shop.reopen(before.reserved[0])
  shop.correct_leftover(5, length)
  expect shop.yard.rack.leftovers[5].length == length
}

test "a short row names just the orders whose wood could hold its piece" {
  var shop = Shop(sample.yard(), Order(1001))
  for row in [("1", "28"), ("4", "90"), ("5", "90")] { _ = reserve_oak(edit shop, [row]) }
  for length in ["28", "28 1/2", "9 ft"] { add_row(edit shop.order, "1", oak, length) }
  add_row(edit shop.order, "", "teak", "20")
  expect shop.estimate().shortages.map(it => (it.reason, it.reserved_for)) == [
    (:ran_out, [1001, 1002, 1003]),
    (:ran_out, [1002, 1003]),
    (:too_long(8 * foot), []),
    (:not_stocked, []),
  ]
}

test "a type whose only wood is a reserved leftover is still stocked" {
  var shop = Shop(sample.yard(), Order(1001))
  shop.change_yard(it => it.remove_stack(oak, 8 * foot))
  _ = reserve_oak(edit shop, [("1", "28")])
  for length in ["28", "30"] { add_row(edit shop.order, "1", oak, length) }
  expect shop.estimate().shortages.map(it => (it.reason, it.reserved_for))
    == [(:ran_out, [1001]), (:too_long(29 * inch), [])]
}

test "a reserved order is sold once, at its own amounts, and with today's shortest leftover" {
  var shop = shop_with_1001()
  seen = copy shop.reserved[0]
  shop.change_yard(yard => {
    yard.change_stack(oak, 8 * foot, stack => (stack.price, stack.on_hand) = (70.00, 2))
    yard.settings.shortest_leftover = 26 * inch
  })

  sale = shop.sell_reserved(seen, noon)
  expect sale.estimate.quote.total() == 137.69 and sale.estimate.batches == seen.estimate.batches
  expect shop.yard.on_hand(oak_stack) == 0
    and shop.yard.rack.leftovers.keys().sorted() == [1, 2, 3, 4]
  before = copy shop
  expect shop.sell_reserved(seen, noon) fails NotReserved {}
  expect shop.reopen(seen) fails NotReserved {}
  expect shop == before
}

test "a wider blade stops the sale of just the boards that it no longer fits" {
  var shop = shop_with_1001()
  seen = copy shop.reserved[0]
  shop.change_yard(yard => yard.settings.saw.blade = 17)
  before = copy shop
  expect shop.sell_reserved(seen, noon) fails TooTight {
    boards: [Board { supply: Supply { origin: :leftover(5), .. }, .. }],
  }

  expect shop == before
}

test "an order that's reopened and reserved again isn't the one that the clerk was asked about" {
  var shop = shop_with_1001()
  seen = copy shop.reserved[0]
  shop.reopen(seen)
  expect shop.order == seen.order and shop.held == [] and shop.reserved == []
  _ = shop.reserve(shop.estimate(), noon + 1m, march(1))
  expect shop.sell_reserved(seen, noon + 2m) fails NotReserved {}
}

// A slow model of README.md's rules for reservations, kept apart from Shop so that one slip can't
// change both. It knows a board by its tag, or 0 for a new one, and has each order that has been
// typed, by its number.
data Ledger { boards: Int, orders: Map<Int, Entry> }
data Entry { order: Order, status: Status }
type Status = open | reserved(Promise) | expired | sold
data Promise { seen: Reservation, last_day: Int, wood: List<Int>, total: Usd }

fn wood_in(quote: Quote) -> List<Int> {
  quote.lines.flat_map(line => {
    List.filled(line.count, if line.supply.origin is :leftover(tag) { tag } else { 0 })
  })
}

fn Ledger.promises(self) -> List<Promise> {
  @orders.filter_map((_, entry) => if entry.status is :reserved(it) { it } else { none })
}

fn Ledger.promised(self) -> List<Int> { @promises().flat_map(it => it.wood) }

fn Ledger.numbers(self, is_such: fn(Status) -> Bool) -> List<Int> {
  @orders.filter((_, entry) => is_such(entry.status)).keys().sorted()
}

fn Ledger.expect_same(self, shop: Shop) {
  // Each order that isn't sold is in just one place, as it was typed.
  orders =
    [shop.order].filter(it => not it.is_blank()) + shop.held + shop.reserved.map(it => it.order)
  expect orders.map(it => it.number).sorted() == @numbers(it => it is not :sold)
  expect orders.all(order => order == @orders[order.number].order)
  expect shop.reserved.map(it => it.order.number).sorted() == @numbers(it => it is :reserved(_))
  expect shop.expired.sorted() == @numbers(it => it is :expired)
  expect shop.sales.map(it => it.estimate.number).sorted() == @numbers(it => it is :sold)

  // The yard has all that's promised, and the counter's plan besides.
  wood = @promised() + wood_in(shop.estimate().quote)
  expect shop.yard.lumber[oak].stacks[8 * foot].on_hand == @boards
  expect wood.count(tag => tag == 0) <= @boards
  for tag in wood.filter(it => it != 0) {
    expect shop.yard.rack.leftovers.has(tag) and wood.count(it => it == tag) == 1
  }

  // A leftover is quoted at the length that it has on the rack.
  for quote in @promises().map(it => it.seen.estimate.quote) + [shop.estimate().quote] {
    for line in quote.lines {
      if line.supply.origin is :leftover(tag) {
        expect shop.yard.rack.leftovers[tag].length == line.supply.length
      }
    }
  }
}

test "through a month's trade, the shop agrees with a ledger" (seed: u32) {
  var rng = random.new(seed)
  var shop = Shop(sample.yard(), Order(1001))
  var ledger = Ledger { boards: 9, orders: Map() }, day = 1, days = 7
  var questions = List<Promise>()
  for step in 0..60 {
    now = noon + 1m * step
    number = shop.order.number
    match rng.below(10) {
      0..=2 => {
        add_row(edit shop.order, "{1 + rng.below(2)}", oak, "{[20, 28, 40, 60, 96][rng.below(5)]}")
        ledger.orders[number] = Entry { order: shop.order, status: :open }
      }
      3 | 4 if not shop.order.is_blank() => {
        quote = shop.estimate().quote
        if rng.below(4) == 0 {
          _ = shop.sell(shop.estimate(), now)
          ledger.orders[number].status = :sold
          ledger.boards -= wood_in(quote).count(tag => tag == 0)
        } else {
          seen = shop.reserve(shop.estimate(), now, march(day))
          promise = Promise {
            seen,
            last_day: day + days,
            wood: wood_in(quote),
            total: quote.total(),
          }

          ledger.orders[number].status = :reserved(promise)
          questions.push(promise)
        }
      }
      // The clerk may answer a question that was asked long ago.
      5 | 6 if not questions.is_empty() => {
        promise = questions[questions.size - 1 - rng.below(min(3, questions.size))]
        edit entry = ledger.orders[promise.seen.order.number]
        before = copy shop
        if entry.status != :reserved(promise) {
          expect shop.sell_reserved(promise.seen, now) fails NotReserved {}
          expect shop.reopen(promise.seen) fails NotReserved {}
          expect shop == before
        } else if rng.below(2) == 0 {
          quote = shop.sell_reserved(promise.seen, now).estimate.quote
          expect wood_in(quote) == promise.wood and quote.total() == promise.total
          entry.status = :sold
          ledger.boards -= promise.wood.count(tag => tag == 0)
        } else {
          shop.reopen(promise.seen)
          expect shop.order == entry.order
          entry.status = :open
        }
      }
      7 => {
        day = min(day + rng.below(4), 31)
        shop.expire(march(day))
        for _, edit entry in ledger.orders {
          if entry.status is :reserved(promise) and promise.last_day < day {
            entry.status = :expired
          }
        }
      }
      8 if shop.held.last()?.number is some(oldest) => {
        shop.resume(oldest)
        ledger.orders[oldest].status = :open
      }
      else => {
        (count, price, new_days) = (rng.below(12), Usd.units(100 * rng.below(90)), 1 + rng.below(4))
        shop.change_yard(yard => {
          yard.change_stack(oak, 8 * foot, stack => (stack.on_hand, stack.price) = (count, price))
          yard.settings.days_to_reserve = new_days
        }) catch _ {}

        if count >= ledger.promised().count(tag => tag == 0) {
          (ledger.boards, days) = (count, new_days)
        }
      }
    }

    // Now and then a leftover is measured again, which may be one that has gone.
    if rng.below(4) == 0 {
      (tag, length) = (5 + rng.below(5), Length(foot + rng.below(4 * foot)))
      var leftovers = copy shop.yard.rack.leftovers
      if leftovers.has(tag) and not ledger.promised().has(tag) { leftovers[tag].length = length }
      shop.correct_leftover(tag, length) catch _ {}
      expect shop.yard.rack.leftovers == leftovers
    }

    ledger.expect_same(shop)
  }

  expect json.decode<Shop>(json.encode(shop)) == shop
}
