import ./helpers { add_row, noon, order_of }
import ./length { inch }
import ./order { mark_of }
import ./rack { Leftover }
import ./sample
import ./yard { Lumber }

fn Shop.sell_now(edit self) -> Sale { @sell(@estimate(), noon) }

test "a sale takes its boards, and racks its long offcuts under the tags on its ticket" {
  var shop = sample.shop()
  shop.order =
    order_of([("2", "1x10 Oak", "60"), ("1", "4x4 Cedar", "37"), ("1", "1x4 Pine", "40")])
  sale = shop.sell_now()
  expect [0, 1, 2].map(at => sale.tags_for(at)) == [(6, 7), none, (8, 8)]
  expect shop.yard.rack.leftovers.keys().sorted() == [1, 2, 3, 5, 6, 7, 8]
  expect shop.yard.rack.leftovers.get(7) == Leftover { lumber: "1x10 Oak", length: 35 * inch + 32 }
  expect shop.yard.rack.leftovers.get(8) == Leftover { lumber: "1x4 Pine", length: 31 * inch + 32 }
  expect shop.yard.supplies("1x10 Oak")[0].origin == :stock(7)
  expect shop.order == Order(1002)
}

test "a correction changes one leftover's length and price, and nothing else" {
  var shop = sample.shop()
  saved = json.encode(shop)
  shop.correct_leftover(5, 27 * inch + 32)
  expect json.encode(shop) == saved.replace(`"length":1856`, `"length":1760`)

  // 27 1/2 inches at $4.50 a foot is $10.3125.
  expect shop.yard.supplies("1x10 Oak").map(it => (it.origin, it.length, it.price.units))
    == [(:stock(9), 96 * inch, 5800), (:leftover(5), 27 * inch + 32, 1031)]
}

test "correcting a leftover that has gone, or never was, doesn't put one on the rack" {
  var shop = sample.shop()
  shop.change_yard(yard => _ = yard.rack.remove(5))
  before = copy shop
  shop.correct_leftover(each(0, 5, 6), 30 * inch)
  expect shop == before
}

test "nothing is sold if the order or the yard has changed since it was shown" {
  var shop = sample.shop()
  seen = shop.estimate()
  shop.change_yard(yard => _ = yard.rack.remove(4))
  before = copy shop
  expect shop.sell(seen, noon) fails OutOfDate {}
  expect shop == before
}

test "only the latest sales are kept" {
  var shop = sample.shop()
  for _ in 0..=max_sales { _ = shop.sell_now() }
  expect shop.sales.size == 100 and shop.sales[0].estimate.number == 1101
}

test "an order on hold comes back as it was, and a blank one isn't held" {
  var shop = sample.shop()
  shop.start_order()
  shop.start_order()
  expect shop.order.number == 1002 and shop.held.size == 1
  shop.resume(1001)
  expect shop.order == sample.shop().order and shop.held == []
}

type Inches = Int where 5 <= it <= 70
type Turn = order(Inches) | hold | resume | sell

test "through a day's trade, no leftover is on two saw tickets" (turns: List<Turn>) {
  var shop = sample.shop(), used = Set<Int>()
  for turn in turns[..min(turns.size, 14)] {
    match turn {
      :order(inches) => add_row(edit shop.order, "", "2x4 Fir", "{inches}")
      :hold => shop.start_order()
      :resume => shop.resume(shop.held.last()?.number else 0)
      :sell => for batch in shop.sell_now().estimate.batches {
        if batch.board.supply.origin is :leftover(tag) {
          expect batch.count == 1 and not used.has(tag)
          used.add(tag)
        }
      }
    }
  }
}

// What a board's text is to the sample yard, and to one that has gained 1x6 Teak and lost 2x4 Fir.
type Meaning = stocked | unstocked | to_choose | missing

table Typed | text: Str  | before: Meaning | after: Meaning {
  oak       | "1x10 Oak" | :stocked        | :stocked
  fir       | "2x4 Fir"  | :stocked        | :unstocked
  size      | "2 by 4"   | :to_choose      | :to_choose
  species   | "fir"      | :to_choose      | :to_choose
  lowercase | "1x10 oak" | :to_choose      | :to_choose
  teak      | "teak"     | :unstocked      | :to_choose
  new_type  | "1x6 Teak" | :unstocked      | :unstocked
  ebony     | "ebony"    | :unstocked      | :unstocked
  blank     | ""         | :missing        | :missing
}

type Count = Int where 1 <= it <= 12

test "each piece is cut, unavailable or unfinished, and an unfinished order isn't sold" (
  rows: [(Count, Typed, Bool); 3],
  has_yard_changed: Bool,
) {
  var shop = Shop(sample.yard(), Order(1))
  for (count, typed, has_length) in rows {
    add_row(edit shop.order, "{count}", typed.text, if has_length { "70" } else { "7 0" })
  }

  if has_yard_changed {
    shop.yard.lumber["1x6 Teak"] = Lumber { leftover_rate: 1.00, stacks: Map() }
    shop.yard.remove_lumber("2x4 Fir")
  }

  estimate = shop.estimate()
  var is_finished = true
  for at, (count, typed, has_length) in rows {
    mark = mark_of(at)
    cut = estimate.batches.sum(it => it.count * it.board.pieces.count(piece => piece.mark == mark))
    (missing, listed) = (estimate.missing(mark), estimate.unfinished.count(it => it == mark))
    match if has_yard_changed { typed.after } else { typed.before } {
      :stocked if has_length => expect cut + missing == count and listed == 0
      :unstocked if has_length => expect (cut, missing, listed) == (0, Int(count), 0)
      else => {
        expect (cut, missing, listed) == (0, 0, 1)
        is_finished = false
      }
    }
  }

  before = copy shop
  is_sold = {
    _ = shop.sell(estimate, noon)
    true
  } catch _ {
    false
  }

  expect is_sold == is_finished
  expect is_sold or shop == before
}

test "a shop reads back as it was saved, with its approvals, sales and tags" (turns: List<Turn>) {
  var shop = sample.shop()
  shop.order.approve(
    shop.order.number,
    copy shop.order.rows[0],
    47 * inch + 36,
    copy shop.yard.settings,
  )
  shop.order.keep_as_asked(2)
  for turn in turns[..min(turns.size, 6)] {
    match turn {
      :order(inches) => shop.order = order_of([("3", "1x10 Oak", "{inches}"), ("1", "teak", "9")])
      :hold => shop.start_order()
      :resume => shop.resume(shop.held.last()?.number else 0)
      :sell => _ = shop.sell_now()
    }

    // `==` ignores the order of the stacks and the rack, which can decide a tie between plans.
    reloaded = json.decode<Shop>(json.encode(shop))
    expect reloaded == shop and json.encode(reloaded) == json.encode(shop)
  }
}
