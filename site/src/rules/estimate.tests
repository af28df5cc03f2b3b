import ./helpers { order_of }
import ./length { inch }
import ./sample

fn estimate_of(order: Order) -> Estimate {
  Estimate(order, plan_for(order.requests(), sample.yard()), sample.yard())
}

test "the quote adds up boards, a leftover, cutting and tax" {
  estimate = estimate_of(order_of([("4", "1x10 Oak", "45"), ("1", "1x10 Oak", "25")]))
  quote = estimate.quote
  expect quote.lines.map(line => (line.count, line.amount())) == [(2, 116.00), (1, 10.88)]
  expect quote.cutting() == 2.50

  // 7.25% of $129.38 is $9.38005.
  expect (quote.subtotal(), quote.tax(), quote.total()) == (129.38, 9.38, 138.76)
  expect estimate.batches.map(batch => batch.count) == [2, 1]

  // The pieces are 205 of the boards' 221 inches.
  expect (estimate.board_count(), estimate.piece_count(), estimate.percent_used()) == (3, 5, 92)
}

test "half a cent of tax rounds up, and a whole board has no cutting fee" {
  // 7.25% of $58.00 is $4.205.
  quote = estimate_of(order_of([("1", "1x10 Oak", "8 ft")])).quote
  expect (quote.cutting(), quote.tax()) == (0.00, 4.21)
}

test "unavailable pieces are counted by row, and aren't charged for" {
  estimate = estimate_of(order_of([("11", "1x10 Oak", "8 ft"), ("2", "teak", "5")]))
  expect (estimate.missing("A"), estimate.missing("B")) == (2, 2)
  expect estimate.quote.subtotal() == 522.00
}

test "an offcut is kept from two feet up" {
  var order = order_of([("1", "1x10 Oak", "71 1/2"), ("1", "1x10 Oak", "71 33/64")])
  offcuts = [(24 * inch - 1, Fate.scrap), (24 * inch, :rack)]
  estimate = estimate_of(order)
  for at, (length, fate) in offcuts {
    expect estimate.offcut(estimate.batches[at].board) == (Length(length), fate)
  }

  order.takes_offcuts = true
  expect estimate_of(order).offcut(estimate.batches[1].board) == (24 * inch, :customer)
}

type Kind = oak | cedar | pine | teak
type Count = Int where 1 <= it <= 12
type Eighths = Int where 1 <= it <= 1000

test "each row's pieces are all drawn at their length, or are counted as unavailable" (
  rows: [(Count, Kind, Eighths); 3],
) {
  var order = Order(1)
  for (count, kind, eighths) in rows {
    id = order.next_id
    order.enter(id, :quantity, "{count}")
    order.enter(id, :lumber, sample.yard().resolve(kind.name))
    order.enter(id, :length, "{eighths / 8} {eighths % 8}/8")
  }

  estimate = estimate_of(order)
  for at, (count, _, eighths) in rows {
    mark = ["A", "B", "C"][at]
    drawn = estimate.batches.sum(
      batch => batch.count * estimate.stretches(batch.board).count(stretch => {
        stretch.part is :piece(index)
          and batch.board.pieces[index].mark == mark
          and stretch.length == eighths * 8
      })
    )
    expect drawn + estimate.missing(mark) == count
  }
}
