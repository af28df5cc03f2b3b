import random
import ./helpers { PlanScore, add_row, drawn_yard, estimate_of, order_of }
import ./length { foot, in_inches, inch }
import ./rack { Leftover }
import ./sample
import ./yard { Lumber, Stack }

test "the quote adds up boards, a leftover, cutting and tax" {
  estimate = estimate_of(order_of([("4", "1x10 Oak", "45"), ("1", "1x10 Oak", "25")]))
  quote = estimate.quote
  expect quote.lines.map(line => (line.count, line.amount())) == [(2, 116.00), (1, 10.88)]
  expect quote.cutting() == 2.50

  // 7.25% of $129.38 is $9.38005.
  expect (quote.subtotal(), quote.tax(), quote.total()) == (129.38, 9.38, 138.76)
  expect estimate.batches.map(batch => batch.count) == [2, 1]

  // The pieces are 205 of the boards' 221 inches.
  expect (estimate.board_count(), estimate.piece_count(), estimate.percent_used()) == (3, 5, 92)
}

test "half a cent of tax rounds up, and a whole board has no cutting fee" {
  // 7.25% of $58.00 is $4.205.
  quote = estimate_of(order_of([("1", "1x10 Oak", "8 ft")])).quote
  expect (quote.cutting(), quote.tax()) == (0.00, 4.21)
}

test "unavailable pieces are counted by row, and aren't charged for" {
  estimate = estimate_of(order_of([("11", "1x10 Oak", "8 ft"), ("2", "teak", "5")]))
  expect (estimate.missing("A"), estimate.missing("B")) == (2, 2)
  expect estimate.quote.subtotal() == 522.00
}

test "an offcut is kept from two feet up" {
  var order = order_of([("1", "1x10 Oak", "71 1/2"), ("1", "1x10 Oak", "71 33/64")])
  offcuts = [(24 * inch - 1, Fate.scrap), (24 * inch, :rack)]
  estimate = estimate_of(order)
  for at, (length, fate) in offcuts {
    expect estimate.offcut(estimate.batches[at].board) == (Length(length), fate)
  }

  order.takes_offcuts = true
  expect estimate_of(order).offcut(estimate.batches[1].board) == (24 * inch, :customer)
}

test "short pieces go in the gaps that longer ones leave" {
  estimate = estimate_of(order_of([
    ("6", "2x6 Fir", "87"), ("14", "2x6 Fir", "38 1/2"), ("7", "2x6 Fir", "18"),
  ]))
  expect (estimate.quote.subtotal(), estimate.quote.total()) == (113.80, 122.05)
  expect estimate.board_count() == 13
}

test "a job is cut from the cheapest mix of stacks" {
  quote = estimate_of(order_of([("42", "2x4 Fir", "63"), ("23", "2x4 Fir", "47")])).quote
  expect (quote.subtotal(), quote.total()) == (234.19, 251.17)
  expect estimate_of(order_of([("57", "2x4 Fir", "52"), ("42", "2x4 Fir", "13")])).quote.subtotal()
    == 234.14
}

test "a rack full of leftovers that are too short doesn't change the price" {
  var yard = sample.yard()
  for _ in 0..100 {
    _ = yard.rack.add(Leftover { lumber: "2x4 Fir", length: 2 * foot })
  }

  order = order_of([("42", "2x4 Fir", "63"), ("23", "2x4 Fir", "47")])
  expect estimate_of(order, yard: yard).quote.subtotal() == 234.19
}

test "a job that just fits the stock has nothing unavailable" {
  var yard = sample.yard()
  yard.lumber["1x10 Oak"].stacks[8 * foot].on_hand = 20
  expect yard.rack.remove(5)
  order = order_of([("14", "1x10 Oak", "46"), ("21", "1x10 Oak", "34"), ("41", "1x10 Oak", "12")])
  estimate = estimate_of(order, yard: yard)
  expect estimate.shortages == [] and estimate.quote.subtotal() == 1_198.00
}

type Kind = oak | cedar | pine | teak
type Count = Int where 1 <= it <= 12
type Eighths = Int where 1 <= it <= 1000

test "each row's pieces are all drawn at their length, or are counted as unavailable" (
  rows: [(Count, Kind, Eighths); 3],
) {
  var order = Order(1)
  for (count, kind, eighths) in rows {
    add_row(
      edit order,
      "{count}",
      sample.yard().resolve(kind.name),
      "{eighths / 8} {eighths % 8}/8",
    )
  }

  estimate = estimate_of(order)
  for at, (count, _, eighths) in rows {
    mark = ["A", "B", "C"][at]
    drawn = estimate.batches.sum(
      batch => batch.count * estimate.stretches(batch.board).count(stretch => {
        stretch.part is :piece(index)
          and batch.board.pieces[index].mark == mark
          and stretch.length == eighths * 8
      })
    )
    expect drawn + estimate.missing(mark) == count
  }
}

// Goes through the boards one at a time, and tries every set of pieces on each. A set has a bit for
// each piece, and `cheapest` has the cents and boards for each set that can be had so far.
fn best_possible(lengths: [Length], yard: Yard) -> PlanScore {
  sets = 1 << lengths.size
  members = List.filled_by(sets, set => pieces_in(set, lengths))
  var cheapest = List<(Int, Int)?>.filled(sets, none)
  cheapest[0] = (0, 0)
  for board in yard.supplies("pine").flat_map(supply => List.filled(supply.count(), supply)) {
    before = copy cheapest
    for set in 1..sets {
      (wood, count) = (members[set].sum(), members[set].size)
      if not yard.settings.saw.fits(board.length, wood, count) { continue }
      pieces_cut = if count == 1 and wood == board.length { 0 } else { count }
      charge = board.price.units + pieces_cut * yard.settings.cutting_fee.units
      for others in 0..sets {
        if (others & set) != 0 { continue }
        (cents, boards) = before[others] else continue
        cost = (cents + charge, boards + 1)
        cheapest[others | set] = min(cost, cheapest[others | set] else cost)
      }
    }
  }

  var best = (lengths.sum(), 0, 0)
  for set in 1..sets {
    (cents, boards) = cheapest[set] else continue
    best = min(best, (lengths.sum() - members[set].sum(), cents, boards))
  }

  best
}

fn pieces_in(set: Int, lengths: [Length]) -> List<Length> {
  var pieces = List<Length>()
  for at, length in lengths {
    if ((set >> at) & 1) == 1 { pieces.push(length) }
  }

  pieces
}

// About a third of the pieces are as long as one of the yard's boards.
fn drawn_lengths(edit rng: random.Rng, count: Int, yard: Yard) -> List<Length> {
  boards = yard.supplies("pine")
  List.filled_by(count, _ => match rng.below(3) {
    0 => boards[rng.below(boards.size)].length
    else => Length((10 + rng.below(70)) * inch)
  })
}

fn quoted(lengths: [Length], yard: Yard) -> PlanScore {
  var order = Order(1)
  for length in lengths { add_row(edit order, "", "pine", in_inches(length)) }
  estimate = estimate_of(order, yard: yard)
  left_out = estimate.shortages.sum(it => it.count * it.request.length)
  (left_out, estimate.quote.subtotal().units, estimate.board_count())
}

test "no plan for up to five pieces is better than the one that's quoted" (seed: u32) {
  var rng = random.new(seed)
  for count in 1..=5 {
    yard = drawn_yard(edit rng, rng.below(4))
    lengths = drawn_lengths(edit rng, count, yard)
    expect quoted(lengths, yard) == best_possible(lengths, yard)
  }
}

test "five pieces get the best plan however full the rack is" (seed: u32) {
  var rng = random.new(seed)
  yard = drawn_yard(edit rng, rng.below(300))
  lengths = drawn_lengths(edit rng, 5, yard)
  expect quoted(lengths, yard) == best_possible(lengths, yard)
}

test "the best of 289 leftovers are found, though that takes more than the usual effort" {
  var yard = sample.yard()
  yard.lumber["pine"] = Lumber { leftover_rate: 0.55, stacks: Map() }
  for quarters in 4 * 24..=4 * 96 {
    _ = yard.rack.add(Leftover { lumber: "pine", length: quarters * inch / 4 })
  }

  lengths = [39, 36, 23, 38, 37].map(it => Length(it * inch + 20))
  expect quoted(lengths, yard) == (0, 1061, 3)

  // When they're free, 24 in goes whole to save its fee, and the rest share one board.
  yard.lumber["pine"].leftover_rate = 0.00
  expect quoted([20, 21, 22, 23, 24].map(it => Length(it * inch)), yard) == (0, 200, 2)
}

test "the limited search finds the best plan too, when there are few to try" (seed: u32) {
  var rng = random.new(seed)
  yard = drawn_yard(edit rng, rng.below(3))
  lengths = drawn_lengths(edit rng, 6, yard)
  expect quoted(lengths, yard) == best_possible(lengths, yard)
}
