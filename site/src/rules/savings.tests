import random
import ./estimate { Estimate }
import ./helpers { add_row, drawn_yard, estimate_of, order_of }
import ./length { foot, in_inches, inch }
import ./sample

fn offers(order: Order, yard: Yard = sample.yard()) -> List<Text> {
  find_all(order, yard)
    .map(it => "{it.request.mark} {in_inches(it.shorter)} {it.boards} {it.amount}")
}

fn subtotal(order: Order, yard: Yard = sample.yard()) -> Usd {
  estimate_of(order, yard: yard).quote.subtotal()
}

test "the offer is the least shortening that saves the board" {
  // Trims and three cuts leave 95 1/8 of 8 ft, which is two pieces of 47 9/16.
  expect offers(order_of([("2", "1x10 Oak", "4 ft")])) == ["A 47 9/16 in 1 58.00"]
  expect offers(order_of([("2", "1x10 Oak", "47 37/64")])) == ["A 47 9/16 in 1 58.00"]
  expect offers(order_of([("2", "1x10 Oak", "47 9/16")])) == []
}

test "a larger order is offered the least shortening too" {
  expect offers(order_of([("6", "1x10 Oak", "4 ft")])) == ["A 47 9/16 in 3 174.00"]
}

test "a whole board comes before more money for more off" {
  // One 16 ft board does for two of 10 ft. At 95 1/4 in, two 8 ft boards would save $3.50.
  expect offers(order_of([("2", "2x4 Fir", "95 3/4")])) == ["A 95 9/16 in 1 1.75"]
}

test "with no trim, a length that just uses up a board is offered, though less wouldn't fit" {
  var yard = sample.yard()
  yard.settings.saw.trim = 0

  // Five pieces and four cuts are 8 ft with A at 31 1/2 in. At 31 7/16 in, a fifth cut has no room.
  order = order_of([("1", "1x10 Oak", "32 7/16"), ("4", "1x10 Oak", "16")])
  expect offers(order, yard: yard) == ["B 15 11/16 in 1 10.88", "A 31 1/2 in 1 10.88"]
}

test "either of two pieces can give way" {
  expect offers(order_of([("1", "1x10 Oak", "60"), ("1", "1x10 Oak", "35 1/2")]))
    == ["A 59 5/8 in 1 58.00", "B 35 1/8 in 1 58.00"]
}

test "no offer is for more than the yard's limit, or a twentieth of the piece" {
  expect offers(order_of([("2", "1x10 Oak", "48 9/16")])) == ["A 47 9/16 in 1 58.00"]
  expect offers(order_of([("2", "1x10 Oak", "48 5/8")])) == []
  expect offers(order_of([("1", "1x10 Oak", "93"), ("1", "1x10 Oak", "2 1/2")]))
    == ["A 92 5/8 in 1 10.88"]
}

test "a shorter board is a saving too" {
  expect offers(order_of([("2", "2x4 Treated", "4 ft")])) == ["A 47 9/16 in 0 3.75"]
}

test "the customer isn't asked twice about a row" {
  var order = order_of([("1", "1x10 Oak", "60"), ("1", "1x10 Oak", "35 1/2")])
  order.keep_as_asked(1)
  expect offers(order) == ["B 35 1/8 in 1 58.00"]
}

test "approving an offer takes just its amount off the whole order" (seed: u32) {
  var rng = random.new(seed), order = Order(1)
  for _ in 0..3 {
    (inches, quantity) = (30 + rng.below(20), 1 + rng.below(3))
    add_row(edit order, "{quantity}", ["1x10 Oak", "1x4 Pine"][rng.below(2)], "{inches}")
  }

  // A stock length may be sold whole before the offer and not after it, or the other way round.
  var yard = sample.yard()
  yard.settings.cutting_fee = Usd.units([50, 0, 400][rng.below(3)])
  if rng.below(2) == 0 {
    add_row(edit order, "", "1x4 Pine", ["6 ft", "73"][rng.below(2)])
  }

  before = subtotal(order, yard: yard)
  for saving in find_all(order, yard) {
    var approved = copy order
    approved.approve(order.number, saving.row, saving.shorter, yard.settings)
    expect before - subtotal(approved, yard: yard) == saving.amount
    expect 0 < saving.request.asked - saving.shorter <= inch
  }
}

test "no offer takes the last board from another row" {
  var yard = sample.yard()
  yard.settings.cutting_fee = 4.00
  yard.lumber["1x10 Oak"].stacks[8 * foot].on_hand = 1

  // At 8 ft, A would take the board whole and save B's fee, but B would go without.
  expect offers(order_of([("1", "1x10 Oak", "97"), ("1", "1x10 Oak", "60")]), yard: yard) == []
}

test "a length that takes a board whole is offered, though shorter ones wouldn't fit it" {
  // Two 10 ft boards and their fees are $84.00, and two whole 8 ft boards are $62.00.
  expect offers(order_of([("2", "4x4 Cedar", "96 1/2")])) == ["A 96 in 0 22.00"]
  expect offers(order_of([("6", "4x4 Cedar", "96 1/2")])) == ["A 96 in 0 66.00"]

  // The 58 in leftover is $1.69, and 58 1/2 in would need a new 8 ft board and a fee.
  expect offers(order_of([("1", "2x4 Fir", "58 1/2")])) == ["A 58 in 1 3.31"]
}

test "a stock length is offered in place of a length that saves less" {
  // At 95 9/16 in, five 16 ft boards would do for ten of 10 ft, but would save only $8.75.
  expect offers(order_of([("10", "2x4 Fir", "96 1/4")])) == ["A 96 in 0 22.50"]
}

test "nothing is offered for a saving that needs nothing shortened" {
  expect offers(order_of([("42", "2x4 Fir", "63"), ("23", "2x4 Fir", "47")])) == []
}

test "when the search has missed a plan, a length is offered only if its boards need it" {
  missed = Outcome { new_boards: 6, boards: 6, cost: 351.00, missing: [0] }

  // Two pieces of 47 9/16 in just fit on a board.
  (asked, is_offered) = each(("47 9/16", false), ("47 37/64", true))
  order = order_of([("6", "1x10 Oak", asked)])
  rivals = order.requests(sample.yard())
  trial = Trial { row: order.rows[0], request: rivals[0], rivals, before: missed }
  expect (trial.saving_at(47 * inch, sample.yard()) is not none) == is_offered
}

test "a job is offered just what it can save on its best plan" {
  var order =
    order_of([("6", "2x6 Fir", "87"), ("14", "2x6 Fir", "38 1/2"), ("7", "2x6 Fir", "18")])
  expect offers(order) == ["B 38 in 3 2.15"]
  order.approve(order.number, copy order.rows[1], 38 * inch, sample.yard().settings)
  expect subtotal(order) == 111.65
}

// Each saving has how many 64ths it takes off 8 ft, its boards and its amount.
fn chosen_from(due: [(Int, Int, Usd)]) -> Int? {
  row = order_of([("1", "1x10 Oak", "8 ft")]).rows[0]
  request = try row.request("A")
  savings = due.map(((off, boards, amount)) => Saving {
    row,
    request,
    shorter: 8 * foot - off,
    boards,
    amount,
  })

  8 * foot - (try best_of(savings, [])).shorter
}

test "a tie goes to more boards, and more off is never offered for less money" {
  expect chosen_from([(4, 0, 5.00), (8, 1, 5.00)]) == 8
  expect chosen_from([(4, 1, 6.00), (8, 2, 5.00), (12, 2, 7.00)]) == 4
}

// What the customer would be quoted if one row had been typed at another length.
fn quoted_at(order: Order, row: Row, length: Length, yard: Yard) -> Estimate {
  var retyped = copy order
  retyped.enter(row.id, :length, in_inches(length))
  estimate_of(retyped, yard: yard)
}

data Due { length: Int, cents: Int, boards: Int }

// Every offer that README.md allows for one row of an order of pine, from the longest.
fn all_due(order: Order, row: Row, yard: Yard) -> List<Due> {
  asked = row.asked_length() else panic("the row is finished")
  before = quoted_at(order, row, asked, yard)
  var due = List<Due>()
  for less in 1..=yard.settings.max_shortening {
    if 20 * less > asked or (asked - less) % 4 != 0 { continue }
    after = quoted_at(order, row, asked - less, yard)
    cents = before.quote.subtotal().units - after.quote.subtotal().units
    var boards = new_boards(before) - new_boards(after)
    if boards == 0 { boards = before.board_count() - after.board_count() }
    is_worthwhile = boards > 0 or (cents >= 100 and 20 * cents >= before.quote.subtotal().units)
    loses_piece = after.shortages.any(it => it.count > before.missing(it.request.mark))
    if cents > 0 and is_worthwhile and not loses_piece and not is_needless(before, after) {
      due.push(Due { length: asked - less, cents, boards: max(boards, 0) })
    }
  }

  due
}

// Whether each board of `after` would hold its pieces as they are in `before`. With up to five
// pieces that's no excuse, since `before` has to be the best plan.
fn is_needless(before: Estimate, after: Estimate) -> Bool {
  lengths = Map.of(before.requests, request => (request.mark, request.length))
  before.requests.sum(request => request.quantity) > 5 and after.batches.all(batch => {
    wood = batch.board.pieces.sum(piece => lengths[piece.mark])
    before.saw.fits(batch.board.supply.length, wood, batch.board.pieces.size)
  })
}

fn new_boards(estimate: Estimate) -> Int {
  estimate.batches.sum(it => if it.board.supply.origin is :stock(_) { it.count } else { 0 })
}

fn is_stock_length(length: Int, yard: Yard) -> Bool {
  yard.supplies("pine").any(supply => supply.length == length and supply.count() > 0)
}

// Most rows are a little over a whole board, or a half or a third of one, where offers come up.
fn drawn_order(edit rng: random.Rng, pieces: Int, yard: Yard) -> Order {
  var order = Order(1), left = pieces
  boards = yard.supplies("pine")
  while left > 0 {
    quantity = 1 + rng.below(left)
    share = boards[rng.below(boards.size)].length / (1 + rng.below(3))
    length = if rng.below(5) == 0 { (10 + rng.below(70)) * inch } else { share + rng.below(80) }
    add_row(edit order, "{quantity}", "pine", in_inches(length))
    left -= quantity
  }

  order
}

test "up to five pieces get an offer whenever one is due, and the right one" (seed: u32) {
  var rng = random.new(seed)
  for pieces in 1..=5 {
    var yard = drawn_yard(edit rng, rng.below(4))
    yard.settings.max_shortening = [0, 30, inch, inch, 2 * inch][rng.below(5)]
    order = drawn_order(edit rng, pieces, yard)
    savings = find_all(order, yard)
    for row in order.rows {
      due = all_due(order, row, yard)
      expect savings.count(it => it.row == row) == min(due.size, 1)
      saving = savings.first_where(it => it.row == row) else continue
      offer = Due { length: saving.shorter, cents: saving.amount.units, boards: saving.boards }
      expect due.has(offer)

      // It's worth at least as much as some way of saving the boards that the most money comes
      // with.
      most = due.max_by(it => (it.cents, it.boards)) else panic("the offer is due")
      expect due.any(it => it.boards >= most.boards and it.cents <= offer.cents)
      for other in due {
        if other.length > offer.length {
          // Less off is worth less, and doesn't save those boards, unless the offer is for stock.
          expect (other.cents, other.boards) < (offer.cents, offer.boards)
          expect other.boards < max(most.boards, 1) or is_stock_length(offer.length, yard)
        } else if other.cents > offer.cents {
          // More money is passed over only for the sake of a board, and never at a stock length.
          expect due.any(it => it.length > other.length and it.boards > 0)
          expect not is_stock_length(other.length, yard)
        }
      }
    }
  }
}

test "a larger order is offered only what's due, and tries each stock length and the shortest" (
  seed: u32,
) {
  var rng = random.new(seed), yard = drawn_yard(edit rng, rng.below(4))
  for _, edit stack in yard.lumber["pine"].stacks { stack.on_hand *= 4 }
  order = drawn_order(edit rng, 6 + rng.below(7), yard)
  savings = find_all(order, yard)
  for row in order.rows {
    due = all_due(order, row, yard)
    saving = savings.first_where(it => it.row == row)
    if saving is some(it) {
      expect due.has(Due { length: it.shorter, cents: it.amount.units, boards: it.boards })
    }

    for other in due {
      if is_stock_length(other.length, yard) { expect (saving?.amount.units else 0) >= other.cents }
      asked = row.asked_length() else 0
      is_shortest = asked - (other.length - sixteenth) > min(inch, asked / 20)
      if is_shortest { expect saving is not none }
    }
  }
}
