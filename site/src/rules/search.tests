import random
import ./length { foot, inch }
import ./money { Price, Usd }
import ./plan { Piece, Plan }
import ./quote { Quote }

const usual = Saw { blade: 8, trim: 16 }

fn stack(feet: Int, price: Price, on_hand: Size = 999) -> Supply {
  Supply { lumber: "pine", length: feet * foot, price, origin: :stock(on_hand) }
}

fn planned(lengths: [Length], supplies: [Supply], saw: Saw = usual, fee: Price = 0.50) -> Plan {
  pieces = lengths.map(length => Piece { mark: "A", lumber: "pine", length })
  Plan(pieces, supplies, saw, propose(lengths, supplies, saw, fee))
}

// The length that's missing, and the boards' price in cents.
fn outcome(plan: Plan) -> (Int, Int) {
  (plan.unavailable.sum(it => it.length), plan.boards.sum(it => it.supply.price.units))
}

test "it finds two boards where longest first needs three" {
  lengths = [40, 36, 31, 30, 28, 24].map(it => Length(it * inch))
  expect outcome(planned(lengths, [stack(8, 5.00)])) == (0, 1000)
}

test "one long board is chosen when it's cheaper than two short ones" {
  lengths = [Length(5 * foot), 5 * foot]
  expect outcome(planned(lengths, [stack(8, 5.00), stack(12, 9.00)])) == (0, 900)
  expect outcome(planned(lengths, [stack(8, 5.00), stack(12, 11.00)])) == (0, 1000)
}

test "the last board goes to the pieces that make the most of it" {
  lengths = [60, 45, 45].map(it => Length(it * inch))
  expect outcome(planned(lengths, [stack(8, 5.00, on_hand: 1)])) == (60 * inch, 500)
}

test "a large order is packed tightly" {
  lengths = List.filled(600, Length(60 * inch)) + List.filled(600, Length(35 * inch))
  expect outcome(planned(lengths, [stack(8, 5.00), stack(10, 7.00)])) == (0, 600 * 500)
}

test "no pieces, or no boards, make an empty plan" {
  expect planned([], [stack(8, 5.00)]).boards == []
  expect outcome(planned(List.filled(100, Length(inch)), [])) == (100 * inch, 0)
}

// Tries every piece on every board, and on none. Returns the length that's missing, the subtotal in
// cents and the number of boards.
fn best_by_brute_force(
  lengths: [Length],
  boards: [Supply],
  saw: Saw,
  fee: Price,
) -> (Int, Int, Int) {
  var best = (lengths.sum(), 0, 0)
  for code in 0..(boards.size + 1).pow(lengths.size) {
    var wood = List.filled(boards.size + 1, 0), count = copy wood, rest = code
    for length in lengths {
      wood[rest % wood.size] += length
      count[rest % wood.size] += 1
      rest /= wood.size
    }

    var cents = 0, used = 0, is_valid = true
    for at, board in boards {
      if count[at] == 0 { continue }
      cents += board.price.units
      if count[at] > 1 or wood[at] < board.length { cents += count[at] * fee.units }
      used += 1
      is_valid = is_valid and saw.fits(board.length, wood[at], count[at])
    }

    if is_valid { best = min(best, (wood[boards.size], cents, used)) }
  }

  best
}

test "a small order gets the best plan that there is" (seed: u32, has_trim: Bool) {
  var rng = random.new(seed)
  saw = Saw { blade: rng.below(3), trim: Int(has_trim) }
  lengths = List.filled_by(1 + rng.below(5), _ => Length(1 + rng.below(30)))
  var supplies = List<Supply>(), boards = List<Supply>()
  for tag in 0..3 {
    supply = Supply {
      lumber: "pine",
      length: 10 + rng.below(40),
      price: Usd.units(rng.below(20) * 3 + tag),
      origin: if tag == 0 { :stock(rng.below(3)) } else { :leftover(tag) },
    }

    supplies.push(supply)
    boards += List.filled(supply.count(), supply)
  }

  fee: Price = Usd.units(rng.below(30))
  plan = planned(lengths, supplies, saw: saw, fee: fee)
  subtotal = Quote(plan.boards, fee, 0.000).subtotal()
  expect (outcome(plan).0, subtotal.units, plan.boards.size)
    == best_by_brute_force(lengths, boards, saw, fee)
}
