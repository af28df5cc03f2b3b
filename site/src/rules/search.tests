import random
import ./helpers { PlanScore, usual_saw }
import ./length { foot, inch }
import ./money { Price, Usd }
import ./plan { Piece, Plan }
import ./quote { Quote }
import ./rack { Leftover }
import ./sample

fn stack(feet: Int, price: Price, on_hand: Size = 999) -> Supply {
  Supply { lumber: "pine", length: feet * foot, price, origin: :stock(on_hand) }
}

fn planned(lengths: [Length], supplies: [Supply], saw: Saw = usual_saw, fee: Price = 0.50) -> Plan {
  pieces = lengths.map(length => Piece { mark: "A", lumber: "pine", length })
  Plan(pieces, supplies, saw, propose(lengths, supplies, saw, fee))
}

// The length that's missing, and the boards' price in cents.
fn outcome(plan: Plan) -> (Int, Int) {
  (plan.unavailable.sum(it => it.length), plan.boards.sum(it => it.supply.price.units))
}

test "it finds two boards where longest first needs three" {
  lengths = [40, 36, 31, 30, 28, 24].map(it => Length(it * inch))
  expect outcome(planned(lengths, [stack(8, 5.00)])) == (0, 1000)
}

test "one long board is chosen when it's cheaper than two short ones" {
  lengths = [Length(5 * foot), 5 * foot]
  expect outcome(planned(lengths, [stack(8, 5.00), stack(12, 9.00)])) == (0, 900)
  expect outcome(planned(lengths, [stack(8, 5.00), stack(12, 11.00)])) == (0, 1000)
}

test "the last board goes to the pieces that make the most of it" {
  lengths = [60, 45, 45].map(it => Length(it * inch))
  expect outcome(planned(lengths, [stack(8, 5.00, on_hand: 1)])) == (60 * inch, 500)
}

test "a large order is packed tightly" {
  lengths = List.filled(600, Length(60 * inch)) + List.filled(600, Length(35 * inch))
  expect outcome(planned(lengths, [stack(8, 5.00), stack(10, 7.00)])) == (0, 600 * 500)
}

test "no pieces, or no boards, make an empty plan" {
  expect planned([], [stack(8, 5.00)]).boards == []
  expect outcome(planned(List.filled(100, Length(inch)), [])) == (100 * inch, 0)
}

// Tries every piece on every board, and on none.
fn best_by_brute_force(lengths: [Length], boards: [Supply], saw: Saw, fee: Price) -> PlanScore {
  var best = (lengths.sum(), 0, 0)
  for code in 0..(boards.size + 1).pow(lengths.size) {
    var wood = List.filled(boards.size + 1, 0), count = copy wood, rest = code
    for length in lengths {
      wood[rest % wood.size] += length
      count[rest % wood.size] += 1
      rest /= wood.size
    }

    var cents = 0, used = 0, is_valid = true
    for at, board in boards {
      if count[at] == 0 { continue }
      cents += board.price.units
      if count[at] > 1 or wood[at] < board.length { cents += count[at] * fee.units }
      used += 1
      is_valid = is_valid and saw.fits(board.length, wood[at], count[at])
    }

    if is_valid { best = min(best, (wood[boards.size], cents, used)) }
  }

  best
}

test "a small order gets the best plan that there is" (seed: u32, has_trim: Bool) {
  var rng = random.new(seed)
  saw = Saw { blade: rng.below(3), trim: Int(has_trim) }
  lengths = List.filled_by(1 + rng.below(5), _ => Length(1 + rng.below(30)))
  var supplies = List<Supply>(), boards = List<Supply>()
  for tag in 0..3 {
    supply = Supply {
      lumber: "pine",
      length: 10 + rng.below(40),
      price: Usd.units(rng.below(20) * 3 + tag),
      origin: if tag == 0 { :stock(rng.below(3)) } else { :leftover(tag) },
    }

    supplies.push(supply)
    boards += List.filled(supply.count(), supply)
  }

  fee: Price = Usd.units(rng.below(30))
  plan = planned(lengths, supplies, saw: saw, fee: fee)
  subtotal = Quote(plan.boards, fee, 0.000).subtotal()
  expect (outcome(plan).0, subtotal.units, plan.boards.size)
    == best_by_brute_force(lengths, boards, saw, fee)
}

// A length, and how many pieces there are of it.
type Row = (Length, Int)

fn lengths_in(rows: [Row]) -> List<Length> {
  rows.flat_map(((length, count)) => List.filled(count, length))
}

// The rows share up to `pieces` pieces, from 6 in to a little over 8 ft, on inches or on eighths.
fn drawn_rows(edit rng: random.Rng, count: Int, pieces: Int) -> List<Row> {
  step = [inch, inch / 8][rng.below(2)]
  var rows = Map<Length, Int>()
  while rows.size < count {
    rows[6 * inch + step * rng.below(8 * foot / step)] = 1 + rng.below(pieces / count)
  }

  rows.map((length, quantity) => (length, quantity))
}

// The stacks and leftovers of one of the sample yard's types. Its saw and fee are the usual ones.
fn drawn_supplies(edit rng: random.Rng) -> List<Supply> {
  yard = sample.yard()
  yard.supplies(yard.lumber.keys()[rng.below(yard.lumber.size)])
    .map(supply => Supply { ..supply, lumber: "pine" })
}

fn plan_score(rows: [Row], supplies: [Supply]) -> PlanScore {
  plan = planned(lengths_in(rows), supplies)
  (outcome(plan).0, Quote(plan.boards, 0.50, 0.000).subtotal().units, plan.boards.size)
}

// Each way of filling a board from three rows, with as many of the last as will go.
fn fillings(rows: [Row], board: Length) -> List<(Int, Int, Int)> {
  var found = List<(Int, Int, Int)>()
  for a in 0..=rows[0].1 {
    for b in 0..=rows[1].1 {
      for c in reverse 0..=min(rows[2].1, board / rows[2].0) {
        if usual_saw.fits(board, a * rows[0].0 + b * rows[1].0 + c * rows[2].0, a + b + c) {
          found.push((a, b, c))
          break
        }
      }
    }
  }

  found
}

// The exact answer for two or three rows, if a stack of `plenty` or more never ran out. A table has
// the best score for each smaller order. It starts with no boards, and gains one at a time.
fn best_by_table(given: [Row], supplies: [Supply], plenty: Int) -> PlanScore {
  rows = given + [(Length(foot), 0)]
  (size_b, size_c) = (rows[1].1 + 1, rows[2].1 + 1)
  orders = List.filled_by(
    (rows[0].1 + 1) * size_b * size_c,
    at => (at / size_c / size_b, at / size_c % size_b, at % size_c),
  )
  woods = orders.map(((a, b, c)) => a * rows[0].0 + b * rows[1].0 + c * rows[2].0)
  var best = woods.map(wood => (wood, 0, 0))
  for supply in supplies {
    ways = fillings(rows, supply.length)
    is_endless = supply.count() >= plenty
    for _ in 0..if is_endless { 1 } else { supply.count() } {
      for step in 0..orders.size {
        // Going up, an order builds on those that already have this board, and going down it can't.
        at = if is_endless { step } else { orders.size - 1 - step }
        for (most_a, most_b, most_c) in ways {
          (a, b, c) =
            (min(most_a, orders[at].0), min(most_b, orders[at].1), min(most_c, orders[at].2))
          cut = (a * size_b + b) * size_c + c
          fees = if a + b + c == 1 and woods[cut] == supply.length { 0 } else { 50 * (a + b + c) }
          (missing, cents, boards) = best[at - cut]
          best[at] = min(best[at], (missing, cents + supply.price.units + fees, boards + 1))
        }
      }
    }
  }

  best[orders.size - 1]
}

// Endless stacks are far quicker to work out, and a real plan that ties with them is the best.
fn is_the_best(rows: [Row], supplies: [Supply]) -> Bool {
  found = plan_score(rows, supplies)
  for plenty in [2, 25, Int.max_value()] {
    best = best_by_table(rows, supplies, plenty)
    if found < best { panic("the table missed a plan") }
    if found == best { return true }
  }

  false
}

test "at least 19 in 20 jobs of two or three lengths get the best plan" {
  set_time_limit(5m)
  var rng = random.new(1), missed = 0
  for job in 0..400 {
    rows = drawn_rows(edit rng, 2 + job % 2, 120)
    if not is_the_best(rows, drawn_supplies(edit rng)) { missed += 1 }
  }

  expect missed <= 400 / 20
}

fn fir_with_leftovers(lengths: [Length]) -> List<Supply> {
  var yard = sample.yard()
  for length in lengths { _ = yard.rack.add(Leftover { lumber: "2x4 Fir", length }) }
  yard.supplies("2x4 Fir").map(supply => Supply { ..supply, lumber: "pine" })
}

test "the many like leftovers that a sale leaves are part of the mix" {
  supplies = fir_with_leftovers(List.filled(40, Length(4 * foot)))
  expect is_the_best([(63 * inch, 42), (47 * inch, 23)], supplies)
  expect is_the_best([(52 * inch, 57), (13 * inch, 42)], supplies)
}

test "the stacks are still mixed when the rack has too many lengths to mix" {
  supplies = fir_with_leftovers(List.filled_by(40, at => Length(2 * foot + 8 * at)))
  search = Search(lengths_in([(52 * inch, 57), (13 * inch, 42)]), supplies, usual_saw, 0.50)
  expect not mix.can_plan(search.needs, search.spare)

  first = (copy search).board_by_board()
  expect search.score_of((copy search).as_a_mix(first)) < search.score_of(first)
}

// Whether it would be a better quote if the yard had only some of its stacks.
fn is_better_with_less(rows: [Row], supplies: [Supply]) -> Bool {
  (missing, cents, _) = plan_score(rows, supplies)
  stacks = supplies.filter(supply => supply.origin is :stock(_))
  for set in 1..(1 << stacks.size) - 1 {
    fewer = supplies.filter(it => stacks.find(it) is not some(at) or ((set >> at) & 1) == 1)
    other = plan_score(rows, fewer)
    if (other.0, other.1) < (missing, cents) { return true }
  }

  false
}

test "at most 1 in 50 jobs of more lengths is cheaper with some stacks left out" {
  set_time_limit(5m)
  var rng = random.new(2), cheaper = 0
  for job in 0..300 {
    rows = drawn_rows(edit rng, 4 + job % 9, 160)
    if is_better_with_less(rows, drawn_supplies(edit rng)) { cheaper += 1 }
  }

  expect cheaper <= 300 / 50
}

// Fills a board at random a few times, and keeps the fullest.
fn drawn_filling(edit rng: random.Rng, lengths: [Length], board: Length) -> List<Length> {
  var fullest = List<Length>()
  for _ in 0..=rng.below(8) {
    var pieces = List<Length>()
    for _ in 0..40 {
      length = lengths[rng.below(lengths.size)]
      if usual_saw.fits(board, pieces.sum() + length, pieces.size + 1) { pieces.push(length) }
    }

    if pieces.sum() > fullest.sum() { fullest = pieces }
  }

  fullest
}

// Cuts some boards into pieces of this many lengths. Returns the pieces, and just those boards.
fn drawn_to_fit(edit rng: random.Rng, count: Int) -> (List<Length>, List<Supply>) {
  lengths = drawn_rows(edit rng, count, count).map(row => row.0)
  var pieces = List<Length>(), supplies = List<Supply>()
  for supply in drawn_supplies(edit rng) {
    if supply.origin is :leftover(_) {
      pieces += drawn_filling(edit rng, lengths, supply.length)
      supplies.push(supply)
      continue
    }

    var boards = 0
    for _ in 0..=rng.below(3) {
      (filling, times) = (drawn_filling(edit rng, lengths, supply.length), 1 + rng.below(8))
      for _ in 0..times { pieces += filling }
      boards += times
    }

    supplies.push(Supply { ..supply, origin: :stock(boards) })
  }

  (pieces, supplies)
}

test "at most 1 in 200 jobs that are known to fit their stock is short" {
  set_time_limit(5m)
  var rng = random.new(3), short = 0
  for job in 0..1000 {
    (lengths, supplies) = drawn_to_fit(edit rng, 2 + job % 11)
    if not planned(lengths, supplies).unavailable.is_empty() { short += 1 }
  }

  expect short <= 1000 / 200
}
