// Finds rows whose pieces would need fewer or cheaper boards if they were slightly shorter. These
// are only offers. Each is worked out by planning the order again, so approving one gives what it
// says.
import ./estimate { plan_for }
import ./length { Length, sixteenth }
import ./money { Usd }
import ./order { Order, Request, Row, mark_of }
import ./plan { Board, Plan }
import ./quote { Quote }
import ./saw { Saw }
import ./search
import ./yard { Settings, Yard }

// `amount` is before tax. `boards` is 0 if the saving comes from shorter boards, and not fewer.
pub data Saving { row: Row, request: Request, shorter: Length, boards: Int, amount: Usd }

// `missing` has how many pieces of each row are unavailable.
data Outcome { new_boards: Int, boards: Int, cost: Usd, missing: List<Int> }

// The largest saving comes first.
pub fn find_all(order: Order, yard: Yard) -> List<Saving> {
  // An offer is for a row of the order that the customer hasn't answered about.
  claim every saving in result { saving.is_for_a_row_of(order, yard) }

  // It's shorter than the length that was typed, within the yard's limits, and lowers the price.
  claim every saving in result { saving.is_fair(yard.settings) }

  // The customer isn't asked for nothing: a board of the offer's own plan needs the pieces shorter.
  claim every saving in result {
    saving.is_needed(of_type(order.requests(yard), saving.request.lumber), yard)
  }

  requests = order.requests(yard)
  var savings = List<Saving>(), outcomes = Map<Text, Outcome>()
  for at, row in order.rows {
    invariant every saving in savings {
      saving.is_for_a_row_of(order, yard) and saving.is_fair(yard.settings)
    }

    invariant every saving in savings {
      saving.is_needed(of_type(requests, saving.request.lumber), yard)
    }

    if row.answer is not :not_asked { continue }
    request = row.ready_request(mark_of(at), yard) else continue

    rivals = of_type(requests, request.lumber)
    before = outcomes.get(request.lumber) else outcome_of(plan_for(rivals, yard), rivals, yard)
    outcomes[request.lumber] = before
    if Trial { row, request, rivals, before }.best_saving(yard) is some(saving) {
      savings.push(saving)
    }
  }

  savings.sorted_by(saving => (-saving.amount.units, saving.request.length - saving.shorter))
}

// Other types are planned apart from this one, so they can be left out.
fn of_type(requests: [Request], lumber: Str) -> List<Request> {
  requests.filter(request => request.lumber == lumber)
}

// The requests as they'd be if the customer approved this length for one of them.
fn shortened(requests: [Request], mark: Str, shorter: Length) -> List<Request> {
  requests.map(it => if it.mark == mark { Request { ..it, length: shorter } } else { it })
}

pub spec fn Saving.is_for_a_row_of(self, order: Order, yard: Yard) -> Bool {
  @row.answer == :not_asked and any at, row in order.rows {
    row == @row and row.ready_request(mark_of(at), yard) == @request
  }
}

pub spec fn Saving.is_fair(self, settings: Settings) -> Bool {
  @request.length == @request.asked
    and settings.is_slightly_shorter(@shorter, @request.asked)
    and @amount > 0.00
}

// Whether a board of the plan that's offered couldn't be cut with the row at its present length.
pub spec fn Saving.is_needed(self, rivals: [Request], yard: Yard) -> Bool {
  any board in plan_for(shortened(rivals, @request.mark, @shorter), yard).boards {
    wood =
      board.pieces.sum(it => if it.mark == @request.mark { @request.length } else { it.length })
    not yard.settings.saw.fits(board.supply.length, wood, board.pieces.size)
  }
}

data Trial { row: Row, request: Request, rivals: List<Request>, before: Outcome }

// Shorter isn't always cheaper: 8 ft takes an 8 ft board whole, but 7 ft 11 3/4 needs a longer one.
// So a small order tries every length. A larger one is slower to plan, and tries only the stock
// lengths and what halving finds.
fn Trial.best_saving(self, yard: Yard) -> Saving? {
  claim if result is some(saving) {
    @has_offer(saving, yard) and yard.settings.is_slightly_shorter(saving.shorter, @request.length)
  }

  lengths = lengths_to_offer(@request.length, yard.settings)
  supplies = yard.supplies(@request.lumber)
  stock = lengths.filter(length => supplies.any(it => it.length == length and it.count() > 0))
  is_small = @rivals.sum(request => request.quantity) <= search.max_exact_pieces

  var due = List<Saving>()
  for length in if is_small { lengths } else { stock } {
    invariant every saving in due { @has_offer(saving, yard) and lengths.has(saving.shorter) }

    if @saving_at(length, yard) is some(saving) { due.push(saving) }
  }

  if not is_small and @by_halving(lengths, yard) is some(saving) { due.push(saving) }
  best_of(due, stock)
}

spec fn Trial.has_offer(self, saving: Saving, yard: Yard) -> Bool {
  saving.row == @row
    and saving.request == @request
    and saving.amount > 0.00
    and saving.is_needed(@rivals, yard)
}

// The lengths are on sixteenths, which are easy to measure. The shortest comes first.
fn lengths_to_offer(asked: Length, settings: Settings) -> List<Length> {
  claim every length: Length {
    result.has(length) == (settings.is_slightly_shorter(length, asked) and length % sixteenth == 0)
  }

  var lengths = List<Length>()
  for length in asked - settings.most_off(asked)..asked {
    invariant every other: Length {
      lengths.has(other)
        == (asked - settings.most_off(asked) <= other < length and other % sixteenth == 0)
    }

    if length % sixteenth == 0 { lengths.push(length) }
  }

  lengths
}

// Tries the most that's allowed, and then halves its way to the least that does as much good.
fn Trial.by_halving(self, lengths: [Length], yard: Yard) -> Saving? {
  claim if result is some(saving) { @has_offer(saving, yard) and lengths.has(saving.shorter) }

  var best = try @saving_at(try lengths.first(), yard)
  var works = 0, too_long = Int(lengths.size)
  while too_long - works > 1 {
    middle = (works + too_long) / 2
    if @saving_at(lengths[middle], yard) is some(saving) and saving.does_as_well_as(best) {
      (works, best) = (middle, saving)
    } else {
      too_long = middle
    }
  }

  best
}

// The least shortening that does as well as the largest saving, unless a stock length or a smaller
// shortening saves more than that one.
fn best_of(due: [Saving], stock: [Length]) -> Saving? {
  claim if result is some(saving) { due.has(saving) } else { due.is_empty() }

  largest = try due.max_by(it => it.worth())
  enough = due.filter(it => it.does_as_well_as(largest)).max_by(it => it.shorter) else largest
  due.filter(it => it.shorter >= enough.shorter or stock.has(it.shorter)).max_by(it => it.worth())
}

fn Saving.worth(self) -> (Int, Int, Int) { (@amount.units, @boards, @shorter) }

// A whole board is worth asking about sooner than a few more cents are.
fn Saving.does_as_well_as(self, other: Saving) -> Bool {
  if other.boards > 0 { @boards >= other.boards } else { @boards > 0 or @amount >= other.amount }
}

fn Trial.saving_at(self, shorter: Length, yard: Yard) -> Saving? {
  claim if result is some(saving) { @has_offer(saving, yard) and saving.shorter == shorter }

  changed = shortened(@rivals, @request.mark, shorter)
  plan = plan_for(changed, yard)

  // Such a plan is only one that the search missed for the order as it is.
  if plan.boards.all(board => holds_in_full(board, @request, plan.saw)) { return none }

  after = outcome_of(plan, changed, yard)
  amount = @before.cost - after.cost
  boards = if after.new_boards == @before.new_boards {
    @before.boards - after.boards
  } else {
    @before.new_boards - after.new_boards
  }

  // Going without a piece is no saving, even if another row gains one.
  for at, missing in after.missing {
    if missing > @before.missing[at] { return none }
  }

  // A small change isn't worth the customer's time.
  if amount <= 0.00 { return none }
  if boards <= 0 and (amount < 1.00 or amount * 20 < @before.cost) { return none }
  Saving { row: @row, request: @request, shorter, boards: max(boards, 0), amount }
}

fn holds_in_full(board: Board, request: Request, saw: Saw) -> Bool {
  wood = board.pieces.sum(it => if it.mark == request.mark { request.length } else { it.length })
  saw.fits(board.supply.length, wood, board.pieces.size)
}

fn outcome_of(plan: Plan, requests: [Request], yard: Yard) -> Outcome {
  Outcome {
    new_boards: plan.boards.count(board => board.supply.origin is :stock(_)),
    boards: plan.boards.size,
    cost: Quote(plan.boards, yard.settings.cutting_fee, yard.settings.tax_rate).subtotal(),
    missing: requests.map(request => plan.unavailable.count(piece => piece.mark == request.mark)),
  }
}
