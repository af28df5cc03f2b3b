// Works an order out against the yard: its plan, and all that the page shows and prints of that.
import json { Json }
import ./length { Length }
import ./order { Order, Request, have_distinct_marks, mark_of }
import ./plan { Board, Layout, Piece, Plan, Source, Supply }
import ./quote { Quote }
import ./rack { Leftover }
import ./reservation { Reservation, orders_with }
import ./saw { Saw, Stretch }
import ./search
import ./yard { Yard }

// Boards that are cut alike are drawn once.
pub data Batch is Json { board: Board, count: Int }

// `unclear` is only on the papers of old sales. Such a row is now unfinished.
pub type Reason = not_stocked | unclear | too_long(longest_board: Length) | ran_out
pub Reason is Json

// The pieces of a row that are unavailable. `reserved_for` has the orders whose wood could hold
// one.
pub data Shortage is Json {
  request: Request,
  count: Int,
  reason: Reason,
  reserved_for: List<Int> = [],
}

// This is complete in itself, so that a sale can be printed again after the yard has changed.
pub data Estimate is Json {
  number: Int,
  customer: Text,
  requests: List<Request>,
  unfinished: List<Text>,
  batches: List<Batch>,
  shortages: List<Shortage>,
  quote: Quote,
  saw: Saw,
  shortest_leftover: Length,
  takes_offcuts: Bool,
}

// How many of this piece the rows ask for.
pub spec fn wanted(piece: Piece, requests: [Request]) -> Int {
  requests.sum(request => if request.piece() == piece { request.quantity } else { 0 })
}

// How many of this piece are drawn on boards.
pub spec fn drawn(piece: Piece, batches: [Batch]) -> Int {
  batches.sum(batch => batch.count * batch.board.pieces.count_of(piece))
}

// How many of this piece are listed as unavailable.
pub spec fn listed(piece: Piece, shortages: [Shortage]) -> Int {
  shortages.sum(shortage => if shortage.request.piece() == piece { shortage.count } else { 0 })
}

// How many boards are drawn from this stack or leftover.
pub spec fn boards_from(source: Source, batches: [Batch]) -> Int {
  batches.sum(batch => if batch.board.supply.source() == source { batch.count } else { 0 })
}

pub fn plan_for(requests: [Request], yard: Yard) -> Plan {
  claim result.saw == yard.settings.saw
  claim every piece: Piece { result.requested.count_of(piece) == wanted(piece, requests) }

  // It chooses from all that the yard has of the types that are asked for, and from nothing else.
  claim every supply: Supply {
    result.supplies.has(supply)
      == (yard.has_supply(supply) and requests.any(request => request.lumber == supply.lumber))
  }

  // No piece is called unavailable while the yard has a spare board that it could be cut from.
  claim every piece in result.unavailable {
    every supply: Supply {
      if yard.has_supply(supply) and supply.holds(piece, yard.settings.saw) {
        result.has_used_up(supply)
      }
    }
  }

  pieces = pieces_of(requests)
  var supplies = List<Supply>(), layouts = List<Layout>()
  types = Set.of(requests.map(request => request.lumber))
  for lumber in types {
    invariant every supply: Supply {
      supplies.has(supply)
        == (yard.has_supply(supply) and types.has(supply.lumber) and not _rest.has(supply.lumber))
    }

    lengths = pieces.filter(piece => piece.lumber == lumber).map(piece => piece.length)
    of_this_type = yard.supplies(lumber)
    layouts += search.propose(lengths, of_this_type, yard.settings.saw, yard.settings.cutting_fee)
    supplies += of_this_type
  }

  Plan(pieces, supplies, yard.settings.saw, layouts)
}

fn pieces_of(requests: [Request]) -> List<Piece> {
  claim every piece: Piece { result.count_of(piece) == wanted(piece, requests) }
  claim every piece in result { requests.any(request => request.lumber == piece.lumber) }

  var pieces = List<Piece>()
  for at, request in requests {
    // Without this, the proof takes a long search.
    invariant every piece: Piece { pieces.count_of(piece) == wanted(piece, requests[..at]) }

    pieces += List.filled(request.quantity, request.piece())
  }

  pieces
}

// The `yard` has just the wood that's free. What's `reserved` only helps to explain a shortage.
pub fn Estimate.new(
  order: Order,
  plan: Plan,
  yard: Yard,
  reserved: [Reservation] = [],
) -> Estimate {
  // The plan is worked out apart so that the page can keep it, but it has to be this order's, in
  // this yard.
  proved require every piece: Piece {
    plan.requested.count_of(piece) == wanted(piece, order.requests(yard))
  }

  proved require plan.saw == yard.settings.saw
    and plan.supplies.all(supply => yard.has_supply(supply))

  // Each piece of the order is drawn or is listed as unavailable, just once, and no others are.
  claim result.requests == order.requests(yard) and result.unfinished == order.unfinished(yard)
  claim every piece: Piece {
    drawn(piece, result.batches) + listed(piece, result.shortages) == wanted(piece, result.requests)
  }

  // That goes for each row by itself too, as the quote prints it.
  claim every request in result.requests {
    drawn(request.piece(), result.batches) + result.missing(request.mark) == request.quantity
  }

  // Only a row that's short is listed, and it's listed once, with all that it's short of.
  claim every shortage in result.shortages {
    shortage.count >= 1
      and result.requests.has(shortage.request)
      and shortage.count == listed(shortage.request.piece(), result.shortages)
  }

  claim every shortage in result.shortages { shortage.names_the_orders(reserved, result.saw) }

  // The charges are for the plan's boards, at the yard's prices, fee and tax.
  claim every batch in result.batches { yard.has_supply(batch.board.supply) }
  claim result.quote.is_for(plan.boards)
  claim result.quote.cutting_fee == yard.settings.cutting_fee
    and result.quote.tax_rate == yard.settings.tax_rate

  // Boards are cut and offcuts are kept as the yard and the customer say.
  claim result.saw == yard.settings.saw
    and result.shortest_leftover == yard.settings.shortest_leftover
    and result.takes_offcuts == order.takes_offcuts

  // What's drawn, charged and printed has just the plan's boards, each as often as the plan has it.
  claim every batch in result.batches { batch.count >= 1 and batch.board.is_sound(result.saw) }
  claim every board: Board {
    result.batches.sum(batch => if batch.board == board { batch.count } else { 0 })
      == plan.boards.count_of(board)
  }

  claim every source: Source {
    boards_from(source, result.batches) == plan.boards.count(it => it.supply.source() == source)
  }

  // The yard has all of those boards.
  claim every source: Source { boards_from(source, result.batches) <= yard.on_hand(source) }

  // A row whose type is still to be chosen is unfinished, and is never called unavailable.
  claim every at, row in order.rows {
    if yard.is_unclear(row.lumber) { result.unfinished.has(mark_of(at)) }
  }

  claim every shortage in result.shortages { not yard.is_unclear(shortage.request.lumber) }

  // Each row that has anything in it is either planned or unfinished.
  claim result.requests.size + result.unfinished.size == order.rows.count(row => not row.is_blank())

  prove every source: Source {
    plan.boards.count(it => it.supply.source() == source) <= yard.on_hand(source)
  } by {
    is_within_stock(plan, yard, source)
  }

  (settings, requests) = (yard.settings, order.requests(yard))
  Estimate {
    number: order.number,
    customer: order.customer,
    requests,
    unfinished: order.unfinished(yard),
    batches: batches_of(plan.boards),
    shortages: shortages_in(requests, plan, yard, reserved),
    quote: Quote(plan.boards, settings.cutting_fee, settings.tax_rate),
    saw: plan.saw,
    shortest_leftover: settings.shortest_leftover,
    takes_offcuts: order.takes_offcuts,
  }
}

// All of a plan's boards from one source are the same supply, and a plan never overdraws a supply.
proof fn is_within_stock(plan: Plan, yard: Yard, source: Source) {
  require plan.supplies.all(supply => yard.has_supply(supply))
  claim plan.boards.count(it => it.supply.source() == source) <= yard.on_hand(source)

  prove every board in plan.boards { yard.has_supply(board.supply) }

  if plan.boards.first_where(it => it.supply.source() == source) is some(first) {
    prove every board in plan.boards {
      (board.supply.source() == source) == (board.supply == first.supply)
    }
  }
}

fn batches_of(boards: [Board]) -> List<Batch> {
  claim every batch in result { batch.count >= 1 and boards.has(batch.board) }
  claim every board in boards { result.any(batch => batch.board == board) }
  claim every piece: Piece {
    drawn(piece, result) == boards.sum(board => board.pieces.count_of(piece))
  }

  claim every board: Board {
    result.sum(batch => if batch.board == board { batch.count } else { 0 })
      == boards.count_of(board)
  }

  claim every source: Source {
    boards_from(source, result) == boards.count(board => board.supply.source() == source)
  }

  var batches = List<Batch>()
  for board in boards {
    if batches.find_where(batch => batch.board == board) is some(at) {
      batches[at].count += 1
    } else {
      batches.push(Batch { board, count: 1 })
    }
  }

  batches
}

fn shortages_in(
  requests: [Request],
  plan: Plan,
  yard: Yard,
  reserved: [Reservation],
) -> List<Shortage> {
  proved require have_distinct_marks(requests)
  claim every request in requests {
    count = plan.unavailable.count_of(request.piece())
    count == 0 or any shortage in result { shortage.request == request and shortage.count == count }
  }

  claim every shortage in result {
    shortage.count >= 1
      and requests.has(shortage.request)
      and shortage.count == plan.unavailable.count_of(shortage.request.piece())
  }

  claim every shortage in result { shortage.names_the_orders(reserved, yard.settings.saw) }
  claim every piece: Piece {
    is_asked_for = any request in requests { request.piece() == piece }
    listed(piece, result) == if is_asked_for { plan.unavailable.count_of(piece) } else { 0 }
  }

  var shortages = List<Shortage>()
  for request in requests {
    count = plan.unavailable.count(piece => piece == request.piece())
    if count > 0 {
      piece = request.piece()
      reserved_for = orders_with(reserved, supply => supply.holds(piece, yard.settings.saw))
      shortages.push(Shortage {
        request,
        count,
        reason: reason_for(request, yard, reserved),
        reserved_for,
      })
    }
  }

  shortages
}

// Whether it names just the orders that have reserved wood of its type which could hold its piece.
pub spec fn Shortage.names_the_orders(self, reserved: [Reservation], saw: Saw) -> Bool {
  every number: Int {
    @reserved_for.has(number) == any reservation in reserved {
      reservation.order.number == number and any batch in reservation.estimate.batches {
        batch.board.supply.lumber == @request.lumber
          and saw.fits(batch.board.supply.length, @request.length, 1)
      }
    }
  }
}

fn reason_for(request: Request, yard: Yard, reserved: [Reservation]) -> Reason {
  // The yard still stocks a leftover that's reserved.
  var supplies = yard.supplies(request.lumber)
  for reservation in reserved {
    for line in reservation.estimate.quote.lines {
      if line.supply.lumber == request.lumber { supplies.push(line.supply) }
    }
  }

  longest = supplies.map(supply => supply.length).max() else return :not_stocked
  if supplies.any(supply => supply.holds(request.piece(), yard.settings.saw)) { return :ran_out }
  :too_long(longest)
}

pub fn Estimate.board_count(self) -> Int { @batches.sum(batch => batch.count) }

pub fn Estimate.piece_count(self) -> Int {
  @batches.sum(batch => batch.count * batch.board.pieces.size)
}

// How much of the boards' length ends up in pieces, rounded down so that only no waste is 100.
pub fn Estimate.percent_used(self) -> Int {
  bought = @batches.sum(batch => batch.count * batch.board.supply.length)
  if bought == 0 {
    0
  } else {
    100 * @batches.sum(it => it.count * it.board.used()) / bought
  }
}

pub fn Estimate.missing(self, mark: Str) -> Int {
  @shortages.first_where(it => it.request.mark == mark)?.count else 0
}

// The types of lumber that are cut, in the order that they were asked for.
pub fn Estimate.lumber(self) -> List<Text> {
  var names = List<Text>()
  for batch in @batches {
    if not names.has(batch.board.supply.lumber) { names.push(batch.board.supply.lumber) }
  }

  names
}

pub fn Estimate.stretches(self, board: Board) -> List<Stretch> {
  @saw.lay_out(board.supply.length, board.pieces.map(piece => piece.length))
}

pub type Fate = scrap | rack | customer

pub spec fn Estimate.left_of(self, board: Board) -> Int {
  @saw.left_of(board.supply.length, board.pieces.sum(piece => piece.length), board.pieces.size)
}

pub spec fn Estimate.is_racked(self, board: Board) -> Bool {
  @left_of(board) >= @shortest_leftover and not @takes_offcuts
}

// Whether this leftover is what a board leaves for the rack.
pub spec fn Estimate.leaves(self, board: Board, leftover: Leftover) -> Bool {
  @is_racked(board)
    and leftover.lumber == board.supply.lumber
    and leftover.length == @left_of(board)
}

// What's left of a board, and where that goes.
pub fn Estimate.offcut(self, board: Board) -> (Length, Fate)? {
  claim if result is some((length, fate)) {
    length == @left_of(board)
      and (fate == :rack) == @is_racked(board)
      and (fate == :scrap) == (length < @shortest_leftover)
  } else {
    @left_of(board) <= 0
  }

  last = try @stretches(board).last()
  if last.part is not :offcut { return none }
  fate: Fate = if last.length < @shortest_leftover {
    :scrap
  } else if @takes_offcuts {
    :customer
  } else {
    :rack
  }

  (Length(last.length), fate)
}
