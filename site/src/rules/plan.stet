// A plan says which board each piece is cut from. The search only proposes layouts. They're taken a
// piece at a time by the functions here, which are proved to keep the rules whatever is proposed.
import json { Json }
import ./length { Length }
import ./money { Price }
import ./saw { Saw }

// `mark` is the letter of the order's row, and is written on the piece at the saw.
pub data Piece is Json { mark: Text, lumber: Text, length: Length }

pub type Origin = stock(on_hand: Size) | leftover(tag: Int)
pub Origin is Json

// Something that pieces can be cut from: a stack of new boards, or one leftover.
pub data Supply is Json { lumber: Text, length: Length, price: Price, origin: Origin }

// Which stack or leftover a supply is, whatever its price and its count have become since.
pub type Source = stack(lumber: Text, length: Length) | leftover(tag: Int)

pub data Board is Json { supply: Supply, pieces: List<Piece> }

// What the search proposes for one board.
pub data Layout { supply: Supply, lengths: List<Length> }

pub type Plan {
  pub readonly requested: List<Piece>,
  pub readonly supplies: List<Supply>,
  pub readonly saw: Saw,
  pub readonly boards: List<Board>,
  pub readonly unavailable: List<Piece>,
}
  // Every piece is on one board or is unavailable, just as it was asked for, and there are no
  // others.
  claim every piece: Piece {
    @boards.sum(board => board.pieces.count_of(piece)) + @unavailable.count_of(piece)
      == @requested.count_of(piece)
  }
  // Pieces, cuts and trims never exceed their board, and the wood is of the type that was asked
  // for.
  claim every board in @boards { board.is_sound(@saw) and @supplies.has(board.supply) }
  // No leftover is used twice.
  claim every tag: Int {
    @boards.count(board => board.supply.origin == :leftover(tag)) <= 1
  }
  // No more new boards are used than the yard has.
  claim every supply: Supply {
    if supply.origin is :stock(on_hand) {
      @boards.count(board => board.supply == supply) <= on_hand
    }
  }

// This is worked out apart from `Saw.fits`, so that a slip there can't go unnoticed.
pub spec fn Board.is_sound(self, saw: Saw) -> Bool {
  (wood, count) = (@pieces.sum(piece => piece.length), @pieces.size)
  is_exact = wood + (count - 1) * saw.blade == @supply.length
  has_room = if saw.trim == 0 {
    is_exact or wood + count * saw.blade <= @supply.length
  } else {
    (is_exact and count == 1) or wood + (count + 1) * saw.blade + 2 * saw.trim <= @supply.length
  }

  count >= 1 and has_room and every piece in @pieces { piece.lumber == @supply.lumber }
}

pub fn Board.used(self) -> Int { @pieces.sum(piece => piece.length) }

pub fn Board.fits(self, saw: Saw) -> Bool { saw.fits(@supply.length, @used(), @pieces.size) }

pub fn Board.is_sold_whole(self) -> Bool { @pieces.size == 1 and @used() == @supply.length }

// Like pieces that follow each other are one step at the saw, since the stop is only set once.
pub fn Board.runs(self) -> List<(Piece, Int)> {
  // The steps cut each of the board's pieces once, and nothing else.
  claim every (_, count) in result { count >= 1 }
  claim every piece: Piece {
    result.sum(run => if run.0 == piece { run.1 } else { 0 }) == @pieces.count_of(piece)
  }

  var runs = List<(Piece, Int)>()
  for piece in @pieces {
    if runs.last()?.0 == piece { runs[runs.size - 1].1 += 1 } else { runs.push((piece, 1)) }
  }

  runs
}

pub fn Plan.new(pieces: [Piece], supplies: [Supply], saw: Saw, layouts: [Layout]) -> Plan {
  claim result.requested == pieces and result.supplies == supplies and result.saw == saw
  claim terminates  // It runs at each entry, so a loop here would freeze the page.

  // A piece is only unavailable if no board in the plan has room for it,
  claim every piece in result.unavailable {
    every board in result.boards {
      piece.lumber != board.supply.lumber
        or not saw.fits(board.supply.length, board.used() + piece.length, board.pieces.size + 1)
    }
  }

  // and every stack or leftover that it would fit on is used up.
  claim every piece in result.unavailable {
    every supply in supplies {
      if piece.lumber == supply.lumber and saw.fits(supply.length, piece.length, 1) {
        result.has_used_up(supply)
      }
    }
  }

  var plan = Plan { requested: pieces, supplies, saw, boards: [], unavailable: pieces }
  for layout in layouts { plan.follow(layout) }
  while plan.unavailable.find_where(piece => plan.has_place_for(piece)) is some(at) {
    decreases plan.unavailable.size

    plan.place_anywhere(at)
  }

  plan
}

pub spec fn Plan.has_used_up(self, supply: Supply) -> Bool {
  match supply.origin {
    :stock(on_hand) => @boards.count(board => board.supply == supply) == on_hand
    :leftover(tag) => @boards.count(board => board.supply.origin == :leftover(tag)) == 1
  }
}

// Takes as much of a layout as is valid.
fn Plan.follow(edit self, layout: Layout) {
  var is_started = false
  for length in layout.lengths {
    at = @unavailable.find_where(it => it.length == length and it.lumber == layout.supply.lumber)
      else continue
    if is_started {
      _ = @add_to_board(at, @boards.size - 1)
    } else {
      is_started = @start_board(at, layout.supply)
    }
  }
}

fn Plan.has_place_for(self, piece: Piece) -> Bool {
  @boards.any(board => board.has_room_for(piece, @saw))
    or @supplies.any(supply => supply.holds(piece, @saw) and @has_spare(supply))
}

fn Plan.place_anywhere(edit self, at: Size) {
  proved require at < @unavailable.size and @has_place_for(@unavailable[at])
  claim @unavailable.size == old @unavailable.size - 1

  for board in 0..@boards.size {
    invariant identical(self, old self)
    invariant every passed in @boards[..board] { not passed.has_room_for(@unavailable[at], @saw) }

    if @add_to_board(at, board) { return }
  }

  for done, supply in copy @supplies {
    invariant every passed in @supplies[..done] {
      not (passed.holds(@unavailable[at], @saw) and @has_spare(passed))
    }

    if @start_board(at, supply) { return }
  }
}

// These two move the unavailable piece `at` onto a board, or return false and change nothing.
fn Plan.add_to_board(edit self, at: Size, board: Size) -> Bool {
  if not @boards[board].has_room_for(@unavailable[at], @saw) { return false }
  piece = @unavailable.remove(at)
  @boards[board].pieces.push(piece)
  true
}

fn Plan.start_board(edit self, at: Size, supply: Supply) -> Bool {
  if not (supply.holds(@unavailable[at], @saw) and @has_spare(supply)) { return false }
  piece = @unavailable.remove(at)
  @boards.push(Board { supply, pieces: [piece] })
  true
}

fn Plan.has_spare(self, supply: Supply) -> Bool {
  @supplies.has(supply) and match supply.origin {
    :stock(on_hand) => @boards.count(board => board.supply == supply) < on_hand
    :leftover(tag) => @boards.count(board => board.supply.origin == :leftover(tag)) == 0
  }
}

fn Board.has_room_for(self, piece: Piece, saw: Saw) -> Bool {
  piece.lumber == @supply.lumber
    and saw.fits(@supply.length, @used() + piece.length, @pieces.size + 1)
}

pub fn Supply.holds(self, piece: Piece, saw: Saw) -> Bool {
  piece.lumber == @lumber and saw.fits(@length, piece.length, 1)
}

pub fn Supply.source(self) -> Source {
  match @origin {
    :stock(_) => :stack(@lumber, @length)
    :leftover(tag) => :leftover(tag)
  }
}

pub fn Supply.count(self) -> Int {
  match @origin {
    :stock(on_hand) => on_hand
    :leftover(_) => 1
  }
}
