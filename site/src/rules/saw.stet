// What the saw takes from a board, and so what fits on one.
//
// A board's first end is trimmed with a cut, each piece is cut off in turn, and the other end's
// trim stays on the offcut. The exception is pieces that use up a board exactly, with no trimming
// to do: an 8 ft piece takes an 8 ft board as it is.
import json { Json }
import ./length { Length, foot }

pub type Allowance = Int where 0 <= it <= foot

// `trim` is taken off each end, apart from the blade's width.
pub data Saw is Json { blade: Allowance, trim: Allowance }

// Whether `count` pieces that add up to `total` can be cut from a board.
pub fn Saw.fits(self, board: Length, total: Int, count: Int) -> Bool {
  // However the ends are treated, the pieces and the cuts between them are never too long.
  claim if result and count >= 1 { total + (count - 1) * @blade <= board }

  // A piece as long as the board always fits, and with no trim, so do any that leave room for their
  // cuts.
  claim if count == 1 and total == board { result }
  claim if @trim == 0 and total + count * @blade <= board { result }

  // A board that's cut at all has room for both trims, and for a cut on each side of every piece.
  claim if @trim > 0 and count >= 1 and not (count == 1 and total == board) {
    result == (total + 2 * @trim + (count + 1) * @blade <= board)
  }

  @ends_flush(board, total, count) or total + count * @blade <= @room_on(board)
}

// What's left for pieces, each with the cut that follows it, once the ends are allowed for.
pub fn Saw.room_on(self, board: Length) -> Int {
  if @trim == 0 { board } else { board - 2 * @trim - @blade }
}

fn Saw.ends_flush(self, board: Length, total: Int, count: Int) -> Bool {
  (count == 1 or @trim == 0) and total + (count - 1) * @blade == board
}

// A piece has its position in the list that was laid out.
pub type Part = trim | cut | piece(Size) | offcut
pub data Stretch { part: Part, length: Int }

// What's beyond the last cut, if this is more than 0. The far end's trim is still on it.
pub spec fn Saw.left_of(self, board: Length, total: Int, count: Int) -> Int {
  board - total - count * @blade - if @trim > 0 { @trim + @blade } else { 0 }
}

// Accounts for a board from one end to the other. The drawing is made from this.
pub fn Saw.lay_out(self, board: Length, pieces: [Length]) -> List<Stretch> {
  require not pieces.is_empty() and @fits(board, pieces.sum(), pieces.size)
  claim result.sum(stretch => stretch.length) == board
  claim every stretch in result { stretch.length >= 0 }
  claim every stretch in result {
    if stretch.part is :cut { stretch.length == @blade }
  }

  claim result.filter(is_piece).map(stretch => stretch.length) == pieces

  // It ends in an offcut just if something is left, and that has all of it.
  spec left = @left_of(board, pieces.sum(), pieces.size)
  claim result.last() is some(last)
    and if last.part is :offcut { last.length == left > 0 } else { left <= 0 }

  is_flush = @ends_flush(board, pieces.sum(), pieces.size)
  cut = Stretch { part: :cut, length: @blade }
  var stretches = List<Stretch>()
  if @trim > 0 and not is_flush { stretches = [Stretch { part: :trim, length: @trim }, cut] }
  spec start = stretches.sum(stretch => stretch.length)
  for at, length in pieces {
    invariant stretches.sum(stretch => stretch.length)
      == start + pieces[..at].sum() + max(at - 1, 0) * @blade

    if at > 0 { stretches.push(cut) }
    stretches.push(Stretch { part: :piece(at), length })
  }

  if is_flush { return stretches }
  stretches.push(cut)
  rest = board - stretches.sum(stretch => stretch.length)
  if rest > 0 { stretches.push(Stretch { part: :offcut, length: rest }) }
  stretches
}

fn is_piece(stretch: Stretch) -> Bool { stretch.part is :piece(_) }
