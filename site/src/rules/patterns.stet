// Finds ways of filling one board with pieces that are still needed.
import ./length { Length }
import ./saw { Saw }

// A piece `can_go_whole` if there's a board of just its length. It `is_cheaper_whole` if that board
// costs less than the fee for cutting it, so that even free room on another board may not pay.
pub data Need { length: Length, count: Int, can_go_whole: Bool, is_cheaper_whole: Bool }

// Each pick is a position in the list of needs, with how many of those go on the board.
pub data Pattern { picks: List<(Size, Int)> = [], wood: Int = 0, count: Int = 0 }

type Finder {
  saw: Saw,
  board: Length,
  tries_left: Int,
  current: Pattern = Pattern {},
  found: List<Pattern> = [],
}

// Enough to try every pattern for a small order. A larger one gets those that start with its
// longest pieces, which are the hardest to place later.
const max_tries = 200

// Returns patterns that have a piece of `needs[first]`, and no room for any more pieces, apart from
// those that are cheaper whole. The needs are in order from the longest. Also returns how many were
// tried, as a measure of the work done.
pub fn find(needs: [Need], first: Size, board: Length, saw: Saw) -> (List<Pattern>, Int) {
  var finder = Finder { saw, board, tries_left: max_tries }
  finder.try_counts(needs, first, none)
  (finder.found, max_tries - finder.tries_left)
}

// `passed` is the shortest piece that has been left off so far, and isn't cheaper whole. If there's
// still room for it at the end, then another pattern is this one and more, and is no worse.
fn Finder.try_counts(edit self, needs: [Need], at: Size, passed: Length?) {
  need = needs[at]
  for count in reverse 1..=@most_of(need) {
    if @tries_left == 0 { return }
    @tries_left -= 1
    @current.picks.push((at, count))
    @current.wood += count * need.length
    @current.count += count
    is_passed = count < need.count and not need.is_cheaper_whole
    @fill(needs, at + 1, if is_passed { some(need.length) } else { passed })
    _ = @current.picks.pop()
    @current.wood -= count * need.length
    @current.count -= count
  }
}

fn Finder.fill(edit self, needs: [Need], from: Size, passed: Length?) {
  var is_full = true, shortest = passed
  for at in from..needs.size {
    if needs[at].count == 0 or not @has_room_for(needs[at].length, 1) { continue }
    if @tries_left == 0 { break }
    @try_counts(needs, at, shortest)
    if not needs[at].is_cheaper_whole { (is_full, shortest) = (false, needs[at].length) }
  }

  if passed is some(length) and @has_room_for(length, 1) { return }
  if is_full { @found.push(@current) }
}

fn Finder.most_of(self, need: Need) -> Int {
  var count = 0
  while count < need.count and @has_room_for(need.length, count + 1) { count += 1 }
  count
}

fn Finder.has_room_for(self, length: Length, count: Int) -> Bool {
  @saw.fits(@board, @current.wood + count * length, @current.count + count)
}
