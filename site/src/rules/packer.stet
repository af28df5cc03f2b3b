// Finds the way of filling one board that's worth the most, given what each piece is worth.
import ./length { Length }
import ./patterns { Need, Pattern }
import ./saw { Saw }

// `size` is a piece with the cut that follows it, and `rate` is its worth for each length of that.
data Item { need: Size, size: Int, most: Int, worth: F64, rate: F64 }

type Packer {
  needs: [Need],
  banned: [Pattern],
  saw: Saw,
  board: Length,
  items: List<Item>,
  counts: List<Int>,
  to_beat: F64,
  best: Pattern? = none,
  tries_left: Int = max_tries,
}

// It tries the pieces of the best rates first, so stopping here seldom misses much.
const max_tries = 300

// Returns the best pattern that's worth more than `to_beat` and isn't banned, and how many were
// tried. It doesn't look at a piece that takes the board whole.
pub fn most_valuable(
  needs: [Need],
  worths: [F64],
  to_beat: F64,
  banned: [Pattern],
  board: Length,
  saw: Saw,
) -> (Pattern?, Int) {
  var items = List<Item>()
  for at, need in needs {
    if need.count == 0 or need.length >= board or worths[at] <= 0.0 { continue }
    (size, worth) = (need.length + saw.blade, worths[at])
    items.push(Item { need: at, size, most: need.count, worth, rate: worth / F64(size) })
  }

  items.sort_by(item => -item.rate)
  var packer = Packer { needs, banned, saw, board, items, counts: needs.map(_ => 0), to_beat }

  // With no trim, the last piece may end flush, and need no cut.
  packer.pack(0, saw.room_on(board) + if saw.trim == 0 { saw.blade } else { 0 }, 0.0)
  (packer.best, max_tries - packer.tries_left)
}

fn Packer.pack(edit self, from: Size, room: Int, worth: F64) {
  for at in from..@items.size {
    Item { need, size, most, worth: each, rate } = @items[at]
    if size > room { continue }
    if @tries_left == 0 or worth + F64(room) * rate <= @to_beat { break }
    for count in reverse 1..=min(most, room / size) {
      if @tries_left == 0 { break }
      @tries_left -= 1
      @counts[need] = count
      @pack(at + 1, room - count * size, worth + F64(count) * each)
    }

    @counts[need] = 0
  }

  if worth <= @to_beat { return }
  pattern = @pattern()
  if @saw.fits(@board, pattern.wood, pattern.count) and not @banned.has(pattern) {
    (@best, @to_beat) = (pattern, worth)
  }
}

fn Packer.pattern(self) -> Pattern {
  var pattern = Pattern {}
  for at, count in @counts {
    if count == 0 { continue }
    pattern.picks.push((at, count))
    pattern.wood += count * @needs[at].length
    pattern.count += count
  }

  pattern
}
