import random
import ./helpers { need }

fn worth_of(pattern: Pattern, worths: [F64]) -> F64 {
  pattern.picks.sum(((at, count)) => worths[at] * F64(count))
}

test "a banned pattern gives way to the next best" {
  (needs, worths, saw) = ([need(60, 2), need(30, 3)], [7.0, 3.0], Saw { blade: 1, trim: 1 })
  best = most_valuable(needs, worths, 0.0, [], 100, saw).0 else panic("a piece fits")
  expect best.picks == [(0, 1), (1, 1)]
  expect most_valuable(needs, worths, 0.0, [best], 100, saw).0?.picks == [(1, 3)]
  expect most_valuable(needs, worths, 9.0, [best], 100, saw).0 is none
}

test "no other way of filling the board is worth more" (seed: u32, has_trim: Bool) {
  var rng = random.new(seed)
  (saw, board) = (Saw { blade: rng.below(4), trim: Int(has_trim) }, 31 + rng.below(40))
  needs = List.filled_by(3, _ => need(1 + rng.below(30), rng.below(5)))
  worths = needs.map(_ => F64(rng.below(20) - 2))
  var most = 0.0
  for code in 1..125 {
    counts = [code / 25, code / 5 % 5, code % 5]
    var wood = 0, worth = 0.0, is_needed = true
    for at, count in counts {
      wood += count * needs[at].length
      worth += F64(count) * worths[at]
      is_needed = is_needed and count <= needs[at].count
    }

    if is_needed and saw.fits(board, wood, counts.sum()) { most = max(most, worth) }
  }

  (found, _) = most_valuable(needs, worths, 0.0, [], board, saw)
  expect (found.map(pattern => worth_of(pattern, worths)) else 0.0) == most
}
