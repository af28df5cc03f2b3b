import random
import ./helpers { need, usual_saw }
import ./length { Length, foot, inch }
import ./money { Usd }

fn stack(length: Length, price: Price, on_hand: Size) -> Supply {
  Supply { lumber: "pine", length, price, origin: :stock(on_hand) }
}

// Each board has its length and its pieces, in inches.
fn boards(needs: [Need], supplies: [Supply], saw: Saw, fee: Price) -> List<Text> {
  cheapest(needs, supplies, supplies.map(it => it.count()), saw, fee).map(choice => {
    pieces = choice.pattern.picks.map(((at, count)) => "{count}x{needs[at].length / inch}")
    "{supplies[choice.supply].length / inch}: {pieces.join(" ")}"
  })
}

test "short pieces are spread over the gaps that long ones leave" {
  expect boards(
    [need(60 * inch, 3), need(15 * inch, 6)],
    [stack(8 * foot, 5.00, 9)],
    usual_saw,
    0.50,
  ) == List.filled(3, Text("96: 1x60 2x15"))
}

test "a tie goes to fewer boards, and a piece goes whole if that saves its fee" {
  supplies = [stack(4 * foot, 2.00, 9), stack(9 * foot, 4.00, 9)]
  expect boards([need(4 * foot, 2)], supplies, usual_saw, 0.00) == ["108: 2x48"]
  expect boards([need(4 * foot, 2)], supplies, usual_saw, 0.01) == ["48: 1x48", "48: 1x48"]
}

test "two needs of one length can both go whole" {
  expect boards([need(4 * foot, 1), need(4 * foot, 1)], [stack(4 * foot, 2.00, 9)], usual_saw, 0.50)
    == ["48: 1x48", "48: 1x48"]
}

test "the smallest piece is cut, even from the dearest board" {
  expect boards([need(1, 1)], [stack(inch, 99_999.99, 9)], usual_saw, 4.50).size == 1
}

test "the last board takes the most wood, whatever its fees" {
  expect boards(
    [need(94 * inch, 1), need(47 * inch + 1, 2)],
    [stack(8 * foot, 1.00, 1)],
    usual_saw,
    50.00,
  ) == ["96: 2x47"]
}

// Floats would show their errors first at the ends of what the yard's forms allow.
test "a mix has only boards that can be cut, at any prices, counts and lengths" (seed: u32) {
  var rng = random.new(seed)
  saw = Saw { blade: [0, 8, foot][rng.below(3)], trim: [0, 16, foot][rng.below(3)] }
  longest = [100, 8 * foot, 100 * foot][rng.below(3)]
  prices = List.filled_by(5, _ => Price(Usd.units([0, 1, 450, 777, 9_999_999][rng.below(5)])))
  supplies = List.filled_by(1 + rng.below(4), at => {
    stack(1 + rng.below(longest), prices[at], [1, 9, 999, 1 << 56][rng.below(4)])
  })

  needs = List
    .filled_by(1 + rng.below(8), _ => 1 + rng.below(longest / 2))
    .sorted()
    .reversed()
    .map(length => need(length, 1 + rng.below([3, 30, 999][rng.below(3)])))
  var spare = supplies.map(it => it.count()), wanted = needs.map(it => it.count)
  for choice in cheapest(needs, supplies, copy spare, saw, prices[4]) {
    expect saw.fits(supplies[choice.supply].length, choice.pattern.wood, choice.pattern.count)
    spare[choice.supply] -= 1
    for (at, count) in choice.pattern.picks { wanted[at] -= count }
  }

  expect spare.all(it => it >= 0) and wanted.all(it => it >= 0)

  // It gets to the end, so what it leaves out has no board left.
  for at, supply in supplies {
    for row, it in needs {
      expect spare[at] == 0 or wanted[row] == 0 or not saw.fits(supply.length, it.length, 1)
    }
  }
}
