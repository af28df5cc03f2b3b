import ./helpers { usual_saw }

const leftover = Supply { lumber: "oak", length: 1000, price: 1.00, origin: :leftover(7) }
const stack = Supply { lumber: "oak", length: 2000, price: 5.00, origin: :stock(1) }

fn oak(lengths: [Length]) -> List<Piece> {
  lengths.map(length => Piece { mark: "A", lumber: "oak", length })
}

fn outline(plan: Plan) -> List<(Int, List<Int>)> {
  plan.boards.map(board => (Int(board.supply.length), board.pieces.map(piece => Int(piece.length))))
}

test "a good proposal is followed" {
  plan = Plan(oak([300, 900, 800]), [leftover, stack], usual_saw, [
    Layout { supply: stack, lengths: [900, 800] },
    Layout { supply: leftover, lengths: [300] },
  ])
  expect outline(plan) == [(2000, [900, 800]), (1000, [300])]
  expect plan.unavailable == []
}

test "a proposal can't use a leftover twice, overfill a board or invent a piece" {
  plan = Plan(oak([900, 900]), [leftover, stack], usual_saw, [
    Layout { supply: leftover, lengths: [50, 900, 900] },
    Layout { supply: leftover, lengths: [900] },
    Layout { supply: Supply { ..stack, length: 5000 }, lengths: [900] },
  ])
  expect outline(plan) == [(1000, [900]), (2000, [900])]
}

test "what's too long, of another type or beyond the stock is unavailable" {
  pine = Piece { mark: "B", lumber: "pine", length: 10 }
  plan = Plan(oak([3000, 1500, 1500]) + [pine], [leftover, stack], usual_saw, [])
  expect outline(plan) == [(2000, [1500])]
  expect plan.unavailable == oak([3000, 1500]) + [pine]
}

test "the saw's steps follow the drawing, with like neighbors as one" {
  board = Board { supply: stack, pieces: oak([300, 300, 200, 300]) }
  expect board.runs().map(((piece, count)) => (Int(piece.length), count))
    == [(300, 2), (200, 1), (300, 1)]
}
