import ./length { inch }
import ./plan { Piece, Plan }
import ./rack { Leftover }
import ./sample
import ./search

fn oak_plan(yard: Yard, inches: [Int]) -> List<Batch> {
  lengths = inches.map(it => Length(it * inch))
  pieces = lengths.map(length => Piece { mark: "A", lumber: "1x10 Oak", length })
  supplies = yard.supplies("1x10 Oak")
  layouts = search.propose(lengths, supplies, yard.settings.saw, yard.settings.cutting_fee)
  Plan(pieces, supplies, yard.settings.saw, layouts).boards.map(board => Batch { board, count: 1 })
}

test "a leftover is priced by the foot, to the nearest cent" {
  // 29 inches at $4.50 a foot is $10.875.
  expect sample.yard().supplies("1x10 Oak").map(it => (it.origin, it.price.units))
    == [(:stock(9), 5800), (:leftover(5), 1088)]
  expect sample.yard().supplies("Teak") == []
}

test "a plan's boards leave the yard, and it can't be taken twice" {
  var yard = sample.yard()
  plan = oak_plan(yard, [90, 25])
  yard.take_boards(plan)
  expect yard.supplies("1x10 Oak").map(it => it.origin) == [:stock(8)]
  expect yard.take_boards(plan) fails BoardGone {}
}

test "a plan is refused once its stack has run out" {
  var yard = sample.yard()
  plan = oak_plan(yard, List.filled(5, 90))
  yard.take_boards(plan)
  expect yard.take_boards(plan) fails BoardGone {}
}

test "a tag isn't given out again" {
  var yard = sample.yard()
  yard.remove_lumber("1x10 Oak")
  expect yard.rack.leftovers.keys().sorted() == [1, 2, 3, 4]
  expect yard.rack.add(Leftover { lumber: "2x4 Fir", length: 1000 }) == 6
}
