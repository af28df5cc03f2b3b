import random
import ./helpers { order_of }
import ./length { foot, in_inches, inch }
import ./sample

fn offers(order: Order, yard: Yard = sample.yard()) -> List<Text> {
  find_all(order, yard)
    .map(it => "{it.request.mark} {in_inches(it.shorter)} {it.boards} {it.amount}")
}

test "the offer is the least shortening that saves the board" {
  // Trims and three cuts leave 95 1/8 of 8 ft, which is two pieces of 47 9/16.
  expect offers(order_of([("2", "1x10 Oak", "4 ft")])) == ["A 47 9/16 in 1 58.00"]
  expect offers(order_of([("2", "1x10 Oak", "47 37/64")])) == ["A 47 9/16 in 1 58.00"]
  expect offers(order_of([("2", "1x10 Oak", "47 9/16")])) == []
}

test "either of two pieces can give way" {
  expect offers(order_of([("1", "1x10 Oak", "60"), ("1", "1x10 Oak", "35 1/2")]))
    == ["A 59 5/8 in 1 58.00", "B 35 1/8 in 1 58.00"]
}

test "no offer is for more than the yard's limit, or a twentieth of the piece" {
  expect offers(order_of([("2", "1x10 Oak", "48 9/16")])) == ["A 47 9/16 in 1 58.00"]
  expect offers(order_of([("2", "1x10 Oak", "48 5/8")])) == []
  expect offers(order_of([("1", "1x10 Oak", "93"), ("1", "1x10 Oak", "2 1/2")]))
    == ["A 92 5/8 in 1 10.88"]
}

test "a shorter board is a saving too" {
  expect offers(order_of([("2", "2x4 Treated", "4 ft")])) == ["A 47 9/16 in 0 3.75"]
}

test "the customer isn't asked twice about a row" {
  var order = order_of([("1", "1x10 Oak", "60"), ("1", "1x10 Oak", "35 1/2")])
  order.keep_as_asked(1)
  expect offers(order) == ["B 35 1/8 in 1 58.00"]
}

test "approving an offer takes just its amount off the whole order" (seed: u32) {
  var rng = random.new(seed), order = Order(1)
  for id in 1..=3 {
    order.enter(id, :length, "{30 + rng.below(20)}")
    order.enter(id, :quantity, "{1 + rng.below(3)}")
    order.enter(id, :lumber, ["1x10 Oak", "1x4 Pine"][rng.below(2)])
  }

  // A stock length may be sold whole before the offer and not after it, or the other way round.
  var yard = sample.yard()
  yard.settings.cutting_fee = Usd.units([50, 0, 400][rng.below(3)])
  if rng.below(2) == 0 {
    order.enter(4, :lumber, "1x4 Pine")
    order.enter(4, :length, ["6 ft", "73"][rng.below(2)])
  }

  before = outcome_of(order.requests(yard), yard)
  for saving in find_all(order, yard) {
    var approved = copy order
    approved.approve(saving.row, saving.shorter)
    after = outcome_of(approved.requests(yard), yard)
    expect before.cost - after.cost == saving.amount
    expect 0 < saving.request.asked - saving.shorter <= inch
  }
}

test "no offer takes the last board from another row" {
  var yard = sample.yard()
  yard.settings.cutting_fee = 4.00
  yard.lumber["1x10 Oak"].stacks[8 * foot].on_hand = 1

  // At 8 ft, A would take the board whole and save B's fee, but B would go without.
  expect offers(order_of([("1", "1x10 Oak", "97"), ("1", "1x10 Oak", "60")]), yard: yard) == []
}
