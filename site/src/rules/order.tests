import ./length { inch }
import ./sample

fn two_rows() -> Order {
  var order = Order(1)
  order.enter(1, :quantity, "3")
  order.enter(1, :lumber, "1x10 Oak")
  order.enter(1, :length, "2 ft")
  order.enter(2, :length, "10")
  order
}

fn outline(order: Order) -> List<Text> {
  order.requests(sample.yard()).map(it => "{it.mark} {it.quantity} {it.lumber} {it.length / inch}")
}

test "a row with only a length is one piece of the type above" {
  expect outline(two_rows()) == ["A 3 1x10 Oak 24", "B 1 1x10 Oak 10"]
}

test "a row that can't be read is reported, and a blank one isn't" {
  var order = two_rows()
  order.enter(1, :quantity, each("0", "1000", "-2", "two", "1.5"))
  order.enter(3, :note, "x")
  order.enter(3, :note, "")
  expect outline(order) == ["B 1 1x10 Oak 10"]
  expect order.unfinished(sample.yard()) == ["A"]
}

test "an approval lasts until the length is typed again" {
  var order = two_rows()
  order.approve(order.number, copy order.rows[0], 23 * inch, sample.yard().settings)
  order.enter(1, :note, "shelf")
  order.enter(1, :length, "2 ft")
  expect outline(order) == ["A 3 1x10 Oak 23", "B 1 1x10 Oak 10"]
  order.enter(1, :length, "30")
  expect outline(order) == ["A 3 1x10 Oak 30", "B 1 1x10 Oak 10"]
}

test "an approval is void if the row has changed since the customer was asked" {
  var order = two_rows()
  seen = copy order.rows[0]
  order.enter(1, :length, "30")
  order.approve(order.number, seen, 23 * inch, sample.yard().settings)
  expect outline(order) == ["A 3 1x10 Oak 30", "B 1 1x10 Oak 10"]
}

test "typing in a row that has gone doesn't bring it back" {
  var order = two_rows()
  order.remove(1)
  order.enter(1, :length, "5")
  expect outline(order) == ["A 1 1x10 Oak 10"]
}

test "a length can't be approved unless it's slightly shorter" {
  var order = two_rows()

  // The yard's limit is an inch, and a twentieth of row B is half an inch.
  for (at, length) in [
    (0, 25 * inch),
    (0, 24 * inch),
    (0, 23 * inch - 1),
    (1, 9 * inch + 31),
    (1, 1),
  ] {
    order.approve(order.number, copy order.rows[at], length, sample.yard().settings)
    expect order == two_rows()
  }

  order.approve(order.number, copy order.rows[1], 9 * inch + 32, sample.yard().settings)
  expect order.rows[1].answer == :approved(9 * inch + 32)
}
