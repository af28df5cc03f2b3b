import ./order { Order }

// Each row has its quantity, its type and its length.
pub fn order_of(rows: [(Str, Str, Str)]) -> Order {
  var order = Order(1)
  for (quantity, lumber, length) in rows {
    id = order.next_id
    order.enter(id, :lumber, lumber)
    order.enter(id, :quantity, quantity)
    order.enter(id, :length, length)
  }

  order
}
