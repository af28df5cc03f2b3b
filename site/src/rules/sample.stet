// What a first visit starts with, so that there's something to try the page on.
import ./length { Length, foot, inch }
import ./money { Price }
import ./order { Order }
import ./rack { Leftover, Rack }
import ./saw { Saw }
import ./shop { Shop }
import ./yard { Lumber, Settings, Stack, Yard }

pub fn shop() -> Shop { Shop(yard(), order()) }

fn order() -> Order {
  var order = Order(1001)
  order.customer = "Sample: a workbench"
  for (quantity, lumber, length, note) in [
    ("2", "1x10 Oak", "4 ft", "Shelves"),
    ("4", "4x4 Cedar", "2 ft 7 1/2", "Legs"),
    ("4", "2x4 Fir", "3 ft 7 5/8", "Long rails"),
    ("5", "2x4 Fir", "1' 9 1/2", "Short rails"),
    ("5", "2x6 Fir", "4 ft 10", "Top"),
  ] {
    id = order.next_id
    order.enter(id, :quantity, quantity)
    order.enter(id, :lumber, lumber)
    order.enter(id, :length, length)
    order.enter(id, :note, note)
  }

  order
}

pub fn yard() -> Yard {
  var lumber = Map<Text, Lumber>()
  lumber["2x4 Fir"] =
    stocked(0.35, [(8, 4.50, 120), (10, 6.25, 60), (12, 7.50, 48), (16, 10.75, 24)])
  lumber["2x4 Treated"] = stocked(0.50, [(8, 6.75, 80), (12, 10.50, 30)])
  lumber["2x6 Fir"] = stocked(0.60, [(8, 7.75, 64), (12, 11.90, 40), (16, 16.40, 18)])
  lumber["4x4 Cedar"] = stocked(2.40, [(8, 31.00, 12), (10, 41.50, 6)])
  lumber["1x4 Pine"] = stocked(0.55, [(6, 5.10, 40), (8, 6.80, 50)])
  lumber["1x10 Oak"] = stocked(4.50, [(8, 58.00, 9)])

  var rack = Rack()
  for (name, inches) in [
    ("2x4 Fir", 41), ("2x4 Fir", 58), ("2x6 Fir", 63), ("4x4 Cedar", 38), ("1x10 Oak", 29),
  ] {
    _ = rack.add(Leftover { lumber: name, length: inches * inch })
  }

  Yard { settings, lumber, rack }
}

const settings = Settings {
  name: "Millbrook Lumber",
  saw: Saw { blade: inch / 8, trim: inch / 4 },
  shortest_leftover: 2 * foot,
  max_shortening: inch,
  cutting_fee: 0.50,
  tax_rate: 7.250,
}

// Each stack has its length in feet, its price and how many there are.
fn stocked(leftover_rate: Price, stacks: [(Int, Price, Size)]) -> Lumber {
  Lumber {
    leftover_rate,
    stacks: Map.of(
      stacks,
      ((feet, price, on_hand)) => (Length(feet * foot), Stack { price, on_hand }),
    ),
  }
}
