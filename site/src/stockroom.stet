// Changes to the yard's stock. Those that take typed text fail with a sentence for the clerk.
import unicode
import widgets/dialog
import widgets/toasts
import ./rules/length { Length, foot, in_feet }
import ./rules/money { Price }
import ./rules/plan { Supply }
import ./rules/rack { Leftover }
import ./rules/reservation { orders_with }
import ./rules/tape
import ./rules/yard { Lumber, Stack, Yard }
import ./state
import ./views/parts { name_orders }

pub data Mistake { advice: Text }

// A bare number is inches everywhere, but someone who lists a board as "8" surely means feet. So a
// length that's under these needs its unit.
const shortest_bare_stack = 4 * foot
const shortest_bare_leftover = 2 * foot

pub fn change_yard(make_change: pure fn(edit Yard)) {
  state.change_yard(make_change) catch reserved { refuse(reserved.orders) }
}

// The clerk isn't asked about removing wood that has to stay.
fn may_remove(is_removed: pure fn(Supply) -> Bool) -> Bool {
  orders = orders_with(state.reserved, is_removed)
  if not orders.is_empty() { refuse(orders) }
  orders.is_empty()
}

fn refuse(orders: [Int]) {
  toasts.show(
    "That would take wood that’s reserved for {name_orders(orders)}, so nothing was changed.",
    kind: :warning,
  )
}

pub fn add_lumber(typed: Str) {
  name = unicode.words(typed).join(" ")
  if name.is_empty() {
    fail Mistake { advice: "Give the type a name, such as 2x8 Fir." }
  }

  if state.yard.has_lumber_like(name) { fail Mistake { advice: "That type is already listed." } }
  change_yard(yard => _ =
    yard.lumber.get_or_insert(name, Lumber { leftover_rate: 0.50, stacks: Map() }))
}

pub action remove_lumber(name: Text) {
  skip if running

  if not may_remove(supply => supply.lumber == name) { return }
  detail = "Its boards, prices and leftovers all go with it."
  if await dialog.confirm(
    "Remove {name}?",
    detail: detail,
    accept: "Remove",
    is_destructive: true,
  ) {
    change_yard(yard => yard.remove_lumber(name))
  }
}

pub fn set_leftover_rate(name: Str, rate: Price) {
  change_yard(yard => yard.change_lumber(name, lumber => lumber.leftover_rate = rate))
}

pub fn add_stack(name: Str, typed: Str, price: Price?, on_hand: Size?) {
  length = board_length(typed, shortest_bare_stack)
  if state.yard.lumber.get(name)?.stacks.has(length) else false {
    fail Mistake { advice: "{in_feet(length)} is already listed." }
  }

  stack = Stack {
    price: price else fail Mistake { advice: "Give the price of one board." },
    on_hand: on_hand else fail Mistake { advice: "Say how many are on hand." },
  }

  change_yard(yard => yard.change_lumber(name, lumber => lumber.stacks[length] = stack))
}

pub fn set_price(name: Str, length: Length, price: Price) {
  change_yard(yard => yard.change_stack(name, length, stack => stack.price = price))
}

pub fn set_on_hand(name: Str, length: Length, on_hand: Size) {
  change_yard(yard => yard.change_stack(name, length, stack => stack.on_hand = on_hand))
}

pub action remove_stack(name: Text, length: Length) {
  skip if running

  if not may_remove(supply => supply.source() == :stack(name, length)) { return }
  title = "Remove the {in_feet(length)} boards of {name}?"
  detail = "Their price and count go with them."
  if await dialog.confirm(title, detail: detail, accept: "Remove", is_destructive: true) {
    change_yard(yard => yard.remove_stack(name, length))
  }
}

pub fn add_leftover(name: Str, typed: Str) {
  leftover = Leftover { lumber: name, length: board_length(typed, shortest_bare_leftover) }
  change_yard(yard => _ = yard.rack.add(leftover))
}

pub fn correct_leftover(tag: Int, typed: Str) {
  if unicode.trim(typed).is_empty() { return }
  length = board_length(typed, shortest_bare_leftover)
  state.correct_leftover(tag, length) catch reserved {
    fail Mistake { advice: "It’s reserved for {name_orders(reserved.orders)}. Reopen that first." }
  }
}

pub action scrap_leftover(tag: Int) {
  skip if running

  if not may_remove(supply => supply.source() == :leftover(tag)) { return }
  if await dialog.confirm("Take leftover #{tag} off the rack?", accept: "Take it off") {
    change_yard(yard => _ = yard.rack.remove(tag))
  }
}

fn board_length(typed: Str, shortest_bare: Length) -> Length {
  if tape.is_bare_under(typed, shortest_bare) {
    number = unicode.trim(typed)
    fail Mistake { advice: "Is that {number} ft or {number} in? Add the unit." }
  }

  tape.read_length(typed) catch problem { fail Mistake { advice: problem.explanation() } }
}
