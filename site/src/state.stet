// The shop, which is saved in the browser and is the same in every tab, and what follows from it.
import locale
import storage
import time { Date }
import extra/undo
import ./rules/estimate { Estimate, plan_for }
import ./rules/length { Length }
import ./rules/order { Order }
import ./rules/reservation { Reservation, free_part }
import ./rules/sale { Sale }
import ./rules/sample
import ./rules/shop { Shop }
import ./rules/yard { Yard }

// This area outlasts a crash, which could otherwise put a sold leftover back on the rack.
live store = storage.slot("shop", sample.shop(), area: :unsent, on.outside_change: @history.clear())

// Undo covers only the order at the counter, so it can never put a sold leftover back.
var history = undo.History<Order>.new(max_steps: 200)

var today = day_of(Clock.now())

// An expiry is only saved along with the next change. A page that saved as it opened could
// overwrite what a crash had taken, before that came back.
live shop = @store.value.as_of(@today)

// Midnight is on a whole minute in every zone. One long sleep would miss a computer's own sleep.
task watch_the_date {
  run while not @store.value.reserved.is_empty()

  loop {
    now = Clock.now()
    @today = day_of(now)
    await sleep(1m - Duration.from_ms(now.ms().floor_mod(60_000)))
  }
}

// Every change starts from the shop as it is at this moment, however late the task above is.
fn change<R: Owned, E>(make_change: pure fn(edit Shop) -> R fails E) -> R {
  day = day_of(Clock.now())
  @today = day
  @store.change(shop => {
    shop.expire(day)
    make_change(edit shop)
  })
}

pub live is_unreadable = @store.is_unreadable
pub live yard = @shop.yard
pub live order = @shop.order
pub live held = @shop.held
pub live sales = @shop.sales
pub live reserved = @shop.reserved
pub live expired = @shop.expired

// Plans and offers are made from this.
pub live free_yard = known_free_part(@yard, @reserved) else panic("it's never none")

// Through an optional, the prover sees that `plan` and `estimate` read the same free yard.
fn known_free_part(yard: Yard, reserved: [Reservation]) -> Yard? { free_part(yard, reserved) }

live requests = @order.requests(@free_yard)
live plan = plan_for(@requests, @free_yard)
pub live estimate = Estimate(@order, @plan, @free_yard, @reserved)

pub fn change_order(make_change: pure fn(edit Order)) {
  before = change(shop => {
    before = copy shop.order
    make_change(edit shop.order)
    before
  })

  if before != @order { @history.record(before) }
}

// For a change that isn't an entry, and so is no step of Undo's.
pub fn change_order_unrecorded<R: Owned>(make_change: pure fn(edit Order) -> R) -> R {
  change(shop => make_change(edit shop.order))
}

pub live can_undo = @history.can_undo()
pub live can_redo = @history.can_redo()

pub fn step_back() {
  var version = copy @order
  if @history.undo(edit version) { restore(version) }
}

pub fn step_forward() {
  var version = copy @order
  if @history.redo(edit version) { restore(version) }
}

fn restore(version: Order) {
  change(shop => if shop.order.number == version.number { shop.order = copy version })
}

pub fn change_yard(make_change: pure fn(edit Yard)) {
  change(shop => shop.change_yard(make_change))
}

pub fn correct_leftover(tag: Int, length: Length) {
  change(shop => shop.correct_leftover(tag, length))
}

pub fn start_order() {
  change(shop => shop.start_order())
  @history.clear()
}

pub fn resume(number: Int) {
  change(shop => shop.resume(number))
  @history.clear()
}

pub fn discard(number: Int) { change(shop => shop.discard(number)) }

// The order may no longer work out as it was `seen`, as when another tab has sold a leftover.
pub fn sell(seen: Estimate) -> Sale {
  now = Clock.now()
  sale = commit(shop => shop.sell(seen, now))
  @history.clear()
  sale
}

pub fn reserve(seen: Estimate) -> Reservation {
  now = Clock.now()
  day = day_of(now)
  reservation = commit(shop => shop.reserve(seen, now, day))
  @history.clear()
  reservation
}

// The order at the counter stays, and so does its Undo.
pub fn sell_reserved(seen: Reservation) -> Sale {
  now = Clock.now()
  commit(shop => shop.sell_reserved(seen, now))
}

pub fn reopen(seen: Reservation) {
  commit(shop => shop.reopen(seen))
  @history.clear()
}

pub data NotSaved {}

// A reload would undo a sale or a promise that wasn't saved, and its wood could go twice. So such a
// change is called off.
fn commit<R: Owned, E>(make_change: pure fn(edit Shop) -> R fails E) -> R {
  (before, outcome) = change(shop => (copy shop, make_change(edit shop)))
  if @store.has_failed {
    @store.change(shop => shop = copy before)
    fail NotSaved {}
  }

  outcome
}

// A browser that doesn't know its time zone goes by UTC.
fn day_of(now: Moment) -> Date { locale.local_date(now) else time.date(now) }
