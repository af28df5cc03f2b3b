// The shop, which is saved in the browser and is the same in every tab, and what follows from it.
import locale
import storage
import time { Date }
import extra/undo
import ./rules/estimate { Estimate, plan_for }
import ./rules/length { Length }
import ./rules/order { Order }
import ./rules/reservation { Reservation, free_part }
import ./rules/sale { Sale }
import ./rules/sample
import ./rules/shop { Shop }
import ./rules/yard { Yard }

// This area outlasts a crash, which could otherwise put a sold leftover back on the rack.
live store = storage.slot("shop", sample.shop(), area: :unsent, on.outside_change: @history.clear())

// Undo covers only the order at the counter, so it can never put a sold leftover back. It's cleared
// by `switch_order`, and by any change from another tab, which it would otherwise overwrite.
var history = undo.History<Order>.new(max_steps: 200)

var today = day_of(Clock.now())

// An expiry is only saved along with the next change. A page that saved as it opened could
// overwrite what a crash had taken, before that came back.
live shop = @store.value.as_of(@today)

// Midnight is on a whole minute in every zone. One long sleep would miss a computer's own sleep.
task watch_the_date {
  run while not @store.value.reserved.is_empty()

  loop {
    now = Clock.now()
    @today = day_of(now)
    await sleep(1m - Duration.from_ms(now.ms().floor_mod(60_000)))
  }
}

// Every change starts from the shop as it is at this moment, however late the task above is.
fn change_shop<R: Owned, E>(make_change: pure fn(edit Shop) -> R fails E) -> R {
  day = day_of(Clock.now())
  @today = day
  @store.change(shop => {
    shop.expire(day)
    make_change(edit shop)
  })
}

pub data NotSaved {}

// A reload would undo a sale or a promise that wasn't saved, and its wood could go twice. So such a
// change is called off.
fn change_shop_only_if_saved<R: Owned, E>(make_change: pure fn(edit Shop) -> R fails E) -> R {
  (before, outcome) = change_shop(shop => (copy shop, make_change(edit shop)))
  if @store.has_failed {
    @store.change(shop => shop = copy before)
    fail NotSaved {}
  }

  outcome
}

pub live is_unreadable = @store.is_unreadable
pub live yard = @shop.yard
pub live order = @shop.order
pub live held = @shop.held
pub live sales = @shop.sales
pub live reserved = @shop.reserved
pub live expired = @shop.expired

// Plans and offers are made from this.
pub live free_yard = known_free_part(@yard, @reserved) else panic("it's never none")

// Through an optional, the prover sees that `plan` and `estimate` read the same free yard.
fn known_free_part(yard: Yard, reserved: [Reservation]) -> Yard? { free_part(yard, reserved) }

live requests = @order.requests(@free_yard)
live plan = plan_for(@requests, @free_yard)
pub live estimate = Estimate(@order, @plan, @free_yard, @reserved)

pub fn change_order_with_undo(make_change: pure fn(edit Order)) {
  before = change_shop(shop => {
    before = copy shop.order
    make_change(edit shop.order)
    before
  })

  if before != @order { @history.record(before) }
}

// For an early save of half an entry, which Undo mustn't stop at.
pub fn change_order_without_undo<R: Owned>(make_change: pure fn(edit Order) -> R) -> R {
  change_shop(shop => make_change(edit shop.order))
}

pub live can_undo = @history.can_undo()
pub live can_redo = @history.can_redo()

pub fn step_back() {
  var version = copy @order
  if @history.undo(edit version) { restore(version) }
}

pub fn step_forward() {
  var version = copy @order
  if @history.redo(edit version) { restore(version) }
}

fn restore(version: Order) {
  change_shop(shop => if shop.order.number == version.number { shop.order = copy version })
}

pub fn change_yard(make_change: pure fn(edit Yard)) {
  change_shop(shop => shop.change_yard(make_change))
}

pub fn correct_leftover(tag: Int, length: Length) {
  change_shop(shop => shop.correct_leftover(tag, length))
}

pub fn discard(number: Int) { change_shop(shop => shop.discard(number)) }

// The order at the counter stays, and so does its Undo.
pub fn sell_reserved(seen: Reservation) -> Sale {
  now = Clock.now()
  change_shop_only_if_saved(shop => shop.sell_reserved(seen, now))
}

// Runs a step that puts another order at the counter, which starts with nothing to undo. If the
// step is refused, the order stays and keeps its Undo.
fn switch_order<R: Owned, E>(step: fn() -> R fails E) -> R {
  outcome = step()
  @history.clear()
  outcome
}

pub fn start_order() { switch_order(() => change_shop(shop => shop.start_order())) }

pub fn resume(number: Int) { switch_order(() => change_shop(shop => shop.resume(number))) }

// The order may no longer work out as it was `seen`, as when another tab has sold a leftover.
pub fn sell(seen: Estimate) -> Sale {
  now = Clock.now()
  switch_order(() => change_shop_only_if_saved(shop => shop.sell(seen, now)))
}

pub fn reserve(seen: Estimate) -> Reservation {
  now = Clock.now()
  day = day_of(now)
  switch_order(() => change_shop_only_if_saved(shop => shop.reserve(seen, now, day)))
}

pub fn reopen(seen: Reservation) {
  switch_order(() => change_shop_only_if_saved(shop => shop.reopen(seen)))
}

// A browser that doesn't know its time zone goes by UTC.
fn day_of(now: Moment) -> Date { locale.local_date(now) else time.date(now) }
