// The field that's being typed in. Its text joins the order when the clerk moves on, so the plan
// doesn't jump about through "3", "3 f" and "3 ft 7 5/".
import unicode
import ./rules/draft { Draft, Place }
import ./rules/order { Field, Row }
import ./state
import ./text_fields

var last_typed: Draft? = none
live draft = if @last_typed is some(it) and it.is_for(state.order) { it } else { none }

pub live is_starting_row = @draft is some(it)
  and it.place is :cell(id, _)
  and id == state.order.next_id
  and not unicode.trim(it.text).is_empty()

pub live customer = text_at(:customer) else state.order.customer

pub fn set_customer(text: Str) { set_at(:customer, text) }

// The page may be closed while the clerk is elsewhere, or its order be sold from another tab.
task save_before_the_page_goes {
  loop {
    await Window.wait_for(["blur", "visibilitychange", "pagehide"])
    save_early()
  }
}

pub fn text_in(row: Row, field: Field) -> Text? { text_at(:cell(row.id, field)) }

fn text_at(place: Place) -> Text? {
  typed = try @draft
  if typed.place == place { typed.text } else { none }
}

pub fn set(row: Row, field: Field, text: Str) { set_at(:cell(row.id, field), text) }

fn set_at(place: Place, text: Str) {
  if @draft is some(it) and it.place != place { finish() }
  @last_typed = Draft { number: state.order.number, place, text, early: @draft?.early }
}

pub fn cancel() {
  text_fields.forget_keystrokes()
  typed = replace(edit @last_typed, none) else return
  if typed.early is not none {
    state.change_order_unrecorded(order => typed.take_back(edit order))
  }
}

pub fn finish() {
  unfinished = copy @draft
  cancel()
  typed = unfinished else return
  entry = entry_of(typed)
  state.change_order(order => if order.number == typed.number {
    typed.place.enter(edit order, entry)
  })
}

fn save_early() {
  typed = copy (@draft else return)
  entry = entry_of(typed)
  @last_typed = state.change_order_unrecorded(order => typed.save_early(edit order, entry))
}

fn entry_of(typed: Draft) -> Text {
  if typed.place is :cell(_, field) {
    field.tidy(typed.text, state.yard)
  } else {
    unicode.trim(typed.text)
  }
}
