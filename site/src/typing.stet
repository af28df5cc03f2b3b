// The entry that's being typed in the order. Its text is kept in a draft until the clerk moves on,
// so the plan doesn't jump about through "3", "3 f" and "3 ft 7 5/".
//
// A keystroke calls `set`, and its field then shows `text_in`. Enter or leaving the field calls
// `finish`, and Escape calls `cancel`. The other files come in only at the edges:
// - text_fields.stet sees the browser's events first, and holds back any that would split an entry.
// - keys.stet cancels the entry before a Ctrl+Z that's meant for the order.
// - rules/draft.stet has the proved steps of an early save, for when the clerk looks away.
import unicode
import ./rules/draft { Draft, Place }
import ./rules/order { Field, Row }
import ./state
import ./text_fields

var draft: Draft? = none

// Another tab has brought another order, or changed what was saved early. Such a draft isn't shown,
// saved or entered.
live is_overtaken = @draft is some(it) and not it.is_for(state.order)

pub live is_starting_row = not @is_overtaken
  and @draft is some(it)
  and it.place is :cell(id, _)
  and id == state.order.next_id
  and not unicode.trim(it.text).is_empty()

pub live customer = text_at(:customer) else state.order.customer

pub fn text_in(row: Row, field: Field) -> Text? { text_at(:cell(row.id, field)) }

fn text_at(place: Place) -> Text? {
  typed = try @draft
  if typed.place == place and not @is_overtaken { typed.text } else { none }
}

pub fn set_customer(text: Str) { set_at(:customer, text) }

pub fn set(row: Row, field: Field, text: Str) { set_at(:cell(row.id, field), text) }

fn set_at(place: Place, text: Str) {
  if @is_overtaken { @draft = none }
  if @draft is some(it) and it.place != place { finish() }
  @draft = Draft { number: state.order.number, place, text, early: @draft?.early }
}

// Puts the entry in the order. An early save comes out first, so that Undo takes back the whole
// entry as one step.
pub fn finish() {
  was_overtaken = @is_overtaken
  typed = end_draft() else return
  take_back_early_save(typed)
  if was_overtaken { return }
  tidied = typed.tidied_text(state.yard)
  state.change_order_with_undo(order => if order.number == typed.number {
    typed.place.enter(edit order, tidied)
  })
}

// Leaves the order as it was before the entry.
pub fn cancel() {
  if end_draft() is some(typed) { take_back_early_save(typed) }
}

fn end_draft() -> Draft? {
  text_fields.forget_keystrokes()
  replace(edit @draft, none)
}

// The page may be closed while the clerk is elsewhere, or its order be sold from another tab.
task save_before_the_page_goes {
  loop {
    await Window.wait_for(["blur", "visibilitychange", "pagehide"])
    save_early()
  }
}

fn save_early() {
  if @is_overtaken { return }
  typed = copy (@draft else return)
  tidied = typed.tidied_text(state.yard)
  @draft = state.change_order_without_undo(order => typed.save_early(edit order, tidied))
}

fn take_back_early_save(typed: Draft) {
  if typed.early is not none {
    state.change_order_without_undo(order => typed.take_back(edit order))
  }
}
