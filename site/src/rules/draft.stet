// An entry that's still being typed. A page that's out of sight may be closed without warning, so
// it saves the entry early, and takes that back out of the order when the entry ends.
import unicode
import ./order { Field, Order, Row }
import ./yard { Yard }

pub type Place = customer | cell(row_id: Int, field: Field)

// `number` is the order's.
pub data Draft { number: Int, place: Place, text: Text, early: EarlySave? = none }

// The order without the entry, and with it.
pub type EarlySave { before: Order, after: Order }
  claim @before.number == @after.number

// The text as it goes into the order.
pub fn Draft.tidied_text(self, yard: Yard) -> Text {
  match @place {
    :customer => unicode.trim(@text)
    :cell(_, field) => field.tidy(@text, yard)
  }
}

// Another tab may have brought another order to the counter, or worked on what was saved early.
pub fn Draft.is_for(self, order: Order) -> Bool {
  claim if result { order.number == @number }

  if order.number != @number { return false }
  saved = @early?.after else return true
  match @place {
    :customer => order.customer == saved.customer
    :cell(id, _) => row_of(order, id) == row_of(saved, id)
  }
}

// Returns the draft that carries on, which replaces any earlier save of its own.
pub fn Draft.save_early(self, edit order: Order, tidied: Str) -> Draft? {
  claim if result is none { identical(order, old order) }
  claim (result is not none) == @is_for(old order)

  // However often it's saved, what's kept to go back to is the order from before the first time.
  claim if result is some(draft) {
    draft.is_for(order) and draft.early is some(save) and save.after == order and match @early {
      none => save.before == old order
      some(earlier) => old order != earlier.after or save.before == earlier.before
    }
  }

  if not @is_for(order) { return none }
  @take_back(edit order)
  before = copy order
  @place.enter(edit order, tidied)
  Draft { ..self, early: EarlySave { before, after: copy order } }
}

pub fn Draft.take_back(self, edit order: Order) {
  // Unless another tab has changed the order, it's just as it was, with any approval.
  claim if @early is some(save) and old order == save.after and @is_for(old order) {
    order == save.before
  }

  claim if @early is none or not @is_for(old order) { identical(order, old order) }

  save = @early else return
  if not @is_for(order) { return }
  if order == save.after {
    order = copy save.before
  } else {
    @place.enter(edit order, @place.text_in(save.before))
  }
}

pub fn Place.enter(self, edit order: Order, text: Str) {
  match self {
    :customer => order.customer = text
    :cell(id, field) => order.enter(id, field, text)
  }
}

fn Place.text_in(self, order: Order) -> Text {
  match self {
    :customer => order.customer
    :cell(id, field) => row_of(order, id)?.text(field) else ""
  }
}

fn row_of(order: Order, id: Int) -> Row? { order.rows.first_where(row => row.id == id) }
