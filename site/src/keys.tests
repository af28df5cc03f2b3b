import random
import test_tabs { BrowserTab }
import test_tabs
import ./helpers { add_row, open_empty, readings, total }

with test_tabs

test "Ctrl+Z outside a finished length undoes all of it, and Redo brings it back" {
  tab = open_empty()
  add_row(tab, "A", "4", "oak", "45")
  expect total(tab) == "Total $126.56"
  field = each("Customer", "Quantity B")
  tab.click(field)
  if field == "Quantity B" {
    tab.press("3")
    tab.press("ctrl+z")
    expect tab.value(field) == "" and tab.value("Length A") == "45"
  }

  tab.press("ctrl+z")
  expect tab.value("Length A") == "" and readings(tab) == ["Needs a length."]
  expect tab.is_focused(field)
  tab.press("ctrl+shift+z")
  expect tab.value("Length A") == "45" and total(tab) == "Total $126.56"
}

// A field's text, or "" if Undo has taken its row away.
fn text_of(tab: BrowserTab, field: Str) -> Text {
  if tab.is_visible(field) { tab.value(field) } else { "" }
}

const order_fields: List<Text> = ["Customer", "Quantity A", "Length A", "Quantity B", "Length B"]

test "Undo and Redo leave only whole entries, apart from what's being typed" {
  set_time_limit(3m)
  var rng = random.new(each(1..=6))
  tab = open_empty()
  add_row(tab, "A", "12", "oak", "45")
  add_row(tab, "B", "11", "oak", "36")

  // `entered` has each text that a field was left with, and `typed` those since it got the focus.
  var entered = Set.of(order_fields.flat_map(it => [(it, ""), (it, tab.value(it))]))
  var typed = Set<(Text, Text)>()
  for _ in 0..40 {
    field = order_fields.first_where(it => tab.is_visible(it) and tab.is_focused(it))
    step = rng.below(10)
    if step < 3 or field is none {
      if field is some(left) { _ = entered.add((left, tab.value(left))) }
      typed = Set()
      places = order_fields.filter(it => it != field and tab.is_visible(it)) + ["Counter"]
      tab.click(places[rng.below(places.size)])
    } else if step < 6 and field is some(here) {
      tab.press("{1 + rng.below(9)}")
      _ = typed.add((here, tab.value(here)))
      continue
    }

    for _ in 0..rng.below(4) {
      tab.press(["ctrl+z", "ctrl+z", "ctrl+z", "ctrl+shift+z", "ctrl+y"][rng.below(5)])
      shown = order_fields.map(it => (it, text_of(tab, it)))
      expect shown.filter(it => not entered.has(it) and not typed.has(it)) == []
    }
  }
}

test "on any screen, Undo and Redo reach no field but the one that has the focus" {
  set_time_limit(3m)
  tab = open_empty()
  (screen, field, other) = each(
    ("Stock", "Price of 1x10 Oak 8 ft", "On hand of 1x10 Oak 8 ft"),
    ("Stock", "Length of leftover #5", "New leftover of 1x10 Oak"),
    ("Stock", "New count of 1x10 Oak", "Stock"),
    ("Settings", "Name of the yard", "Settings"),
    ("Settings", "Days to reserve for", "Blade width"),
  )
  tab.click(screen)
  tab.type(field, "45")
  tab.click(other)
  entry = tab.value(field)
  for key in ["ctrl+z", "ctrl+z", "ctrl+shift+z"] {
    tab.press(key)
    expect tab.value(field) == entry and tab.is_focused(other)
  }
}

test "Ctrl+Z on another screen doesn't reach the order" {
  set_time_limit(2m)
  tab = open_empty()
  add_row(tab, "A", "4", "oak", "45")
  for screen in ["Orders", "Stock", "Settings"] {
    tab.click(screen)
    tab.press("ctrl+z")
  }

  tab.click("Counter")
  expect tab.value("Length A") == "45" and total(tab) == "Total $126.56"
  tab.click("Undo")
  expect tab.value("Length A") == ""
}

test "Ctrl+Z behind a question changes nothing" {
  tab = open_empty()
  add_row(tab, "A", "4", "oak", "45")
  tab.click("Send to saw")
  tab.press("ctrl+z")
  tab.click("Cancel")
  expect tab.value("Length A") == "45" and total(tab) == "Total $126.56"
}

test "typing can be taken back and put back, on any screen" {
  set_time_limit(3m)
  tab = open_empty()
  add_row(tab, "A", "4", "oak", "45")
  (screen, field) = each(
    ("Counter", "Customer"),
    ("Counter", "Length A"),
    ("Stock", "Length of leftover #5"),
    ("Settings", "End trim"),
  )
  tab.click(screen)
  before = tab.value(field)
  tab.type(field, "3")
  tab.press("ctrl+z")
  expect tab.value(field) == before
  tab.press("ctrl+shift+z")
  expect tab.value(field) == "3"
}
