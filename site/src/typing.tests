import test_tabs { open_tab, wait }
import ./helpers { add_row, approve, enter, open_empty, readings }

with test_tabs

// test/other_tabs.mjs has what needs a real change of tabs.
test "half an entry that a hidden page saved doesn't outlast Escape or Undo" {
  set_time_limit(3m)
  tab = open_empty()
  add_row(tab, "A", "2", "oak", "4 ft")
  wait(1s)
  approve(tab, "A")
  before = tab.stored(:unsent, "shop")
  field = each("Customer", "Quantity A", "Length A", "Length B")
  tab.type(field, "3")
  for key in ["0", "5"] {
    tab.hide()
    tab.show()
    tab.press(key)
  }

  expect tab.value(field) == "305"
  if field != "Customer" and each(true, false) {
    tab.press("escape")
  } else {
    tab.press("enter")
    tab.click("Undo")
  }

  expect tab.stored(:unsent, "shop") == before
}

test "half an entry doesn't outlast Undo, even if another tab has changed another row" {
  tab = open_empty()
  add_row(tab, "A", "2", "oak", "45")
  tab.type("Length A", "3")
  tab.hide()
  add_row(open_tab("/"), "B", "1", "oak", "10")
  tab.show()
  tab.press("0")
  tab.press("enter")
  expect readings(tab) == ["2 ft 6 in 30 in", "10 in"]
  tab.click("Undo")
  expect readings(tab) == ["3 ft 9 in 45 in", "10 in"]
}

test "half an entry doesn't overwrite what another tab has done to its row" {
  tab = open_empty()
  tab.type("Length A", "3")
  tab.hide()
  other = open_tab("/")
  if each(true, false) { other.click("New order") }
  enter(other, "Length A", "10")
  tab.show()
  tab.click("Note A")
  expect tab.value("Length A") == "10" and other.value("Length A") == "10"
}
