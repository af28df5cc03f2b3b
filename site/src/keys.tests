import test_tabs
import ./helpers { add_row, open_empty, readings, total }

with test_tabs

test "Ctrl+Z outside a finished length undoes all of it, and Redo brings it back" {
  tab = open_empty()
  add_row(tab, "A", "4", "oak", "45")
  expect total(tab) == "Total $126.56"
  field = each("Customer", "Quantity B")
  tab.click(field)
  if field == "Quantity B" {
    tab.press("3")
    tab.press("ctrl+z")
    expect tab.value(field) == "" and tab.value("Length A") == "45"
  }

  tab.press("ctrl+z")
  expect tab.value("Length A") == "" and readings(tab) == ["Needs a length."]
  expect tab.is_focused(field)
  tab.press("ctrl+shift+z")
  expect tab.value("Length A") == "45" and total(tab) == "Total $126.56"
}
