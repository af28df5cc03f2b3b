import test_tabs { css, wait }
import ../helpers { add_row, enter, open_empty, send_to_saw, total }

with test_tabs

test "an order on hold is priced afresh, without a leftover that's been sold since" {
  tab = open_empty()
  enter(tab, "Customer", "Ada")
  expect tab.is_focused("Quantity A")
  add_row(tab, "A", "1", "cedar", "37")
  expect total(tab) == "Total $8.69"
  tab.click("New order")
  expect tab.is_visible("Order 1002") and tab.is_focused("Customer") and tab.value("Customer") == ""

  enter(tab, "Customer", "Bo")
  add_row(tab, "A", "1", "cedar", "36")
  send_to_saw(tab)
  tab.click("Close")
  tab.click("Orders")
  expect tab.texts(css(".held tbody tr")) == ["1001 Ada 1 Discard Resume"]
  tab.click("Resume 1001")
  expect tab.value("Customer") == "Ada" and total(tab) == "Total $33.78"
}

test "a cell that's still being typed in goes on hold with its own order" {
  tab = open_empty()
  tab.type("Length A", "37")
  tab.click("New order")
  expect tab.value("Length A") == ""
  tab.click("Orders")
  tab.click("Resume 1001")
  expect tab.value("Length A") == "37"
}

test "an order on hold is discarded only after a yes" {
  tab = open_empty()
  add_row(tab, "A", "3", "oak", "10")
  tab.click("New order")
  tab.click("Orders")
  tab.click("Discard 1001")
  tab.click("Cancel")
  tab.click("Discard 1001")
  tab.click("Discard")
  expect tab.is_visible("New order puts the one at the counter here.")
}

test "sales are listed from the latest, and their paperwork can be printed again" {
  tab = open_empty()
  for (customer, lumber) in [("Ada", "oak"), ("Bo", "pine")] {
    enter(tab, "Customer", customer)
    add_row(tab, "A", "1", lumber, "8 ft")
    send_to_saw(tab)
    tab.click("Close")
    wait(1m)
  }

  tab.reload()
  tab.click("Orders")
  expect tab.texts(css(".sold tbody tr")) == [
    "1002 Bo Mar 1, 2027, 9:01 AM $7.29 Paperwork",
    "1001 Ada Mar 1, 2027, 9:00 AM $62.21 Paperwork",
  ]
  tab.click("Paperwork for 1001")
  expect tab.texts(css(".job h3")) == ["1x10 Oak: 1 board of 8 ft"]
}
