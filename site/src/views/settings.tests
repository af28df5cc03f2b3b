import test_tabs { css, wait }
import ../helpers { add_row, enter, open_empty, set_fields, total }

with test_tabs

test "the blade, the trim and the shortest leftover change the plan" {
  tab = open_empty()
  add_row(tab, "A", "2", "oak", "40")
  tab.click("Settings")
  enter(tab, "Blade width", "3/32")
  enter(tab, "End trim", "1")
  enter(tab, "Shortest leftover", "1 ft")
  tab.click("Counter")
  expect tab.is_visible("Blade 3/32 in, trim 1 in each end")
  expect tab.texts(css(".batch figcaption")) == ["1 board of 8 ft 1 ft 2 23/32 in for the rack"]
}

test "the fee, the tax and the name change the quote" {
  tab = open_empty()
  add_row(tab, "A", "2", "oak", "40")
  tab.click("Settings")
  enter(tab, "Name of the yard", "Oak & Ash")
  enter(tab, "Fee for each piece cut, $", "1")
  enter(tab, "Sales tax, %", "8.875")
  tab.click("Counter")
  expect total(tab) == "Total $65.33" and tab.texts(css("h1")) == ["Oak & Ash"]
}

test "offers can be turned off" {
  tab = open_empty()
  add_row(tab, "A", "2", "oak", "48")
  wait(1s)
  expect tab.count(css(".offer")) == 1
  tab.click("Settings")
  enter(tab, "Most to shorten by", "0")
  tab.click("Counter")
  wait(1s)
  expect tab.count(css(".offer")) == 0
}

test "a setting that can't be used is put back" {
  tab = open_empty()
  tab.click("Settings")
  enter(tab, "Blade width", "2 ft")
  enter(tab, "Shortest leftover", "0")
  enter(tab, "End trim", "some")
  expect tab.is_visible("Blade width wasn’t changed. It has to be from 0 in to 1 ft.")
  expect ["Blade width", "Shortest leftover", "End trim"].map(label => tab.value(label))
    == ["1/8 in", "2 ft", "1/4 in"]
}

test "a yard's name that's just a space is put back" {
  tab = open_empty()
  set_fields(tab, "Settings", [("Name of the yard", " ")])
  expect tab.value("Name of the yard") == "Millbrook Lumber"
  expect tab.texts(css("h1")) == ["Millbrook Lumber"]
}
