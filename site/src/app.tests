import test_tabs { BrowserTab, css, open_tab, role, wait }
import ./helpers { approve, enter, rack_of, send_to_saw, total }

with test_tabs

test "the first visit has a sample order, worked out" {
  tab = open_tab("/")

  // Eight boards and three leftovers are $196.25, 20 pieces are $10.00, and the tax is $14.95.
  expect total(tab) == "Total $221.20"
  expect tab.texts(css(".tally")) == ["20 pieces from 11 boards, 78% used"]
}

// Enters each text with no click between, so the focus has to have come to its field by itself.
fn type_on(tab: BrowserTab, entries: [(Str, Str)]) {
  for (field, text) in entries {
    expect tab.is_focused(field)
    enter(tab, field, text)
  }
}

test "the README's example runs as it's shown" {
  set_time_limit(2m)
  tab = open_tab("/")
  tab.click("New order")
  type_on(tab, [("Customer", "Ada"), ("Quantity A", "2"), ("Board A", "oak"), ("Length A", "4 ft")])
  expect total(tab) == "Total $125.48"
  type_on(tab, [("Quantity B", "1"), ("Board B", "2x4 t"), ("Length B", "3 ft 7 5/8")])
  expect total(tab) == "Total $133.26"

  wait(1s)
  expect tab.texts(css(".offer h3, .offer p b")) == ["Save a whole board: $58.00 less", "7/16 in"]
  approve(tab, "A")
  expect total(tab) == "Total $71.05"

  send_to_saw(tab)
  expect tab.texts(css(".job h3, .steps li")) == [
    "1x10 Oak: 1 board of 8 ft",
    "Trim 1/4 in off the end",
    "A 2 × 47 9/16 in (3 ft 11 9/16 in)",
    "1/4 in scrap",
    "2x4 Treated: 1 board of 8 ft",
    "Trim 1/4 in off the end",
    "B 1 × 43 5/8 in (3 ft 7 5/8 in)",
    "4 ft 3 7/8 in for the rack, tag #6",
  ]
  tab.click("Close")
  tab.click("Stock")
  expect ["1x10 Oak", "2x4 Treated"].map(it => tab.value("On hand of {it} 8 ft")) == ["8", "79"]
  expect rack_of(tab, "2x4 Treated") == ["#6 4 ft 3 7/8 in, $2.16"]
}

test "saved data that can't be read is reported" {
  tab = open_tab("/")
  tab.store(:unsent, "shop", "not json")
  tab.reload()
  expect tab.has_text(role(:alert), "couldn’t be read")
}

test "clicking and typing at random breaks nothing" {
  set_time_limit(3m)
  tab = open_tab("/")
  tab.run_random_steps(150)
  expect tab.count(css("h1")) == 1
}
