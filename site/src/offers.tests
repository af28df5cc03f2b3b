import test_tabs { BrowserTab, css, open_tab, wait }
import ./helpers {
  add_row, approve, enter, open_empty, readings, reopen, reserve, resume_held, subtotal, total,
}

with test_tabs

// Two 4 ft pieces miss fitting on one 8 ft board by the trims and the cuts.
fn open_shelves() -> BrowserTab {
  tab = open_empty()
  add_row(tab, "A", "2", "oak", "4 ft")
  wait(1s)
  tab
}

test "an offer changes nothing until the customer approves it" {
  tab = open_shelves()
  expect tab.texts(css(".offer h3")) == ["Save a whole board: $58.00 less"]
  expect tab.texts(css(".offer p")) == ["Take 7/16 in off A, and cut each to 3 ft 11 9/16 in."]
  tab.click("Shorten A")
  expect tab.is_visible("Cut row A to 3 ft 11 9/16 in?")
  expect tab.is_visible(
    "That’s 2 pieces of 1x10 Oak, 7/16 in shorter than the 4 ft that the customer asked for."
  )
  tab.click("Cancel")
  expect readings(tab) == ["4 ft 48 in"] and total(tab) == "Total $125.48"

  approve(tab, "A")
  wait(1s)
  expect readings(tab) == ["3 ft 11 9/16 in 47 9/16 in 7/16 in off, approved. Restore"]
  expect tab.value("Length A") == "4 ft" and total(tab) == "Total $63.28"
  expect tab.count(css(".offer")) == 0
}

test "an approval can be taken back" {
  tab = open_shelves()
  approve(tab, "A")
  tab.click("Restore A")
  expect readings(tab) == ["4 ft 48 in"] and total(tab) == "Total $125.48"
}

test "an approval for two oak shelves doesn't cover more pieces, or another type" {
  tab = open_shelves()
  approve(tab, "A")
  (cell, text) = each(("Quantity A", "7"), ("Board A", "cedar"))
  enter(tab, cell, text)
  expect readings(tab) == ["4 ft 48 in"]
}

test "an offer that's turned down stays away until the length changes" {
  tab = open_shelves()
  tab.click("Keep A as it is")
  wait(1s)
  expect tab.count(css(".offer")) == 0
  enter(tab, "Length A", "47 3/4")
  wait(1s)
  expect tab.texts(css(".offer p b")) == ["3/16 in"]
}

test "a yes doesn't apply to a length that another tab has changed meanwhile" {
  tab = open_shelves()
  tab.click("Shorten A")
  enter(open_tab("/"), "Length A", "5 ft")
  tab.click("Customer approves")
  expect readings(tab) == ["5 ft 60 in"] and tab.has_text(css(".toast"), "nothing was shortened")
}

test "a yes doesn't apply to the same row in another customer's order" {
  tab = open_shelves()
  tab.click("Shorten A")
  other = open_tab("/")
  other.click("New order")
  add_row(other, "A", "2", "oak", "4 ft")
  tab.click("Customer approves")
  expect readings(tab) == ["4 ft 48 in"] and tab.has_text(css(".toast"), "nothing was shortened")
}

test "a yes doesn't apply once another tab has lowered the yard's limit" {
  tab = open_shelves()
  tab.click("Shorten A")
  other = open_tab("/")
  other.click("Settings")
  enter(other, "Most to shorten by", "3/8")
  tab.click("Customer approves")
  expect readings(tab) == ["4 ft 48 in"] and tab.has_text(css(".toast"), "nothing was shortened")
}

test "a row that's just over a stock length is offered that board whole" {
  tab = open_empty()
  add_row(tab, "A", "2", "cedar", "96 1/2")
  wait(1s)
  expect tab.texts(css(".offer h3")) == ["Use cheaper boards: $22.00 less"]
  expect subtotal(tab) == "$84.00"
  approve(tab, "A")
  expect subtotal(tab) == "$62.00" and tab.count(css(".toast")) == 0
}

test "a job's best plan is in the quote, and only the offer that it needs is shown" {
  tab = open_empty()
  add_row(tab, "A", "6", "2x6", "87")
  add_row(tab, "B", "14", "2x6", "38 1/2")
  add_row(tab, "C", "7", "2x6", "18")
  wait(1s)
  expect subtotal(tab) == "$113.80" and total(tab) == "Total $122.05"
  expect tab.texts(css(".offer h3")) == ["Save 3 whole boards: $2.15 less"]
  expect tab.texts(css(".offer p")) == ["Take 1/2 in off B, and cut each to 3 ft 2 in."]
  approve(tab, "B")
  expect subtotal(tab) == "$111.65"
}

test "the first visit has an offer to try" {
  tab = open_tab("/")
  wait(1s)
  expect tab.texts(css(".offer h3")).first() == "Save a whole board: $58.00 less"
}

test "an offer says whether it saves boards, or only uses cheaper ones" {
  tab = open_empty()
  add_row(tab, "A", "2", "treated", "4 ft")
  add_row(tab, "B", "6", "oak", "4 ft")
  wait(1s)
  expect tab.texts(css(".offer h3"))
    == ["Save 3 whole boards: $174.00 less", "Use cheaper boards: $3.75 less"]
}

test "just the three best offers show, and the next comes up when one is turned down" {
  tab = open_empty()
  add_row(tab, "A", "2", "1x10 Oak", "4 ft")
  add_row(tab, "B", "2", "4x4 Cedar", "96 1/2")
  add_row(tab, "C", "2", "2x4 Treated", "4 ft")
  add_row(tab, "D", "1", "2x4 Fir", "58 1/2")
  wait(1s)
  expect total(tab) == "Total $233.27"
  expect tab.texts(css(".offer h3")) == [
    "Save a whole board: $58.00 less",
    "Use cheaper boards: $22.00 less",
    "Use cheaper boards: $3.75 less",
  ]

  tab.click("Keep A as it is")
  wait(1s)
  expect tab.texts(css(".offer h3")) == [
    "Use cheaper boards: $22.00 less",
    "Use cheaper boards: $3.75 less",
    "Save a whole board: $3.31 less",
  ]
  expect tab.is_visible("Could save $22.00") and total(tab) == "Total $233.27"
}

test "an offer can't be taken while it's being worked out again" {
  tab = open_shelves()
  enter(tab, "Quantity A", "4")
  expect tab.is_disabled("Shorten A")
  wait(1s)
  expect tab.is_enabled("Shorten A")
}

fn shows_an_offer(tab: BrowserTab) -> Bool { tab.count(css(".offer, .to-offers")) > 0 }

test "the empty order that follows one with an offer never shows it" {
  tab = open_shelves()
  expect tab.is_visible("Could save $58.00")
  steps: List<Text> = each(["Send to saw", "Send it"], ["Reserve", "Reserve it"], ["New order"])
  always(
    () => not (tab.has_text(css(".sheet h2"), "Order 1002") and shows_an_offer(tab)),
    () => {
      for step in steps { tab.click(step) }
      wait(1s)
    },
  )
  expect tab.has_text(css(".sheet h2"), "Order 1002")
}

test "however an order comes to the counter, it has no offer until its own are ready" {
  set_time_limit(3m)

  // With 2, the two orders have the very same rows.
  (quantity, saving) = each(("6", "$174.00"), ("2", "$58.00"))
  way = each("resumed", "reopened", "resumed in another tab", "resumed, left and resumed")
  tab = open_shelves()
  tab.click("New order")
  add_row(tab, "A", quantity, "oak", "4 ft")
  wait(1s)
  if way == "reopened" {
    reserve(tab)
    tab.click("Close")
  }

  resume_held(tab, 1001)
  if way != "resumed, left and resumed" {
    wait(1s)
    expect tab.is_visible("Could save $58.00")
  }

  match way {
    "reopened" => reopen(tab, 1002)
    "resumed in another tab" => resume_held(open_tab("/"), 1002)
    else => resume_held(tab, 1002)
  }

  expect tab.is_visible("Order 1002") and not shows_an_offer(tab)
  wait(1s)
  expect tab.is_visible("Could save {saving}") and tab.is_enabled("Shorten A")
}

test "an offer goes at once with its row, and isn't shown for the row that takes its letter" {
  tab = open_shelves()
  if each(true, false) { add_row(tab, "B", "1", "pine", "10") }
  wait(1s)
  expect shows_an_offer(tab)
  tab.click("Remove row A")
  expect not shows_an_offer(tab)
}
