import test_tabs { BrowserTab, css, open_blank_tab, open_tab, wait }
import ./helpers {
  add_row, add_stack, approve, enter, held_orders, open_empty, open_with_1001_reserved, rack_of,
  readings, reopen, reserve, reserved_orders, resume_held, send_reserved, set_fields, subtotal,
  total,
}

with test_tabs

test "reserving opens the quote with its last day and pull list, and starts a new order" {
  tab = open_empty()
  expect tab.is_disabled("Reserve")
  add_row(tab, "A", "2", "oak", "70")
  add_row(tab, "B", "1", "oak", "28")
  tab.click("Reserve")
  expect tab.is_visible("This sets 3 boards aside for 7 days, at $137.69.")
  tab.click("Cancel")
  expect tab.is_visible("Order 1001")

  reserve(tab)
  expect tab.texts(css(".paper h2")) == ["Quote 1001"] and not tab.is_visible("Saw ticket")
  expect tab.texts(css(".paper .totals dd")) == ["$128.38", "$9.31", "$137.69"]
  expect tab.texts(css(".promise")) == ["Reserved through Mar 8, 2027"]
  expect tab.texts(css(".pull-list tbody tr"))
    == ["1x10 Oak 2 boards of 8 ft", "1x10 Oak Leftover #5, 2 ft 5 in"]
  tab.click("Close")
  expect tab.is_visible("Order 1002") and total(tab) == "Total $0.00" and tab.is_disabled("Undo")
}

test "another order can't have a reserved leftover, after a reload or in another tab" {
  first = open_with_1001_reserved()
  first.reload()
  tab = each(first, open_tab("/"))
  add_row(tab, "A", "1", "oak", "28")
  expect tab.texts(css(".source")) == ["1 board of 8 ft"] and subtotal(tab) == "$58.50"
}

test "no offer counts on reserved wood" {
  is_reserved = each(true, false)
  tab = if is_reserved { open_with_1001_reserved() } else { open_empty() }
  add_row(tab, "A", "1", "oak", "28 1/2")
  wait(1s)
  expect tab.count(css(".offer")) == if is_reserved { 0 } else { 1 }
}

test "the days to reserve for are from 1 to 90, and count from the browser's today" {
  // It's still Feb 28 in Honolulu.
  tab = open_blank_tab()
  tab.set_time_zone("Pacific/Honolulu")
  tab.visit("/")
  tab.click("Settings")
  expect tab.value("Days to reserve for") == "7"
  for days in ["90", "0", "91", "2.5", ""] { enter(tab, "Days to reserve for", days) }
  tab.click("Counter")
  reserve(tab)
  expect tab.texts(css(".promise")) == ["Reserved through May 29, 2027"]
}

test "two tabs can't both have the order that they were asking about" {
  first = open_empty()
  add_row(first, "A", "1", "oak", "28")
  second = open_tab("/")
  (button, yes, outcome) =
    each(("Reserve", "Reserve it", "reserved"), ("Send to saw", "Send it", "sent"))
  second.click(button)
  reserve(first)
  saved = first.stored(:unsent, "shop")
  second.click(yes)
  expect second.has_text(css(".toast"), "nothing was {outcome}")
    and second.count(css(".paper")) == 0
  expect first.count(css(".promise")) == 1 and first.stored(:unsent, "shop") == saved
}

test "nothing is promised if the browser can't save it" {
  tab = open_empty()
  add_row(tab, "A", "1", "oak", "28")
  tab.set_storage_full(true)
  reserve(tab)
  expect tab.is_visible("This browser couldn’t save the reservation, so nothing was reserved.")
  expect tab.count(css(".paper")) == 0
    and tab.is_visible("Order 1001")
    and subtotal(tab) == "$11.38"
}

test "a row that's short of reserved wood says whose it is, and can be reserved as it is" {
  tab = open_with_1001_reserved()
  add_row(tab, "A", "1", "oak", "28")
  add_row(tab, "A", "8", "oak", "8 ft")
  note = "A 1 of 8 unavailable: 1x10 Oak at 8 ft. There aren’t enough boards in stock. Wood that would hold it is reserved for order 1001."
  expect subtotal(tab) == "$406.00" and tab.texts(css(".omissions li")) == [note]

  reserve(tab)
  expect tab.texts(css(".paper .omissions li")) == [note]
  tab.click("Close")
  add_row(tab, "A", "1", "oak", "28")
  expect tab.has_text(css(".omissions li"), "is reserved for orders 1001 and 1002.")
}

const oak_price = "Price of 1x10 Oak 8 ft"

fn oak_in_stock(tab: BrowserTab) -> (Text, List<Text>) {
  tab.click("Stock")
  (tab.value("On hand of 1x10 Oak 8 ft"), rack_of(tab, "1x10 Oak"))
}

fn total_on_papers(tab: BrowserTab) -> Text {
  tab.click("Quote")
  tab.texts(css(".paper .totals dd"))[2]
}

test "reserved orders are listed soonest first, and a quote is reprinted as it was" {
  tab = open_empty()
  enter(tab, "Customer", "Ada")
  add_row(tab, "A", "1", "oak", "28")
  reserve(tab)
  printed = tab.texts(css(".paper"))
  tab.click("Close")
  set_fields(tab, "Settings", [
    ("Days to reserve for", "1"),
    ("Name of the yard", "Oak & Ash"),
    ("Sales tax, %", "0"),
  ])
  tab.click("Counter")
  add_row(tab, "A", "1", "oak", "8 ft")
  reserve(tab)
  wait(1h)
  tab.reload()
  expect reserved_orders(tab) == ["1002 $58.00 Mar 2, 2027", "1001 Ada $12.21 Mar 8, 2027"]
  tab.click("Quote for 1001")
  expect printed.size == 1 and tab.texts(css(".paper")) == printed
}

test "a reserved order is sold at its own price, and the order at the counter stays there" {
  tab = open_with_1001_reserved()
  set_fields(tab, "Stock", [(oak_price, "70")])
  set_fields(tab, "Settings", [("Fee for each piece cut, $", "1"), ("Sales tax, %", "8")])
  tab.click("Counter")
  add_row(tab, "A", "1", "oak", "30")
  send_reserved(tab, 1001)
  expect tab.texts(css(".job h3"))
    == ["1x10 Oak: 2 boards of 8 ft", "1x10 Oak: Leftover #5 2 ft 5 in"]
  expect total_on_papers(tab) == "$137.69"
  tab.click("Close")
  expect reserved_orders(tab) == [] and tab.is_visible("Paperwork for 1001")
  expect oak_in_stock(tab) == ("7", ["#6 2 ft 1 1/2 in, $9.56", "#7 2 ft 1 1/2 in, $9.56"])
  expect tab.count(css(".promised")) == 0
  tab.click("Counter")
  expect tab.is_visible("Order 1002") and readings(tab) == ["2 ft 6 in 30 in"]
  expect not tab.is_disabled("Undo")
}

test "a reserved order's offcuts go to the customer who asked for them" {
  tab = open_empty()
  add_row(tab, "A", "1", "oak", "60")
  tab.click("Customer takes the offcuts")
  reserve(tab)
  expect tab.texts(css(".paper .totals dd"))[2] == "$62.74"
  tab.click("Close")
  expect not tab.is_checked("Customer takes the offcuts")

  send_reserved(tab, 1001)
  expect tab.texts(css(".steps li"))
    == ["Trim 1/4 in off the end", "A 1 × 60 in (5 ft)", "2 ft 11 1/2 in for the customer"]
  tab.click("Close")
  expect oak_in_stock(tab) == ("8", ["#5 2 ft 5 in, $10.88"])
}

const answers: List<(Text, Text)> = [("Send to saw 1001", "Send it"), ("Reopen 1001", "Reopen it")]

test "a yes is refused once another tab has sold or reopened the order" {
  set_time_limit(2m)
  tabs = [open_with_1001_reserved(), open_tab("/")]
  (early, late) = (answers[each(0, 1)], answers[each(0, 1)])
  for tab in tabs { tab.click("Orders") }
  tabs[0].click(early.0)
  tabs[1].click(late.0)
  tabs[0].click(early.1)
  saved = tabs[0].stored(:unsent, "shop")
  tabs[1].click(late.1)
  expect tabs[1].has_text(css(".toast"), "Order 1001 has just been sold or reopened")
  expect tabs[1].count(css(".paper")) == 0 and tabs[1].stored(:unsent, "shop") == saved
}

test "a yes still counts after another tab has changed something else" {
  first = open_with_1001_reserved()
  first.click("Orders")
  first.click("Send to saw 1001")
  set_fields(open_tab("/"), "Settings", [("End trim", "3/8"), ("Sales tax, %", "8")])
  first.click("Send it")
  expect first.texts(css(".steps li"))[0] == "Trim 3/8 in off the end"
  expect total_on_papers(first) == "$137.69"
}

test "a yes that the browser can't save leaves the order reserved" {
  tab = open_with_1001_reserved()
  (button, yes) = answers[each(0, 1)]
  tab.click("Orders")
  tab.click(button)
  tab.set_storage_full(true)
  tab.click(yes)
  expect tab.has_text(css(".toast"), "This browser couldn’t save") and tab.count(css(".paper")) == 0
  expect reserved_orders(tab) == ["1001 $137.69 Mar 8, 2027"] and oak_in_stock(tab).0 == "9"
}

test "the ticket follows today's trim, and the sale is refused if a board no longer holds its pieces" {
  tab = open_with_1001_reserved()
  set_fields(tab, "Settings", [("End trim", "1/2")])
  send_reserved(tab, 1001)
  expect tab.is_visible(
    "Order 1001 wasn’t sent, and stays reserved. With today’s blade and trim, leftover #5 no longer holds B."
  )
  expect reserved_orders(tab) == ["1001 $137.69 Mar 8, 2027"]

  set_fields(tab, "Settings", [("End trim", "3/8")])
  send_reserved(tab, 1001)
  expect tab.texts(css(".steps li"))[0] == "Trim 3/8 in off the end"
  expect total_on_papers(tab) == "$137.69"
  tab.click("Close")
  expect oak_in_stock(tab) == ("7", ["#6 2 ft 1 3/8 in, $9.52", "#7 2 ft 1 3/8 in, $9.52"])
}

test "a refusal names a few of the boards that are too tight, and counts the rest" {
  tab = open_empty()
  var rows = ""
  for _ in 0..8 { rows += "1\toak\t95\n" }
  tab.paste("Quantity A", rows)
  reserve(tab)
  tab.click("Close")
  set_fields(tab, "Settings", [("End trim", "1/2")])
  send_reserved(tab, 1001)
  expect tab.screen().contains("the 8 ft 1x10 Oak no longer holds F; and 2 more layouts don’t fit.")
}

test "a reopened order keeps its approval and is priced afresh, and the other goes on hold" {
  tab = open_empty()
  add_row(tab, "A", "2", "oak", "4 ft")
  wait(1s)
  approve(tab, "A")
  reserve(tab)
  expect tab.texts(css(".paper .totals dd"))[0] == "$59.00"
  tab.click("Close")
  set_fields(tab, "Stock", [(oak_price, "70")])
  tab.click("Counter")
  add_row(tab, "A", "1", "pine", "30")
  reopen(tab, 1001)
  expect tab.is_visible("Order 1001") and subtotal(tab) == "$71.00" and tab.is_disabled("Undo")
  expect readings(tab) == ["3 ft 11 9/16 in 47 9/16 in 7/16 in off, approved. Restore"]
  expect reserved_orders(tab) == [] and held_orders(tab) == ["1002 1 Discard Resume"]
  expect oak_in_stock(tab).0 == "9" and tab.count(css(".promised")) == 0
}

test "an unfinished row holds a reservation back, and an unavailable piece stays left out" {
  tab = open_empty()
  tab.paste("Quantity A", "2\toak\t70\n1\toak\t90\n1\toak\t10 ft\n1\toak")
  tab.click("Reserve")
  expect tab.is_visible("Finish or remove row D first.") and not tab.is_visible("Reserve it")
  tab.click("Remove row D")
  reserve(tab)
  left_out = tab.texts(css(".paper .omissions li"))
  expect left_out.size == 1 and left_out[0].starts_with("C 1 of 1 unavailable")
  expect tab.texts(css(".paper .totals dd"))[2] == "$188.22"
  tab.click("Close")

  tab.click("Stock")
  add_stack(tab, "1x10 Oak", "12 ft", "90", "5")
  expect tab.value("On hand of 1x10 Oak 12 ft") == "5"
  send_reserved(tab, 1001)
  expect tab.texts(css(".pull-list tbody tr")) == ["1x10 Oak 3 boards of 8 ft"]
  expect tab.texts(css(".paper .omissions li")) == left_out and total_on_papers(tab) == "$188.22"
}

// The tests' clock starts just after 9:00 AM on Mar 1.
const until_the_last_minute = 7 * 24h + 14h + 59m

test "a reservation lasts through its last day, and a yes after midnight is refused" {
  set_time_limit(2m)
  tab = open_with_1001_reserved()
  set_fields(tab, "Settings", [("Days to reserve for", "1")])
  wait(until_the_last_minute)
  expect reserved_orders(tab) == ["1001 $137.69 Mar 8, 2027"]
  (button, yes) = answers[each(0, 1)]
  tab.click(button)
  saved = tab.stored(:unsent, "shop")
  wait(1m)
  tab.click(yes)
  expect tab.screen().contains("or has expired, so nothing was") and tab.count(css(".paper")) == 0
  expect tab.stored(:unsent, "shop") == saved
  expect reserved_orders(tab) == []
    and held_orders(tab) == ["1001 Reservation expired 3 Discard Resume"]
  expect oak_in_stock(tab) == ("9", ["#5 2 ft 5 in, $10.88"]) and tab.count(css(".promised")) == 0
  tab.click("Counter")
  add_row(tab, "A", "1", "oak", "28")
  expect tab.is_visible("Order 1002") and subtotal(tab) == "$11.38"
}

test "an open page frees the wood at its own midnight, with nobody touching it" {
  // It's 6:00 PM on Mar 1 in Tokyo.
  tab = open_blank_tab()
  tab.set_time_zone("Asia/Tokyo")
  tab.visit("/")
  tab.click("New order")
  set_fields(tab, "Settings", [("Days to reserve for", "1")])
  tab.click("Counter")
  add_row(tab, "A", "1", "oak", "28")
  reserve(tab)
  tab.click("Close")
  add_row(tab, "A", "1", "oak", "28")
  wait(29h + 59m)
  expect subtotal(tab) == "$58.50"
  wait(1m)
  expect subtotal(tab) == "$11.38"
}

test "an order that expires with the page closed is marked until it's resumed" {
  open_with_1001_reserved().close()
  wait(until_the_last_minute + 1m)
  tab = open_tab("/")
  enter(tab, "Customer", "Bo")
  tab.reload()
  expect reserved_orders(tab) == []
    and held_orders(tab) == ["1001 Reservation expired 3 Discard Resume"]
  resume_held(tab, 1001)
  expect total(tab) == "Total $137.69"
  tab.click("New order")
  expect held_orders(tab) == ["1001 3 Discard Resume", "1002 Bo 0 Discard Resume"]
}

// This was saved by the page before it had reservations.
const old_shop = `
  {"yard":{"settings":{"name":"Millbrook Lumber","saw":{"blade":8,"trim":16},
    "shortest_leftover":1536,"max_shortening":64,"cutting_fee":0.50,"tax_rate":7.250},
    "lumber":{"1x10 Oak":{"leftover_rate":4.50,"stacks":[[6144,{"price":58.00,"on_hand":8}]]}},
    "rack":{"leftovers":[[5,{"lumber":"1x10 Oak","length":1856}],
      [6,{"lumber":"1x10 Oak","length":1632}]],"next_tag":7}},
  "order":{"number":1003,"customer":"","takes_offcuts":false,"next_id":2,"rows":[
    {"id":1,"quantity":"","lumber":"1x10 Oak","length":"28","note":"","answer":"not_asked"}]},
  "next_number":1004,
  "held":[{"number":1002,"customer":"Ada","takes_offcuts":false,"rows":[],"next_id":1}],
  "sales":[{"estimate":{"number":1,"customer":"",
    "requests":[{"mark":"A","quantity":1,"lumber":"1x10 Oak","length":4480,"asked":4480,"note":""},
      {"mark":"B","quantity":1,"lumber":"1x10 Oak","length":6912,"asked":6912,"note":""}],
    "unfinished":[],
    "batches":[{"board":{
      "supply":{"lumber":"1x10 Oak","length":6144,"price":58.00,"origin":{"stock":9}},
      "pieces":[{"mark":"A","lumber":"1x10 Oak","length":4480}]},"count":1}],
    "shortages":[{"count":1,"reason":{"too_long":6144},
      "request":{"mark":"B","quantity":1,"lumber":"1x10 Oak","length":6912,"asked":6912,"note":""}}],
    "quote":{"lines":[
      {"supply":{"lumber":"1x10 Oak","length":6144,"price":58.00,"origin":{"stock":9}},"count":1}],
      "cut_pieces":1,"cutting_fee":0.50,"tax_rate":7.250},
    "saw":{"blade":8,"trim":16},"shortest_leftover":1536,"takes_offcuts":false},
    "sold_at":"2027-01-15T08:00:00.000Z","first_tag":6,"yard_name":"Millbrook Lumber"}]}
  `

test "what was saved before there were reservations loads, and its order can be reserved" {
  tab = open_tab("/")
  tab.store(:unsent, "shop", old_shop)
  tab.reload()
  reserve(tab)
  tab.click("Close")
  expect reserved_orders(tab) == ["1003 $12.21 Mar 8, 2027"]
  expect held_orders(tab) == ["1002 Ada 0 Discard Resume"]
  tab.click("Paperwork for 1")
  expect tab.texts(css(".pull-list tbody tr")) == ["1x10 Oak 1 board of 8 ft"]
}
