import json
import test_tabs { BrowserTab, css, open_tab, role, wait }
import ../helpers { add_row, enter, held_orders, open_empty, resume_held, send_to_saw, total }
import ../rules/rack { Rack }
import ../rules/sale { Sale }
import ../rules/sample
import ../rules/saw { Saw }
import ../rules/shop { Shop }
import ../rules/yard { Settings, Yard }

with test_tabs

test "an order on hold is priced afresh, without a leftover that's been sold since" {
  tab = open_empty()
  enter(tab, "Customer", "Ada")
  expect tab.is_focused("Quantity A")
  add_row(tab, "A", "1", "cedar", "37")
  expect total(tab) == "Total $8.69"
  tab.click("New order")
  expect tab.is_visible("Order 1002") and tab.is_focused("Customer") and tab.value("Customer") == ""

  enter(tab, "Customer", "Bo")
  add_row(tab, "A", "1", "cedar", "36")
  send_to_saw(tab)
  tab.click("Close")
  expect held_orders(tab) == ["1001 Ada 1 Discard Resume"]
  resume_held(tab, 1001)
  expect tab.value("Customer") == "Ada" and total(tab) == "Total $33.78"
}

test "a cell that's still being typed in goes on hold with its own order" {
  tab = open_empty()
  tab.type("Length A", "37")
  tab.click("New order")
  expect tab.value("Length A") == ""
  resume_held(tab, 1001)
  expect tab.value("Length A") == "37"
}

test "an order on hold is discarded only after a yes" {
  tab = open_empty()
  add_row(tab, "A", "3", "oak", "10")
  tab.click("New order")
  tab.click("Orders")
  tab.click("Discard 1001")
  tab.click("Cancel")
  tab.click("Discard 1001")
  tab.click("Discard")
  expect tab.is_visible("New order puts the one at the counter here.")
}

test "discarding an order leaves the others on hold" {
  tab = open_empty()
  for (customer, quantity, lumber, length) in [
    ("Ada", "1", "oak", "70"), ("Bo", "2", "pine", "30"), ("Cy", "3", "cedar", "20"),
  ] {
    enter(tab, "Customer", customer)
    add_row(tab, "A", quantity, lumber, length)
    tab.click("New order")
  }

  tab.click("Orders")
  tab.click("Discard 1002")
  tab.click("Discard")
  tab.reload()
  expect held_orders(tab) == ["1003 Cy 3 Discard Resume", "1001 Ada 1 Discard Resume"]
  resume_held(tab, 1001)
  expect tab.value("Customer") == "Ada" and total(tab) == "Total $62.74"
}

// Ada buys at 9:00 AM, and Bo a minute later.
fn open_with_two_sales() -> BrowserTab {
  tab = open_empty()
  for (customer, lumber) in [("Ada", "oak"), ("Bo", "pine")] {
    enter(tab, "Customer", customer)
    add_row(tab, "A", "1", lumber, "8 ft")
    send_to_saw(tab)
    tab.click("Close")
    wait(1m)
  }

  tab
}

test "sales are listed from the latest, and their paperwork can be printed again" {
  tab = open_with_two_sales()
  tab.reload()
  tab.click("Orders")
  expect tab.texts(css(".sold tbody tr")) == [
    "1002 Bo Mar 1, 2027, 9:01 AM $7.29 Paperwork",
    "1001 Ada Mar 1, 2027, 9:00 AM $62.21 Paperwork",
  ]
  tab.click("Paperwork for 1001")
  expect tab.texts(css(".job h3")) == ["1x10 Oak: 1 board of 8 ft"]
}

test "a search of the sales lists just those that match" {
  tab = open_with_two_sales()
  tab.click("Orders")
  tab.type(css(".orders input[type=search]"), "ada")
  wait(1s)
  expect tab.texts(css(".sold tbody tr")) == ["1001 Ada Mar 1, 2027, 9:00 AM $62.21 Paperwork"]
}

test "a sale's papers keep the name that the yard had then" {
  tab = open_tab("/")
  send_to_saw(tab)
  tab.click("Close")
  tab.click("Settings")
  enter(tab, "Name of the yard", "Oak & Ash")
  tab.click("Orders")
  tab.click("Paperwork for 1001")
  expect tab.texts(css(".paper header b")) == ["Millbrook Lumber"]
}

test "nothing on a sale's papers depends on the yard as it is now" {
  tab = open_tab("/")
  send_to_saw(tab)
  sheet = each("Saw ticket", "Quote")
  tab.click(role(:tab, sheet))
  printed = tab.texts(css(".paper"))

  var shop = json.decode<Shop>(tab.stored(:unsent, "shop") else "")
  another = Yard {
    settings: Settings {
      name: "Another yard",
      saw: Saw { blade: 1, trim: 0 },
      shortest_leftover: 1,
      max_shortening: 0,
      cutting_fee: 9.00,
      tax_rate: 1.000,
    },
    lumber: Map(),
    rack: Rack(),
  }

  shop.change_yard(yard => yard = copy another)
  tab.store(:unsent, "shop", json.encode(shop))
  tab.reload()
  tab.click("Orders")
  tab.click("Paperwork for 1001")
  tab.click(role(:tab, sheet))
  expect printed.size == 1 and tab.texts(css(".paper")) == printed
}

// This was saved when an order could still be sold with a row whose type was unclear.
const old_sale = `
  {"estimate":{"number":1000,"customer":"",
  "requests":[{"mark":"A","quantity":1,"lumber":"1x10 Oak","length":6144,"asked":6144,"note":""},
    {"mark":"B","quantity":2,"lumber":"2x4","length":4480,"asked":4480,"note":""}],
  "unfinished":[],
  "batches":[{"board":{
    "supply":{"lumber":"1x10 Oak","length":6144,"price":58.00,"origin":{"stock":9}},
    "pieces":[{"mark":"A","lumber":"1x10 Oak","length":6144}]},"count":1}],
  "shortages":[{"count":2,"reason":"unclear",
    "request":{"mark":"B","quantity":2,"lumber":"2x4","length":4480,"asked":4480,"note":""}}],
  "quote":{"lines":[
    {"supply":{"lumber":"1x10 Oak","length":6144,"price":58.00,"origin":{"stock":9}},"count":1}],
    "cut_pieces":0,"cutting_fee":0.50,"tax_rate":7.250},
  "saw":{"blade":8,"trim":16},"shortest_leftover":1536,"takes_offcuts":false},
  "sold_at":"2027-01-04T09:00:00Z","first_tag":6}
  `

test "an old sale with an unclear row keeps its papers" {
  tab = open_empty()
  var shop = sample.shop()
  shop.sales = [json.decode<Sale>(old_sale)]
  tab.store(:unsent, "shop", json.encode(shop))
  tab.reload()
  tab.click("Orders")
  tab.click("Paperwork for 1000")
  tab.click("Quote")
  expect tab.texts(css(".paper .omissions li"))
    == ["B 2 of 2 unavailable: 2x4 at 5 ft 10 in. Choose which type that means."]
  expect tab.texts(css(".pieces tbody tr")) == ["A 1 1x10 Oak 8 ft", "B 0 of 2 2x4 5 ft 10 in"]
  expect tab.texts(css(".paper .totals dd")) == ["$58.00", "$4.21", "$62.21"]
}
