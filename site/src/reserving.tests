import test_tabs { css, open_blank_tab, open_tab, wait }
import ./helpers {
  add_row, enter, open_empty, open_with_1001_reserved, reserve, set_fields, subtotal, total,
}

with test_tabs

test "reserving opens the quote with its last day and pull list, and starts a new order" {
  tab = open_empty()
  expect tab.is_disabled("Reserve")
  add_row(tab, "A", "2", "oak", "70")
  add_row(tab, "B", "1", "oak", "28")
  tab.click("Reserve")
  expect tab.is_visible("This sets 3 boards aside for 7 days, at $137.69.")
  tab.click("Cancel")
  expect tab.is_visible("Order 1001")

  reserve(tab)
  expect tab.texts(css(".paper h2")) == ["Quote 1001"] and not tab.is_visible("Saw ticket")
  expect tab.texts(css(".paper .totals dd")) == ["$128.38", "$9.31", "$137.69"]
  expect tab.texts(css(".promise")) == ["Reserved through Mar 8, 2027"]
  expect tab.texts(css(".pull-list tbody tr"))
    == ["1x10 Oak 2 boards of 8 ft", "1x10 Oak Leftover #5, 2 ft 5 in"]
  tab.click("Close")
  expect tab.is_visible("Order 1002") and total(tab) == "Total $0.00" and tab.is_disabled("Undo")
}

test "another order can't have a reserved leftover, after a reload or in another tab" {
  first = open_with_1001_reserved()
  first.reload()
  tab = each(first, open_tab("/"))
  add_row(tab, "A", "1", "oak", "28")
  expect tab.texts(css(".source")) == ["1 board of 8 ft"] and subtotal(tab) == "$58.50"
}

test "no offer counts on reserved wood" {
  is_reserved = each(true, false)
  tab = if is_reserved { open_with_1001_reserved() } else { open_empty() }
  add_row(tab, "A", "1", "oak", "28 1/2")
  wait(1s)
  expect tab.count(css(".offer")) == if is_reserved { 0 } else { 1 }
}

test "the days to reserve for are from 1 to 90, and count from the browser's today" {
  // It's still Feb 28 in Honolulu.
  tab = open_blank_tab()
  tab.set_time_zone("Pacific/Honolulu")
  tab.visit("/")
  tab.click("Settings")
  expect tab.value("Days to reserve for") == "7"
  for days in ["90", "0", "91", "2.5", ""] { enter(tab, "Days to reserve for", days) }
  tab.click("Counter")
  reserve(tab)
  expect tab.texts(css(".promise")) == ["Reserved through May 29, 2027"]
}

test "two tabs can't both have the order that they were asking about" {
  first = open_empty()
  add_row(first, "A", "1", "oak", "28")
  second = open_tab("/")
  (button, yes, outcome) =
    each(("Reserve", "Reserve it", "reserved"), ("Send to saw", "Send it", "sent"))
  second.click(button)
  reserve(first)
  saved = first.stored(:unsent, "shop")
  second.click(yes)
  expect second.has_text(css(".toast"), "nothing was {outcome}")
    and second.count(css(".paper")) == 0
  expect first.count(css(".promise")) == 1 and first.stored(:unsent, "shop") == saved
}

test "nothing is promised if the browser can't save it" {
  tab = open_empty()
  add_row(tab, "A", "1", "oak", "28")
  tab.set_storage_full(true)
  reserve(tab)
  expect tab.is_visible("This browser couldn’t save the reservation, so nothing was reserved.")
  expect tab.count(css(".paper")) == 0
    and tab.is_visible("Order 1001")
    and subtotal(tab) == "$11.38"
}

test "a row that's short of reserved wood says whose it is, and can be reserved as it is" {
  tab = open_with_1001_reserved()
  add_row(tab, "A", "1", "oak", "28")
  add_row(tab, "A", "8", "oak", "8 ft")
  note = "A 1 of 8 unavailable: 1x10 Oak at 8 ft. There aren’t enough boards in stock. Wood that would hold it is reserved for order 1001."
  expect subtotal(tab) == "$406.00" and tab.texts(css(".omissions li")) == [note]

  reserve(tab)
  expect tab.texts(css(".paper .omissions li")) == [note]
  tab.click("Close")
  add_row(tab, "A", "1", "oak", "28")
  expect tab.has_text(css(".omissions li"), "is reserved for orders 1001 and 1002.")
}
