import test_tabs { css, open_tab, wait }
import ./helpers {
  add_row, approve, enter, held_orders, open_empty, readings, resume_held, send_to_saw, total,
}

with test_tabs

test "the quote has each piece as it will be cut, what's missing, and the charges" {
  tab = open_empty()
  expect tab.is_disabled("Print quote") and tab.is_disabled("Send to saw")
  enter(tab, "Customer", "Ada Obi")
  add_row(tab, "A", "2", "oak", "4 ft")
  add_row(tab, "B", "1", "pine", "9 ft")
  wait(1s)
  approve(tab, "A")
  tab.type("Note A", "Shelves")
  tab.click("Print quote")
  expect tab.texts(css(".paper header div"))[0] == "Quote 1001 Ada Obi"
  expect tab.texts(css(".pieces tbody tr")) == [
    "A 2 1x10 Oak 3 ft 11 9/16 in (7/16 in off 4 ft, as approved) Shelves",
    "B 0 of 1 1x4 Pine 9 ft",
  ]
  expect tab.count(css(".paper .omissions li")) == 1
  expect tab.texts(css(".paper .totals dd")) == ["$59.00", "$4.28", "$63.28"]
}

test "the saw ticket has every cut, and the tags for the offcuts" {
  tab = open_empty()
  add_row(tab, "A", "4", "oak", "35")
  add_row(tab, "B", "1", "cedar", "37")
  add_row(tab, "C", "1", "pine", "6 ft")
  enter(tab, "Note B", "Post")
  send_to_saw(tab)
  expect tab.texts(css(".job h3")) == [
    "1x10 Oak: 2 boards of 8 ft",
    "4x4 Cedar: Leftover #4 3 ft 2 in",
    "1x4 Pine: 1 board of 6 ft",
  ]
  expect tab.texts(css(".steps li")) == [
    "Trim 1/4 in off the end",
    "A 2 × 35 in (2 ft 11 in) from each board",
    "2 ft 1 3/8 in for the rack, tags #6 to #7",
    "Trim 1/4 in off the end",
    "B 1 × 37 in (3 ft 1 in) Post",
    "1/2 in scrap",
    "C 1 × 72 in (6 ft)",
    "Whole, with no cuts",
  ]
  tab.click("Quote")
  expect tab.texts(css(".paper .totals dd")) == ["$131.20", "$9.51", "$140.71"]
  tab.click("Close")
  expect tab.is_visible("Order 1002") and total(tab) == "Total $0.00"
}

test "only the paper is printed" {
  tab = open_tab("/")
  send_to_saw(tab)
  expect tab.is_visible(css(".paper-tools")) and tab.is_visible(css(".total-bar"))
  tab.set_printing(true)
  expect tab.is_visible("Saw ticket 1001")
  expect not tab.is_visible(css(".paper-tools")) and not tab.is_visible(css(".total-bar"))
}

test "the next order can't have a leftover that was sold, but can have a new offcut" {
  tab = open_empty()
  add_row(tab, "A", "1", "cedar", "37")
  add_row(tab, "B", "1", "oak", "50")
  send_to_saw(tab)
  tab.click("Close")
  add_row(tab, "A", "1", "cedar", "37")
  add_row(tab, "B", "1", "oak", "40")
  expect tab.texts(css(".source")) == ["1 board of 8 ft", "Leftover #6 3 ft 9 1/2 in"]
}

test "an unfinished row holds the order back, and unavailable pieces are pointed out" {
  tab = open_empty()
  add_row(tab, "A", "10", "oak", "8 ft")
  add_row(tab, "B", "1", "oak", "3 7")
  tab.click("Send to saw")
  expect tab.is_visible("Finish or remove row B first.")
  tab.click("Remove row B")
  tab.click("Send to saw")
  expect tab.is_visible(
    "This takes 9 boards out of stock, for $559.85. It can’t be undone. It leaves out 1 unavailable piece."
  )
  tab.click("Cancel")
  expect tab.is_visible("Order 1001")
}

test "a row that could mean several types holds the order back until one is chosen" {
  tab = open_empty()
  tab.paste("Quantity A", "1\toak\t8 ft\n2\t2x4\t70")
  expect readings(tab)[1] == "5 ft 10 in 70 in Choose a board type."
  expect total(tab) == "Total $62.21" and tab.is_visible("1 row to check")
  expect not tab.screen().contains("unavailable")

  tab.click("Print quote")
  expect tab.texts(css(".paper .omissions li"))
    == ["B This row is unfinished, or couldn’t be read."]
  expect tab.texts(css(".pieces tbody tr")) == ["A 1 1x10 Oak 8 ft"]
  expect not tab.screen().contains("unavailable")
  tab.click("Close")

  saved = tab.stored(:unsent, "shop")
  tab.click("Send to saw")
  expect tab.is_visible("Finish or remove row B first.") and not tab.is_visible("Send it")
  expect saved is not none and tab.stored(:unsent, "shop") == saved

  enter(tab, "Board B", "2x4 t")
  expect tab.texts(css(".source")) == ["1 board of 8 ft", "1 board of 12 ft"]
  expect readings(tab)[1] == "5 ft 10 in 70 in" and total(tab) == "Total $74.54"
  send_to_saw(tab)
  expect tab.texts(css(".job h3")) == ["1x10 Oak: 1 board of 8 ft", "2x4 Treated: 1 board of 12 ft"]
}

test "a type that could mean none of the yard's is unavailable, and the rest can be sold" {
  tab = open_empty()
  tab.paste("Quantity A", "1\toak\t8 ft\n2\tteak\t70")
  expect readings(tab)[1] == "5 ft 10 in 70 in 2 unavailable"
  expect tab.screen().contains("unavailable")
  send_to_saw(tab)
  tab.click("Quote")
  expect tab.texts(css(".paper .totals dd")) == ["$58.00", "$4.21", "$62.21"]
}

test "an order on hold asks for a type once the yard has any that its row could mean" {
  tab = open_empty()
  tab.paste("Quantity A", "1\toak\t8 ft\n2\tteak\t70")
  tab.click("New order")
  tab.click("Stock")
  enter(tab, "Name of the new type", "1x6 Teak")
  if each(true, false) { enter(tab, "Name of the new type", "2x4 Teak") }
  expect held_orders(tab) == ["1001 3 Discard Resume"]
  resume_held(tab, 1001)
  expect readings(tab)[1] == "5 ft 10 in 70 in Choose a board type."
  tab.click("Send to saw")
  expect tab.is_visible("Finish or remove row B first.") and not tab.is_visible("Send it")
}

test "an order isn't sent if another tab makes a row unclear while the clerk is asked" {
  first = open_empty()
  first.paste("Quantity A", "1\toak\t8 ft\n2\tteak\t70")
  first.click("Send to saw")
  second = open_tab("/")
  second.click("Stock")
  enter(second, "Name of the new type", "1x6 Teak")
  first.click("Send it")
  expect first.count(css(".job")) == 0 and first.has_text(css(".toast"), "nothing was sent")
}

test "two tabs can't both send the same order" {
  first = open_empty()
  add_row(first, "A", "1", "cedar", "37")
  second = open_tab("/")
  first.click("Send to saw")
  second.click("Send to saw")
  first.click("Send it")
  second.click("Send it")
  expect first.count(css(".job")) == 1 and second.count(css(".job")) == 0
  expect second.has_text(css(".toast"), "nothing was sent")
}

test "there's no saw ticket for a sale that couldn't be saved" {
  tab = open_empty()
  add_row(tab, "A", "1", "cedar", "37")
  tab.set_storage_full(true)
  send_to_saw(tab)
  expect tab.count(css(".job")) == 0 and tab.is_visible("Order 1001")
}
