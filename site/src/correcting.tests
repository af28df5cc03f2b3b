import test_tabs { BrowserTab, css, open_tab }
import ./helpers { add_row, enter, open_empty, rack_of, send_to_saw, subtotal }

with test_tabs

const oak = "1x10 Oak"
const field = "Length of leftover #5"
const as_it_was: List<Text> = ["#5 2 ft 5 in, $10.88"]

fn correct(tab: BrowserTab, tag: Int, typed: Str) {
  tab.click("Stock")
  enter(tab, "Length of leftover #{tag}", typed)
}

// The toasts, without their dismiss buttons.
fn notices(tab: BrowserTab) -> List<Text> {
  tab.texts(css(".toast")).map(it => it.replace(" ×", ""))
}

test "a corrected leftover keeps its tag, in a second tab and after a reload" {
  (tab, second) = (open_empty(), open_tab("/"))
  second.click("Stock")
  correct(tab, 5, "27 1/2")
  corrected: List<Text> = ["#5 2 ft 3 1/2 in, $10.31"]
  expect rack_of(tab, oak) == corrected and rack_of(second, oak) == corrected

  tab.reload()
  tab.click("Stock")
  expect rack_of(tab, oak) == corrected
  expect ["2x4 Fir", "2x6 Fir", "4x4 Cedar"].flat_map(lumber => rack_of(tab, lumber))
    == ["#1 3 ft 5 in, $1.20", "#2 4 ft 10 in, $1.69", "#3 5 ft 3 in, $3.15", "#4 3 ft 2 in, $7.60"]
  enter(tab, "New leftover of 1x10 Oak", "3 ft")
  expect rack_of(tab, oak) == corrected + ["#6 3 ft, $13.50"]
}

test "the counter's plan and quote follow each correction" {
  tab = open_empty()
  add_row(tab, "A", "1", "oak", "28")
  expect tab.texts(css(".source")) == ["Leftover #5 2 ft 5 in"] and subtotal(tab) == "$11.38"
  for (typed, source, amount) in [
    ("28 1/2", "1 board of 8 ft", "$58.50"),
    ("2' 4 3/4\"", "Leftover #5 2 ft 4 3/4 in", "$11.28"),
    ("28", "Leftover #5 2 ft 4 in", "$10.50"),
  ] {
    correct(tab, 5, typed)
    tab.click("Counter")
    expect tab.texts(css(".source")) == [source] and subtotal(tab) == amount
  }
}

test "a leftover that's made longer is priced, pulled and cut at its new length" {
  tab = open_empty()
  correct(tab, 4, "5 ft")
  expect rack_of(tab, "4x4 Cedar") == ["#4 5 ft, $12.00"]
  tab.click("Counter")
  add_row(tab, "A", "1", "cedar", "30")
  expect subtotal(tab) == "$12.50"
  send_to_saw(tab)
  expect tab.texts(css(".pull-list tbody tr")) == ["4x4 Cedar Leftover #4, 5 ft"]
  tab.click("Close")
  tab.click("Stock")
  expect rack_of(tab, "4x4 Cedar") == ["#6 2 ft 5 1/2 in, $5.90"]
}

test "a refused entry says why, and changes nothing" {
  tab = open_empty()
  saved = tab.stored(:unsent, "shop")
  (typed, advice) = each(
    ("5", "Is that 5 ft or 5 in? Add the unit."),
    ("23 63/64", "Is that 23 63/64 ft or 23 63/64 in? Add the unit."),
    ("28.3", "That falls between the marks on a tape."),
    ("0", "The length has to be more than zero."),
    ("101 ft", "That’s over 100 feet."),
    ("-28", "Type a length such as 3 ft 7 5/8, or 43 5/8."),
  )
  correct(tab, 5, typed)
  tab.press("tab")
  expect notices(tab) == ["Leftover #5 wasn’t changed. {advice}"]
  expect rack_of(tab, oak) == as_it_was and tab.stored(:unsent, "shop") == saved
}

test "an empty entry, or Escape, leaves the length as it was" {
  tab = open_empty()
  saved = tab.stored(:unsent, "shop")
  tab.click("Stock")
  (typed, key) = each(("", "enter"), (" ", "tab"), ("27", "escape"))
  tab.type(field, typed)
  tab.press(key)
  expect rack_of(tab, oak) == as_it_was
  tab.click("Counter")
  expect notices(tab) == [] and tab.stored(:unsent, "shop") == saved
}

test "a leftover that's now under the shortest leftover stays on the rack" {
  tab = open_empty()
  correct(tab, 5, "18 in")
  expect rack_of(tab, oak) == ["#5 1 ft 6 in, $6.75"]
}

test "leaving the field takes the length, even for another screen" {
  tab = open_empty()
  tab.click("Stock")
  tab.type(field, "24")
  expect rack_of(tab, oak) == ["#5 24, $10.88"]
  if each(true, false) { tab.press("tab") } else { tab.click("Counter") }
  tab.click("Stock")
  expect rack_of(tab, oak) == ["#5 2 ft, $9.00"]
}

test "a past sale keeps its papers when its offcut is corrected" {
  tab = open_empty()
  add_row(tab, "A", "1", "oak", "70")
  send_to_saw(tab)
  ticket = tab.texts(css(".paper"))
  tab.click("Close")
  correct(tab, 6, "25")
  expect rack_of(tab, oak) == as_it_was + ["#6 2 ft 1 in, $9.38"]
  tab.click("Orders")
  tab.click("Paperwork for 1001")
  expect tab.is_visible("2 ft 1 1/2 in for the rack, tag #6") and tab.texts(css(".paper")) == ticket
}
