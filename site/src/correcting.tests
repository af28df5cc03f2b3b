import json
import test_tabs { BrowserTab, css, open_blank_tab, open_tab, wait }
import ./helpers {
  add_row, enter, open_empty, open_with_1001_reserved, rack_of, reopen, reserve, send_to_saw,
  subtotal,
}
import ./rules/shop { Shop }

with test_tabs

const oak = "1x10 Oak"
const field = "Length of leftover #5"
const as_it_was: List<Text> = ["#5 2 ft 5 in, $10.88"]

fn correct(tab: BrowserTab, tag: Int, typed: Str) {
  tab.click("Stock")
  enter(tab, "Length of leftover #{tag}", typed)
}

// The toasts, without their dismiss buttons.
fn notices(tab: BrowserTab) -> List<Text> {
  tab.texts(css(".toast")).map(it => it.replace(" ×", ""))
}

test "a corrected leftover keeps its tag, in a second tab and after a reload" {
  (tab, second) = (open_empty(), open_tab("/"))
  second.click("Stock")
  correct(tab, 5, "27 1/2")
  corrected: List<Text> = ["#5 2 ft 3 1/2 in, $10.31"]
  expect rack_of(tab, oak) == corrected and rack_of(second, oak) == corrected

  tab.reload()
  tab.click("Stock")
  expect rack_of(tab, oak) == corrected
  expect ["2x4 Fir", "2x6 Fir", "4x4 Cedar"].flat_map(lumber => rack_of(tab, lumber))
    == ["#1 3 ft 5 in, $1.20", "#2 4 ft 10 in, $1.69", "#3 5 ft 3 in, $3.15", "#4 3 ft 2 in, $7.60"]
  enter(tab, "New leftover of 1x10 Oak", "3 ft")
  expect rack_of(tab, oak) == corrected + ["#6 3 ft, $13.50"]
}

test "the counter's plan and quote follow each correction" {
  tab = open_empty()
  add_row(tab, "A", "1", "oak", "28")
  expect tab.texts(css(".source")) == ["Leftover #5 2 ft 5 in"] and subtotal(tab) == "$11.38"
  for (typed, source, amount) in [
    ("28 1/2", "1 board of 8 ft", "$58.50"),
    ("2' 4 3/4\"", "Leftover #5 2 ft 4 3/4 in", "$11.28"),
    ("28", "Leftover #5 2 ft 4 in", "$10.50"),
  ] {
    correct(tab, 5, typed)
    tab.click("Counter")
    expect tab.texts(css(".source")) == [source] and subtotal(tab) == amount
  }
}

test "a leftover that's made longer is priced, pulled and cut at its new length" {
  tab = open_empty()
  correct(tab, 4, "5 ft")
  expect rack_of(tab, "4x4 Cedar") == ["#4 5 ft, $12.00"]
  tab.click("Counter")
  add_row(tab, "A", "1", "cedar", "30")
  expect subtotal(tab) == "$12.50"
  send_to_saw(tab)
  expect tab.texts(css(".pull-list tbody tr")) == ["4x4 Cedar Leftover #4, 5 ft"]
  tab.click("Close")
  tab.click("Stock")
  expect rack_of(tab, "4x4 Cedar") == ["#6 2 ft 5 1/2 in, $5.90"]
}

test "a refused entry says why, and changes nothing" {
  set_time_limit(2m)
  tab = open_empty()
  saved = tab.stored(:unsent, "shop")
  (typed, advice) = each(
    ("5", "Is that 5 ft or 5 in? Add the unit."),
    ("23 63/64", "Is that 23 63/64 ft or 23 63/64 in? Add the unit."),
    ("28.3", "That falls between the marks on a tape."),
    ("0", "The length has to be more than zero."),
    ("101 ft", "That’s over 100 feet."),
    ("-28", "Type a length such as 3 ft 7 5/8, or 43 5/8."),
  )
  correct(tab, 5, typed)
  tab.press("tab")
  expect notices(tab) == ["Leftover #5 wasn’t changed. {advice}"]
  expect rack_of(tab, oak) == as_it_was and tab.stored(:unsent, "shop") == saved
}

test "an empty entry, or Escape, leaves the length as it was" {
  tab = open_empty()
  saved = tab.stored(:unsent, "shop")
  tab.click("Stock")
  (typed, key) = each(("", "enter"), (" ", "tab"), ("27", "escape"))
  tab.type(field, typed)
  tab.press(key)
  expect rack_of(tab, oak) == as_it_was
  tab.click("Counter")
  expect notices(tab) == [] and tab.stored(:unsent, "shop") == saved
}

test "a leftover that's now under the shortest leftover stays on the rack" {
  tab = open_empty()
  correct(tab, 5, "18 in")
  expect rack_of(tab, oak) == ["#5 1 ft 6 in, $6.75"]
}

test "leaving the field takes the length, even for another screen" {
  tab = open_empty()
  tab.click("Stock")
  tab.type(field, "24")
  expect rack_of(tab, oak) == ["#5 24, $10.88"]
  if each(true, false) { tab.press("tab") } else { tab.click("Counter") }
  tab.click("Stock")
  expect rack_of(tab, oak) == ["#5 2 ft, $9.00"]
}

test "a past sale keeps its papers when its offcut is corrected" {
  tab = open_empty()
  add_row(tab, "A", "1", "oak", "70")
  send_to_saw(tab)
  ticket = tab.texts(css(".paper"))
  tab.click("Close")
  correct(tab, 6, "25")
  expect rack_of(tab, oak) == as_it_was + ["#6 2 ft 1 in, $9.38"]
  tab.click("Orders")
  tab.click("Paperwork for 1001")
  expect tab.is_visible("2 ft 1 1/2 in for the rack, tag #6") and tab.texts(css(".paper")) == ticket
}

test "each 64th that's typed is the one that's saved" {
  set_time_limit(2m)
  tab = open_empty()
  tab.click("Stock")
  for part in 1..64 {
    enter(tab, field, "27 {part}/64")
    shop = json.decode<Shop>(tab.stored(:unsent, "shop") else panic("nothing is saved"))
    expect shop.yard.rack.leftovers[5].length == 27 * 64 + part
  }
}

test "after a refusal, what's typed next replaces the length" {
  tab = open_empty()
  correct(tab, 5, "5")
  for key in ["5", "f", "enter"] { tab.press(key) }
  expect rack_of(tab, oak) == ["#5 5 ft, $22.50"]
}

test "the offers follow a correction in another tab" {
  (counter, stock) = (open_empty(), open_tab("/"))
  add_row(counter, "A", "1", "oak", "28")
  for (typed, offers) in [
    ("28 1/2", ["Take 1/4 in off A, and cut it to 2 ft 3 3/4 in."]),
    ("30", List<Text>()),
  ] {
    correct(stock, 5, typed)
    wait(1s)
    expect counter.texts(css(".offer p")) == offers
  }
}

const reserved_refusal =
  "Leftover #5 wasn’t changed. It’s reserved for order 1001. Reopen that first."

test "a reserved leftover is corrected only once its order has been reopened" {
  set_time_limit(2m)
  tab = open_with_1001_reserved()
  saved = tab.stored(:unsent, "shop")
  (typed, row) = each(("27", "#5 2 ft 3 in, $10.13"), ("5 ft", "#5 5 ft, $22.50"))
  correct(tab, 5, "29")
  expect notices(tab) == []
  correct(tab, 5, typed)
  expect notices(tab) == [reserved_refusal] and tab.stored(:unsent, "shop") == saved
  expect rack_of(tab, oak) == ["#5 2 ft 5 in, $10.88 reserved for order 1001"]

  reopen(tab, 1001)
  correct(tab, 5, typed)
  expect rack_of(tab, oak) == [row]
}

test "a leftover whose reservation has ended can be corrected" {
  open_with_1001_reserved().close()
  wait(8 * 24h)
  tab = open_tab("/")
  correct(tab, 5, "27")
  expect rack_of(tab, oak) == ["#5 2 ft 3 in, $10.13"]
}

test "a leftover that another tab sells or reserves while its length is typed isn't corrected" {
  set_time_limit(2m)
  (counter, stock) = (open_empty(), open_tab("/"))
  add_row(counter, "A", "1", "oak", "28")
  stock.click("Stock")
  stock.type(field, "27")
  is_sold = each(true, false)
  if is_sold { send_to_saw(counter) } else { reserve(counter) }
  saved = counter.stored(:unsent, "shop")
  stock.press("enter")
  expect stock.stored(:unsent, "shop") == saved
  if is_sold {
    expect rack_of(stock, oak) == []
  } else {
    expect notices(stock) == [reserved_refusal]
  }
}

test "a yes is refused if another tab has since corrected the order's leftover" {
  set_time_limit(2m)
  (counter, stock) = (open_empty(), open_tab("/"))
  add_row(counter, "A", "1", "oak", "28")
  (button, yes) = each(("Send to saw", "Send it"), ("Reserve", "Reserve it"))
  counter.click(button)
  correct(stock, 5, "30")
  saved = stock.stored(:unsent, "shop")
  counter.click(yes)
  expect counter.has_text(css(".toast"), "The order or the stock has just changed")
  expect counter.stored(:unsent, "shop") == saved and subtotal(counter) == "$11.75"
}

test "a field that's only passed through doesn't undo another tab's correction" {
  (first, second) = (open_empty(), open_tab("/"))
  first.click("Stock")
  first.focus(field)
  correct(second, 5, "27")
  first.press("tab")
  expect [first, second].all(tab => rack_of(tab, oak) == ["#5 2 ft 3 in, $10.13"])
}

test "on a phone the rack is as compact as its text, and no length is cut off" {
  set_time_limit(2m)
  tab = open_blank_tab()
  tab.add_touch_screen()
  tab.resize(390, 800)
  tab.visit("/")
  tab.click("Stock")
  expect tab.bounding_box("Length of leftover #1").y == tab.bounding_box("Length of leftover #2").y

  // The sample order takes leftover #1.
  correct(tab, 1, "3 ft 11 63/64")
  correct(tab, 5, "99 ft 11 63/64")
  tab.click("Counter")
  reserve(tab)
  tab.click("Close")
  tab.click("Stock")
  expect rack_of(tab, "2x4 Fir")[0] == "#1 3 ft 11 63/64 in, $1.40 reserved for order 1001"
  expect not tab.overflows_horizontally(css("html, [role=tabpanel], .rack, .rack li, .rack input"))
}
