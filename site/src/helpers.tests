import json
import test_tabs { BrowserTab, css, open_tab }
import ./rules/order { Order }
import ./rules/sample
import ./rules/shop { Shop }

// Opens the page on the sample yard, with nothing ordered.
pub fn open_empty() -> BrowserTab {
  tab = open_tab("/")
  tab.store(:unsent, "shop", json.encode(Shop(sample.yard(), Order(1001))))
  tab.reload()
  tab
}

pub fn enter(tab: BrowserTab, target: Str, text: Str) {
  tab.type(target, text)
  tab.press("enter")
}

pub fn add_row(tab: BrowserTab, mark: Str, quantity: Str, lumber: Str, length: Str) {
  enter(tab, "Quantity {mark}", quantity)
  enter(tab, "Board {mark}", lumber)
  enter(tab, "Length {mark}", length)
}

pub fn readings(tab: BrowserTab) -> List<Text> {
  tab.texts(css(".reading")).filter(text => not text.is_empty())
}

pub fn total(tab: BrowserTab) -> Text { tab.texts(css(".grand-total")).join("") }

pub fn approve(tab: BrowserTab, mark: Str) {
  tab.click("Shorten {mark}")
  tab.click("Customer approves")
}

pub fn send_to_saw(tab: BrowserTab) {
  tab.click("Send to saw")
  tab.click("Send it")
}

pub fn reserve(tab: BrowserTab) {
  tab.click("Reserve")
  tab.click("Reserve it")
}

// Order 1001 has two of the nine oak boards and leftover #5, for $137.69, through Mar 8.
pub fn open_with_1001_reserved() -> BrowserTab {
  tab = open_empty()
  add_row(tab, "A", "2", "oak", "70")
  add_row(tab, "B", "1", "oak", "28")
  reserve(tab)
  tab.click("Close")
  tab
}

// One type's leftovers as Stock lists them. A length is in a field, so it isn't in the row's text.
pub fn rack_of(tab: BrowserTab, lumber: Str) -> List<Text> {
  tab.texts(css("[aria-label='{lumber}'] .rack li")).map(row => {
    (tag, rest) = row.cut(' ')
    length = tab.value("Length of leftover {tag}")
    "{tag} {length}, {rest else panic("a leftover has no price")}"
  })
}

pub fn subtotal(tab: BrowserTab) -> Text { tab.texts(css(".sheet .totals dd"))[0] }

// Changes fields on one screen, and stays there.
pub fn set_fields(tab: BrowserTab, screen: Str, entries: [(Str, Str)]) {
  tab.click(screen)
  for (label, text) in entries { enter(tab, label, text) }
}

// Fills in a type's form for a new stack, in Stock, and presses Enter.
pub fn add_stack(tab: BrowserTab, lumber: Str, length: Str, price: Str, count: Str) {
  tab.type("New length of {lumber}", length)
  tab.type("New price of {lumber}", price)
  enter(tab, "New count of {lumber}", count)
}

pub fn send_reserved(tab: BrowserTab, number: Int) {
  tab.click("Orders")
  tab.click("Send to saw {number}")
  tab.click("Send it")
}

pub fn reserved_orders(tab: BrowserTab) -> List<Text> {
  tab.click("Orders")
  tab.texts(css(".reserved tbody tr", showing: "Reopen"))
    .map(it => it.replace(" Quote Reopen Send to saw", ""))
}

pub fn reopen(tab: BrowserTab, number: Int) {
  tab.click("Orders")
  tab.click("Reopen {number}")
  tab.click("Reopen it")
}

pub fn held_orders(tab: BrowserTab) -> List<Text> {
  tab.click("Orders")
  tab.texts(css(".held tbody tr"))
}

pub fn resume_held(tab: BrowserTab, number: Int) {
  tab.click("Orders")
  tab.click("Resume {number}")
}
