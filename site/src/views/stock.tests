import test_tabs { BrowserTab, css, open_tab, role }
import ../helpers {
  add_row, add_stack, enter, open_empty, open_with_1001_reserved, rack_of, readings, reserve,
  send_to_saw, total,
}

with test_tabs

test "a sale shows in the stacks and on the rack" {
  tab = open_empty()
  add_row(tab, "A", "2", "oak", "70")
  add_row(tab, "B", "1", "oak", "28")
  send_to_saw(tab)
  tab.click("Close")
  tab.click("Stock")
  expect tab.value("On hand of 1x10 Oak 8 ft") == "7"

  // 25 1/2 inches at $4.50 a foot is $9.5625.
  expect rack_of(tab, "1x10 Oak") == ["#6 2 ft 1 1/2 in, $9.56", "#7 2 ft 1 1/2 in, $9.56"]
}

test "a new price, count or rate changes the quote" {
  tab = open_empty()
  add_row(tab, "A", "2", "oak", "8 ft")
  add_row(tab, "B", "1", "oak", "29")
  tab.click("Stock")
  enter(tab, "Price of 1x10 Oak 8 ft", "71")
  enter(tab, "On hand of 1x10 Oak 8 ft", "1")
  enter(tab, "Leftover rate for 1x10 Oak", "12")
  enter(tab, "Price of 1x10 Oak 8 ft", "-5")
  tab.click("Counter")
  expect readings(tab)[0] == "8 ft 96 in 1 unavailable" and total(tab) == "Total $107.25"
}

test "a new type can be stocked and sold" {
  tab = open_empty()
  tab.click("Stock")
  enter(tab, "Name of the new type", " 2x8  Ash ")
  add_stack(tab, "2x8 Ash", "14 ft", "20", "3")
  enter(tab, "New leftover of 2x8 Ash", "3 ft 6")
  tab.click("Counter")
  add_row(tab, "A", "1", "ash", "13 ft")
  add_row(tab, "B", "1", "ash", "40")
  expect tab.texts(css(".source")) == ["1 board of 14 ft", "Leftover #6 3 ft 6 in"]
}

test "a form that's wrong or half filled says so, and adds nothing" {
  tab = open_empty()
  tab.click("Stock")
  enter(tab, "New length of 2x4 Fir", "14")
  enter(tab, "New length of 2x6 Fir", "96")
  enter(tab, "New length of 4x4 Cedar", "12 ft")
  enter(tab, "New leftover of 1x10 Oak", "long")
  enter(tab, "Name of the new type", "2 x 4 FIR")
  expect tab.texts(css(".adder .problem")) == [
    "Is that 14 ft or 14 in? Add the unit.",
    "8 ft is already listed.",
    "Give the price of one board.",
    "Type a length such as 3 ft 7 5/8, or 43 5/8.",
    "That type is already listed.",
  ]
  expect tab.count(css(".stock tbody tr")) == 14 and tab.count(css(".rack li")) == 5
}

test "a type needs a name, and a stack needs a count" {
  tab = open_empty()
  saved = tab.stored(:unsent, "shop")
  tab.click("Stock")
  enter(tab, "Name of the new type", " ")
  add_stack(tab, "1x10 Oak", "12 ft", "90", "")
  expect tab.texts(css(".adder .problem"))
    == ["Say how many are on hand.", "Give the type a name, such as 2x8 Fir."]
  expect tab.count(css(".stock tbody tr")) == 14 and tab.stored(:unsent, "shop") == saved
}

test "a stack of 24 is questioned, and is added once it has a unit" {
  tab = open_empty()
  tab.click("Stock")
  lengths = css("[aria-label='2x4 Fir'] tbody tr > :first-child")
  add_stack(tab, "2x4 Fir", "24", "20", "3")
  expect tab.texts(css(".adder .problem")) == ["Is that 24 ft or 24 in? Add the unit."]
  expect tab.texts(lengths) == ["8 ft", "10 ft", "12 ft", "16 ft"]

  for length in ["24 ft", "24 in", "48"] { add_stack(tab, "2x4 Fir", length, "20", "3") }
  expect tab.texts(lengths) == ["2 ft", "4 ft", "8 ft", "10 ft", "12 ft", "16 ft", "24 ft"]
  expect tab.count(css(".adder .problem")) == 0
}

test "a leftover of 8 1/2 is questioned, and is added once it has a unit" {
  tab = open_empty()
  tab.click("Stock")
  rack = css("[aria-label='1x4 Pine'] .rack li")
  enter(tab, "New leftover of 1x4 Pine", "8 1/2")
  expect tab.texts(css(".adder .problem")) == ["Is that 8 1/2 ft or 8 1/2 in? Add the unit."]
  enter(tab, "New leftover of 1x4 Pine", "6.5")
  expect tab.texts(css(".adder .problem")) == ["Is that 6.5 ft or 6.5 in? Add the unit."]
  expect tab.count(rack) == 0

  for length in ["8 1/2 in", "24"] { enter(tab, "New leftover of 1x4 Pine", length) }
  expect rack_of(tab, "1x4 Pine") == ["#6 8 1/2 in, $0.39", "#7 2 ft, $1.10"]
}

test "any short length is questioned if it has no unit, however it's written, and only then" {
  set_time_limit(2m)
  tab = open_empty()
  tab.click("Stock")
  (field, limit) = each(("New length of 2x4 Fir", 48), ("New leftover of 2x4 Fir", 24))
  for whole in [1, limit - 1, limit] {
    for part in ["", " 1/2", "-63/64", "⅝", " and 1/4", " 1/3", ".0", ".5", ".3"] {
      for unit in ["", " in", "'"] {
        enter(tab, field, " {whole}{part}{unit} ")
        question = "Is that {whole}{part} ft or {whole}{part} in? Add the unit."
        expect tab.texts(css(".adder .problem")).filter(it => it.starts_with("Is that"))
          == if unit == "" and whole < limit { [question] } else { List<Text>() }
      }
    }
  }
}

test "what's removed from the yard leaves the plan" {
  tab = open_empty()
  add_row(tab, "A", "1", "cedar", "37")
  add_row(tab, "B", "1", "pine", "37")
  tab.click("Stock")
  tab.click("Remove leftover #4")
  tab.click("Take it off")
  tab.click("Remove 4x4 Cedar 8 ft")
  tab.click(role(:button, "Remove"))
  tab.click("Remove 1x4 Pine")
  tab.click(role(:button, "Remove"))
  tab.click("Counter")
  expect tab.texts(css(".source")) == ["1 board of 10 ft"]
  expect readings(tab)[1] == "3 ft 1 in 37 in 1 unavailable"
}

test "one stray click doesn't lose a stack" {
  tab = open_empty()
  tab.click("Stock")
  tab.click("Remove 2x4 Fir 8 ft")
  tab.reload()
  tab.click("Stock")
  expect tab.count(css(".stock tbody tr")) == 14
}

const oak_count = "On hand of 1x10 Oak 8 ft"
const refusal = "That would take wood that’s reserved for order 1001, so nothing was changed."

test "reserved wood is still on hand, and shows as reserved, also after a reload" {
  tab = open_with_1001_reserved()
  if each(false, true) { tab.reload() }
  tab.click("Stock")
  expect tab.value(oak_count) == "9"
  expect tab.texts(css(".promised")) == ["2 reserved", "reserved for order 1001"]
  expect rack_of(tab, "1x10 Oak") == ["#5 2 ft 5 in, $10.88 reserved for order 1001"]

  tab.click("Counter")
  add_row(tab, "A", "8", "oak", "8 ft")
  reserve(tab)
  tab.click("Close")
  tab.click("Stock")
  expect tab.value(oak_count) == "9" and tab.is_visible("9 reserved")
}

test "a count can go down to what's reserved, and no further" {
  tab = open_with_1001_reserved()
  tab.click("Stock")
  enter(tab, oak_count, "1")
  expect tab.value(oak_count) == "9" and tab.is_visible(refusal)
  enter(tab, oak_count, "2")
  tab.reload()
  tab.click("Stock")
  expect tab.value(oak_count) == "2"
}

test "a leftover, stack or type with reserved wood isn't removed" {
  set_time_limit(2m)
  tab = open_with_1001_reserved()
  saved = tab.stored(:unsent, "shop")
  tab.click("Stock")
  tab.click(each("Remove leftover #5", "Remove 1x10 Oak 8 ft", "Remove 1x10 Oak"))
  expect tab.is_visible(refusal) and not tab.is_visible("Cancel")
  expect tab.stored(:unsent, "shop") == saved
}

test "wood isn't removed if another tab reserves it while the clerk is asked" {
  set_time_limit(2m)
  first = open_empty()
  add_row(first, "A", "2", "oak", "70")
  add_row(first, "B", "1", "oak", "28")
  second = open_tab("/")
  second.click("Stock")
  (button, yes) = each(
    ("Remove leftover #5", "Take it off"),
    ("Remove 1x10 Oak 8 ft", "Remove"),
    ("Remove 1x10 Oak", "Remove"),
  )
  second.click(button)
  reserve(first)
  saved = first.stored(:unsent, "shop")
  second.click(role(:button, yes))
  expect second.is_visible(refusal) and first.stored(:unsent, "shop") == saved
}

test "a size that the yard doesn't stock isn't taken for one with a fraction" {
  set_time_limit(2m)
  tab = open_empty()
  tab.click("Stock")
  for name in ["1x1 1/2 Maple", "1 1/2 Dowel", "2x2½ Teak"] { add_type(tab, name) }
  tab.click("Counter")
  boards = ["1x1 Maple", "1/2 Dowel", "1 Dowel", "2x2 Teak"]
  tab.paste("Quantity A", boards.map(it => "2\t{it}\t40\r\n").join(""))
  expect readings(tab) == List.filled(4, "3 ft 4 in 40 in 2 unavailable")
  expect total(tab) == "Total $0.00"

  for (typed, name) in [
    ("1x1 1/2 m", "1x1 1/2 Maple"),
    ("maple", "1x1 1/2 Maple"),
    ("1 1/2 d", "1 1/2 Dowel"),
    ("2x2½", "2x2½ Teak"),
    ("2x4 t", "2x4 Treated"),
  ] {
    enter(tab, "Board A", typed)
    expect tab.value("Board A") == name
  }

  tab.click("Stock")
  add_type(tab, "1x1 Maple")
  tab.click("Counter")
  enter(tab, "Board A", "1x1 m")
  expect tab.value("Board A") == "1x1 Maple"
}

// Adds a type with ten 8 ft boards.
fn add_type(tab: BrowserTab, name: Str) {
  enter(tab, "Name of the new type", name)
  add_stack(tab, name, "8 ft", "5", "10")
}
