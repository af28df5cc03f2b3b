import test_tabs { css, open_tab }
import ../helpers { add_row, enter, open_empty, readings, send_to_saw }

with test_tabs

test "Enter goes from quantity to board to length, and on to a new row" {
  tab = open_empty()
  enter(tab, "Quantity A", "4")
  expect tab.is_focused("Board A")
  enter(tab, "Board A", "2x4 t")
  expect tab.is_focused("Length A") and tab.value("Board A") == "2x4 Treated"
  enter(tab, "Length A", "3 ft 7 5/8")
  expect tab.is_focused("Quantity B")
  expect readings(tab) == ["3 ft 7 5/8 in 43 5/8 in"]
}

test "Tab picks the first match, and an empty board cell takes the type above" {
  tab = open_empty()
  tab.type("Board A", "2x4")
  tab.press("tab")
  expect tab.is_focused("Length A") and tab.value("Board A") == "2x4 Fir"
  enter(tab, "Length A", "11")
  enter(tab, "Length B", "12")
  expect tab.value("Board B") == "2x4 Fir"
  expect readings(tab) == ["11 in", "1 ft 12 in"]
}

test "opening the list of types and pressing Enter keeps the row's type" {
  tab = open_empty()
  add_row(tab, "A", "1", "oak", "11")
  tab.click("Board A")
  expect tab.count(css("[role=option]")) == 6
  tab.press("enter")
  expect tab.value("Board A") == "1x10 Oak"
}

test "a click and a Tab don't turn teak into fir" {
  tab = open_empty()
  add_row(tab, "A", "1", "teak", "11")
  tab.click("Board A")
  tab.press("tab")
  expect tab.value("Board A") == "teak"
}

test "passing through a board cell leaves the row's type alone, whatever that is" {
  set_time_limit(3m)
  tab = open_empty()
  lumber = each("1x4 Pine", "2x4", "fir", "teak")
  tab.paste("Quantity A", "1\toak\t10\n1\t{lumber}\t11")
  if each(true, false) { tab.click("Board B") } else { tab.focus("Board B") }
  tab.press(each("enter", "tab", "shift+tab", "escape"))
  tab.focus("Note A")
  expect tab.value("Board B") == lumber
}

test "an emptied board cell takes the type above, as it shows" {
  tab = open_empty()
  add_row(tab, "A", "1", "oak", "11")
  add_row(tab, "B", "1", "pine", "11")
  tab.type("Board B", "")
  expect tab.attribute("Board B", "placeholder") == "1x10 Oak"
  tab.press("enter")
  expect tab.value("Board B") == "1x10 Oak"
}

test "the arrows move between rows, and Escape takes back what was typed" {
  tab = open_empty()
  add_row(tab, "A", "1", "oak", "11")
  tab.press("up")
  expect tab.is_focused("Quantity A")
  tab.type("Length A", "20")
  expect readings(tab) == ["1 ft 8 in 20 in"]
  tab.press("escape")
  tab.press("down")
  expect tab.is_focused("Length B") and readings(tab) == ["11 in"]
}

test "each kind of mistake is explained in its row" {
  tab = open_empty()
  enter(tab, "Length A", "10")
  add_row(tab, "B", "0", "oak", "10")
  add_row(tab, "C", "1", "oak", "3 ft 75/8")
  add_row(tab, "D", "2", "teak", "10")
  enter(tab, "Quantity E", "3")
  expect readings(tab) == [
    "Needs a board type.",
    "The quantity has to be from 1 to 999.",
    "Put a space before the fraction, as in 7 5/8.",
    "10 in 2 unavailable",
    "Needs a length.",
  ]
}

test "a length between the marks is rounded only by a choice" {
  tab = open_empty()
  add_row(tab, "A", "1", "oak", "7.3")
  expect tab.texts(css(".marks button")) == ["Use 7 1/4 in", "Use 7 5/16 in"]
  tab.click("Use 7 5/16 in")
  expect readings(tab) == ["7 5/16 in"]
}

test "rows can be removed, and the rest are there after a reload" {
  tab = open_empty()
  add_row(tab, "A", "1", "oak", "10")
  add_row(tab, "B", "1", "oak", "11")
  tab.click("Remove row A")
  tab.reload()
  expect tab.value("Length A") == "11" and readings(tab) == ["11 in"]
}

test "Undo and Redo go an entry at a time, from the buttons or from a cell" {
  tab = open_empty()
  expect tab.is_disabled("Undo")
  add_row(tab, "A", "1", "oak", "10")
  enter(tab, "Length A", "11")
  tab.click("Remove row A")
  tab.click("Undo")
  expect readings(tab) == ["11 in"]
  tab.press_in("Quantity B", "ctrl+z")
  expect readings(tab) == ["10 in"]
  tab.press("ctrl+shift+z")
  expect readings(tab) == ["11 in"]
  tab.click("Redo")
  expect readings(tab) == []
}

test "Undo doesn't reach a sold order, or another tab's work" {
  tab = open_empty()
  add_row(tab, "A", "1", "oak", "10")
  send_to_saw(tab)
  tab.click("Close")
  expect tab.is_disabled("Undo")
  add_row(tab, "A", "1", "oak", "10")
  expect tab.is_enabled("Undo")
  enter(open_tab("/"), "Length A", "11")
  expect readings(tab) == ["11 in"] and tab.is_disabled("Undo")
}

test "pasted rows go after the others, as one step" {
  tab = open_empty()
  add_row(tab, "A", "1", "oak", "10")
  tab.paste("Quantity A", "2\t2x6\t3' 1/2\"\tRails\tleft\r\n\r\n3\t\t11 in\r\n")
  expect readings(tab) == ["10 in", "3 ft 1/2 in 36 1/2 in", "11 in"]
  expect ["Quantity B", "Note B", "Quantity C", "Board C"].map(cell => tab.value(cell))
    == ["2", "Rails left", "3", "2x6 Fir"]
  tab.click("Undo")
  tab.paste("Length B", "5\n6")
  expect readings(tab) == ["10 in", "5 in", "6 in"]
}

test "ditto marks in a pasted list don't swallow a row" {
  tab = open_empty()
  tab.paste("Quantity A", "2\toak\t11\tShelf\n3\toak\t10\t\"\n4\toak\t9\t\"\n")
  expect readings(tab) == ["11 in", "10 in", "9 in"]
}

test "a table from an e-mail, with its no-break spaces, reads as it looks" {
  tab = open_empty()
  tab.paste("Quantity A", "2\u{a0}\t2x4\u{a0}Fir\t11\n\u{a0}\t\u{a0}\t\u{a0}\n\u{a0}\t\u{a0}\t10")
  expect readings(tab) == ["11 in", "10 in"]
  expect ["Board A", "Board B"].map(cell => tab.value(cell)) == ["2x4 Fir", "2x4 Fir"]
}

test "a long list is all there, and is lettered on past Z" {
  set_time_limit(2m)
  tab = open_empty()
  tab.paste("Quantity A", "1\tpine\t11\n".repeat(120))
  expect readings(tab).size == 120 and tab.is_focused("Quantity DQ")
}

test "the print key opens the quote, with the cell that was being typed in" {
  tab = open_empty()
  enter(tab, "Board A", "oak")
  tab.type("Length A", "8 ft")
  tab.press("ctrl+p")
  expect tab.texts(css(".pieces tbody tr")) == ["A 1 1x10 Oak 8 ft"]
}

test "a type can be picked with the pointer, and one that's left unclear is pointed out" {
  tab = open_empty()
  tab.paste("Quantity A", "1\t2x4\t10")
  expect readings(tab) == ["10 in Choose a board type."]
  expect tab.texts(css(".omissions li")) == ["A This row is unfinished, or couldn’t be read."]
  tab.click("Board A")
  tab.click(css("[role=option]", text: "2x4 Treated"))
  expect tab.value("Board A") == "2x4 Treated" and readings(tab) == ["10 in"]
}

test "a size that the yard doesn't stock isn't taken for a larger one" {
  tab = open_empty()
  if each(true, false) {
    tab.paste("Quantity A", "2\t1x1 Oak\t10")
  } else {
    add_row(tab, "A", "2", "1x1 Oak", "10")
  }

  expect tab.value("Board A") == "1x1 Oak" and readings(tab) == ["10 in 2 unavailable"]
}

test "a row asks for its type before it has a length, and while that's being typed" {
  tab = open_empty()
  tab.type("Board A", "2x4")
  tab.focus("Length A")
  expect readings(tab) == ["Needs a length. Choose a board type."]
  tab.type("Length A", "11")
  expect readings(tab) == ["11 in Choose a board type."]
}

test "the focus stays in the grid when Undo takes its row away" {
  tab = open_empty()
  enter(tab, "Length A", "10")
  tab.press("ctrl+z")
  expect tab.is_focused("Quantity A")
}

test "ending an entry in the last row doesn't move what's below it" {
  tab = open_empty()
  tab.type("Note A", "Shelf")
  before = tab.bounding_box("Customer takes the offcuts").y
  tab.click("Customer takes the offcuts")
  expect tab.is_checked("Customer takes the offcuts")
  expect tab.bounding_box("Customer takes the offcuts").y == before
}
