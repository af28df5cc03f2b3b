import test_tabs { css }
import ../helpers { add_row, open_empty }

with test_tabs

test "each board is drawn with its pieces and what's left, and those cut alike are drawn once" {
  tab = open_empty()
  expect tab.is_visible("Each board and its cuts will be drawn here as you type.")
  add_row(tab, "A", "2", "oak", "5 ft 1/2")
  add_row(tab, "B", "1", "oak", "28")
  add_row(tab, "C", "3", "pine", "6 ft")
  add_row(tab, "D", "1", "cedar", "37")
  expect tab.texts(css(".drawing h3")) == ["1x10 Oak", "1x4 Pine", "4x4 Cedar"]

  // A board loses 1/4 and a cut of 1/8 at its first end, and another cut after each piece.
  expect tab.texts(css(".batch")) == [
    "1 board of 8 ft 6 7/8 in scrap A 60 1/2 in B 28 in",
    "1 board of 8 ft 2 ft 11 in for the rack A 60 1/2 in",
    "3 boards of 6 ft Whole, with no cuts C 72 in",
    "Leftover #4 3 ft 2 in 1/2 in scrap D 37 in",
  ]
  expect (tab.count(css(".scrap")), tab.count(css(".offcut")), tab.count(css(".cut"))) == (2, 3, 7)
}

test "the drawing is to scale, against a ruler of feet" {
  tab = open_empty()
  add_row(tab, "A", "1", "2x4 t", "9 ft")
  add_row(tab, "B", "1", "oak", "4 ft")
  expect tab.texts(css(".ruler span")).last() == "12"
  inch = tab.bounding_box(css(".ruler")).width / 144.0
  for (target, inches) in [
    (".plank", [144.0, 96.0]),
    (".piece", [108.0, 48.0]),
    (".offcut", [35.5, 47.5]),
  ] {
    for at, box in tab.bounding_boxes(css(target)) {
      expect (box.width - inches[at] * inch).abs() < 0.1
    }
  }
}

test "the pieces of the row that has the focus are picked out" {
  tab = open_empty()
  add_row(tab, "A", "2", "oak", "40")
  add_row(tab, "B", "1", "oak", "50")
  expect tab.count(css(".picked")) == 0
  tab.focus("Note A")
  expect tab.texts(css(".picked b")) == ["A", "A"]
}
