import test_tabs { BrowserTab, css }
import ../helpers { add_row, enter, open_empty, total }

with test_tabs

test "the quote follows each row" {
  tab = open_empty()
  expect total(tab) == "Total $0.00" and tab.is_visible("Nothing to charge for yet.")

  // Two boards at $58.00 and four pieces at 50¢ are $118.00, and the tax is $8.555.
  add_row(tab, "A", "4", "oak", "45")
  expect total(tab) == "Total $126.56"

  add_row(tab, "B", "1", "oak", "25")
  add_row(tab, "C", "3", "pine", "6 ft")
  expect tab.texts(css(".charges tbody tr")) == [
    "1x10 Oak, 8 ft 2 $58.00 $116.00",
    "1x10 Oak, 2 ft 5 in (leftover #5) 1 $10.88 $10.88",
    "1x4 Pine, 6 ft 3 $5.10 $15.30",
    "Pieces cut to length 5 $0.50 $2.50",
  ]
  expect tab.texts(css(".totals div"))
    == ["Subtotal $144.68", "Tax at 7.25% $10.49", "Total $155.17"]

  // The pieces are 421 of the boards' 437 inches.
  expect tab.texts(css(".tally")) == ["8 pieces from 6 boards, 96% used"]
}

test "whatever isn't in the quote is listed, with the reason" {
  tab = open_empty()
  add_row(tab, "A", "11", "oak", "7 ft")
  add_row(tab, "B", "1", "pine", "95 1/2")
  add_row(tab, "C", "2", "teak", "10")
  add_row(tab, "D", "2", "oak", "3 7")
  expect tab.texts(css(".omissions li")) == [
    "A 2 of 11 unavailable: 1x10 Oak at 7 ft. There aren’t enough boards in stock.",
    "B 1 of 1 unavailable: 1x4 Pine at 7 ft 11 1/2 in. The longest board is 8 ft before its ends are trimmed.",
    "C 2 of 2 unavailable: teak at 10 in. The yard doesn’t stock that type.",
    "D This row is unfinished, or couldn’t be read.",
  ]
  expect tab.texts(css(".tally")) == ["9 pieces from 9 boards, 87% used 4 rows to check"]
}

test "offcuts go to the customer who wants them" {
  tab = open_empty()
  add_row(tab, "A", "1", "oak", "60")
  tab.click("Customer takes the offcuts")
  expect tab.texts(css(".batch figcaption")) == ["1 board of 8 ft 2 ft 11 1/2 in for the customer"]
}

fn set_fee(tab: BrowserTab, fee: Str) {
  tab.click("Settings")
  enter(tab, "Fee for each piece cut, $", fee)
  tab.click("Counter")
}

fn charged(tab: BrowserTab) -> List<Text> { tab.texts(css(".charges tbody tr")) }

test "a stock length is sold whole when that saves its fee, and a tie goes to fewer boards" {
  tab = open_empty()
  add_row(tab, "A", "1", "2x4 Fir", "10 ft")
  add_row(tab, "B", "1", "2x4 Fir", "70")
  expect charged(tab) == [
    "2x4 Fir, 10 ft 1 $6.25 $6.25",
    "2x4 Fir, 8 ft 1 $4.50 $4.50",
    "Pieces cut to length 1 $0.50 $0.50",
  ]
  expect tab.texts(css(".totals dd")) == ["$11.25", "$0.82", "$12.07"]

  set_fee(tab, "0")
  expect tab.texts(css(".source")) == ["1 board of 16 ft"] and total(tab) == "Total $11.53"
}

test "a leftover is passed over when the fee makes it dearer" {
  tab = open_empty()
  add_row(tab, "A", "1", "2x6 Fir", "12 ft")
  add_row(tab, "B", "2", "2x6 Fir", "44")
  expect tab.texts(css(".source")) == ["1 board of 12 ft", "1 board of 8 ft"]
  expect total(tab) == "Total $22.15"
}

test "a second board is used only once the fee makes it cheaper" {
  tab = open_empty()
  add_row(tab, "A", "1", "pine", "6 ft")
  add_row(tab, "B", "1", "pine", "20")
  expect tab.texts(css(".source")) == ["1 board of 8 ft"] and total(tab) == "Total $8.37"

  set_fee(tab, "3.40")
  expect tab.texts(css(".source")) == ["1 board of 8 ft"] and total(tab) == "Total $14.59"

  set_fee(tab, "4.00")
  expect charged(tab) == ["1x4 Pine, 6 ft 2 $5.10 $10.20", "Pieces cut to length 1 $4.00 $4.00"]
  expect total(tab) == "Total $15.23"
}
