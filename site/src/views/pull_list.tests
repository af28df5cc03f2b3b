import test_tabs { css }
import ../helpers { open_empty, send_to_saw }

with test_tabs

test "the ticket's pull list adds up each stack's boards, and comes before the cuts" {
  tab = open_empty()
  tab.paste("Quantity A", "2\toak\t70\n1\toak\t90\n1\toak\t28\n1\tpine\t6 ft\n2\tpine\t8 ft")
  send_to_saw(tab)
  expect tab.texts(css(".pull-list tbody tr")) == [
    "1x10 Oak 3 boards of 8 ft",
    "1x10 Oak Leftover #5, 2 ft 5 in",
    "1x4 Pine 2 boards of 8 ft",
    "1x4 Pine 1 board of 6 ft",
  ]
  expect tab.texts(css(".paper h3"))[..3]
    == ["Pull list", "1x10 Oak: 1 board of 8 ft", "1x10 Oak: 2 boards of 8 ft"]
}
