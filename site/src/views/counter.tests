import test_tabs { css, open_tab, wait }
import ../helpers { add_row, open_empty }

with test_tabs

test "the drawing scrolls to the row that was just entered, and back to the one in focus" {
  tab = open_empty()
  var rows = ""
  for inches in 50..66 { rows += "1\tpine\t{inches}\n" }
  tab.paste("Quantity A", rows)
  add_row(tab, "Q", "1", "oak", "70")
  wait(1s)
  expect 50.0 < tab.bounding_box(css(".piece", text: "Q 70 in")).y < 700.0
  tab.focus("Length P")
  wait(1s)
  expect 50.0 < tab.bounding_box(css(".piece", text: "P 65 in")).y < 700.0
}

test "the bar tells of the best offer" {
  tab = open_tab("/")
  wait(1s)
  expect tab.is_visible("Could save $58.00")
}

test "every screen fits a phone, and a row can be entered there" {
  tab = open_empty()
  tab.resize(390, 800)
  add_row(tab, "A", "2", "oak", "3 ft 7 5/8")
  expect tab.count(css(".piece")) == 2
  for screen in ["Counter", "Orders", "Stock", "Settings"] {
    tab.click(screen)
    expect not tab.overflows_horizontally(css("html, [role=tabpanel], .side"))
  }
}

test "what's being typed isn't lost when the window narrows" {
  tab = open_empty()
  tab.type("Length A", "11")
  tab.resize(800, 800)
  tab.reload()
  expect tab.value("Length A") == "11"
}

test "the customer's name isn't lost when a tablet is turned" {
  tab = open_empty()
  tab.type("Customer", "Ada")
  tab.resize(800, 1200)
  expect tab.value("Customer") == "Ada"
}

test "a corrected length isn't lost by a reload" {
  tab = open_empty()
  add_row(tab, "A", "1", "oak", "4 ft")
  tab.type("Length A", "5 ft")
  tab.reload()
  expect tab.value("Length A") == "5 ft"
}

test "whichever field of the order is being typed in, its text is kept through an interruption" {
  set_time_limit(3m)
  tab = open_empty()
  field = each("Customer", "Quantity A", "Board A", "Length A", "Note A")
  tab.type(field, "77")
  match each("resize", "reload", "close", "hide") {
    "resize" => tab.resize(800, 1200)
    "reload" => tab.reload()
    "close" => tab.close()
    else => tab.hide()
  }

  expect open_tab("/").value(field) == "77"
}
