import random
import test_tabs { BrowserTab, css }
import ./helpers { add_row, open_empty, readings, total }
import ./rules/order { mark_of }

// A cut list is full of quote marks, as inches and as dittos.
const quantities: List<Text> = ["2", "", "\""]
const boards: List<Text> = ["1x10 Oak", "teak", "\""]
const lengths: List<Text> = ["11", "11", "11", "10\"", "\""]
const notes: List<Text> = ["", "Top", "\"", "\"", "\"A\" side"]

test "each pasted line becomes a row of its own, with its own cells" (seed: u32) with test_tabs {
  set_time_limit(3m)
  var rng = random.new(seed)
  tab = open_empty()
  first = [0, 0, 1, 2][rng.below(4)]
  columns = [quantities, boards, lengths, notes][first..3 + rng.below(2)]
  lines = List.filled_by(2 + rng.below(3), _ => columns.map(it => it[rng.below(it.size)]))

  // It may come from a spreadsheet, which quotes its cells, or from a message, which doesn't.
  text = if rng.below(4) == 0 {
    clipboard_text.write(lines)
  } else {
    lines.map(cells => cells.join("\t")).join(["\n", "\r\n"][rng.below(2)])
  }

  labels = column_labels[first..]
  tab.paste("{labels[0]} A", text)
  expect tab.count(css(".cut-list tbody tr")) == lines.size + 1
  for at, cells in lines {
    for column, cell in cells { expect tab.value("{labels[column]} {mark_of(at)}") == cell }
  }
}

test "a spreadsheet's note of two lines stays in its row" with test_tabs {
  tab = open_empty()
  tab.paste("Quantity A", "2\toak\t\"10\"\"\"\t\"Top\nSand it\"\n3\toak\t11\n")
  expect readings(tab) == ["10 in", "11 in"]
}

test "any six cells with quote marks in them are told apart, however they're laid out" {
  kinds: List<Text> = ["7", "7\"", "\"", "\"A\" side"]
  (width, line_end) = (each(1, 2, 3), each("\n", "\r\n"))
  for code in 0..kinds.size.pow(6) {
    cells = List.filled_by(6, at => kinds[code / kinds.size.pow(at) % kinds.size])
    lines = List.filled_by(6 / width, at => cells[at * width..(at + 1) * width].map(it => it))
    expect cells_in(lines.map(line => line.join("\t") + line_end).join("")) == lines
    expect cells_in(clipboard_text.write(lines)) == lines
  }
}

test "one pasted row that has only a length adds a row" with test_tabs {
  tab = open_empty()
  add_row(tab, "A", "2", "oak", "70")
  expect total(tab) == "Total $125.48"
  (field, text) = each(("Quantity B", "\t\t48"), ("Quantity A", "\t\t48"), ("Board B", "\t48"))
  tab.paste(field, "{text}\r\n")
  expect cells_of(tab) == ["2|1x10 Oak|70|", "|1x10 Oak|48|", "|||"]
  expect total(tab) == "Total $188.22"
}

test "one pasted cell goes into its field" with test_tabs {
  tab = open_empty()
  add_row(tab, "A", "2", "oak", "70")
  tab.paste("Length A", each("48", "48\r\n"))
  tab.press("enter")
  expect cells_of(tab) == ["2|1x10 Oak|48|", "|||"]
}

const column_labels: List<Text> = ["Quantity", "Board", "Length", "Note"]

// Each row's cells, with a bar between them.
fn cells_of(tab: BrowserTab) -> List<Text> {
  List.filled_by(
    tab.count(css(".cut-list tbody tr")),
    at => column_labels.map(it => tab.value("{it} {mark_of(at)}")).join("|"),
  )
}

test "a line that has a tab is read alone as it is among others" with test_tabs {
  set_time_limit(3m)
  tab = open_empty()
  add_row(tab, "A", "2", "oak", "70")
  (first, line_end) = (each(0, 1, 2), each("", "\r\n"))
  full: List<Text> = ["3", "1x4 Pine", "48", "Top"]
  for end in first + 2..=4 {
    // Each bit says whether a cell has its text, or is empty.
    for bits in 0..1 << (end - first) {
      var cells = List.filled(4, Text(""))
      for at in first..end {
        if (bits >> (at - first)) % 2 == 1 { cells[at] = full[at] }
      }

      board = if cells[1].is_empty() and not cells[2].is_empty() { "1x10 Oak" } else { cells[1] }
      row = [cells[0], board, cells[2], cells[3]].join("|")
      line = cells[first..end].join("\t")
      for (text, count) in [("{line}{line_end}", 1), ("{line}\n{line}{line_end}", 2)] {
        tab.paste("{column_labels[first]} A", text)
        tab.focus("Customer")
        added = List.filled(if bits == 0 { 0 } else { count }, row)
        expect cells_of(tab) == ["2|1x10 Oak|70|"] + added + ["|||"]
        if bits != 0 { tab.click("Undo") }
      }
    }
  }
}
