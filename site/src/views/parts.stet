// Small parts that several screens share.
import locale
import extra/data_table
import ../rules/money { Usd }

// One page that's long enough for any table here. Unlike a list that scrolls, it draws every row,
// so any of them can take the focus or be printed.
pub const every_row = data_table.Query { page_size: 1_000_000 }

// The page draws all its own cells, and keeps its rows in their own order.
pub fn column(name: Str, label: Str, numeric: Bool = false) -> data_table.Column {
  data_table.column(name, label, numeric: numeric, cell_class: "is-{name}", has_data: false)
}

// A row's letter, in the color that its pieces have in the drawing.
pub view Mark(mark: Str, ...span) {<span class="mark paint-{paint_of(mark)}" ...>{mark}</span>}

pub fn paint_of(mark: Str) -> Int { (Int(mark[mark.size - 1]) - 65) % 8 }

pub fn dollars(amount: Usd) -> Text { locale.money(amount, "USD") }

pub fn name_orders(numbers: [Int]) -> Text {
  noun = if numbers.size == 1 { "order" } else { "orders" }
  "{noun} {locale.list(numbers.sorted().map(number => "{number}"))}"
}
