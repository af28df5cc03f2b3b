// Small parts that several screens share.
import locale
import extra/data_table
import ../rules/money { Usd }

// One page that's long enough for any table here. Unlike a list that scrolls, it draws every row,
// so any of them can take the focus or be printed.
pub const every_row = data_table.Query { page_size: 1_000_000 }

// A column that shows a field of its rows, in a table that keeps them in the order they're given.
pub fn unsorted_column(
  field: Str,
  label: Str,
  numeric: Bool = false,
  width: data_table.Width? = none,
) -> data_table.Column {
  data_table.column(field, label, sortable: false, width: width, numeric: numeric)
}

// A column with no field behind it, whose cells the view draws. They have the class `is-NAME`.
pub fn drawn_column(name: Str, label: Str) -> data_table.Column {
  data_table.column(name, label, cell_class: "is-{name}", has_data: false)
}

// A row's letter, in the color that its pieces have in the drawing.
pub view Mark(mark: Str, ...span) {<span class="mark paint-{paint_of(mark)}" ...>{mark}</span>}

pub fn paint_of(mark: Str) -> Int { (Int(mark[mark.size - 1]) - 65) % 8 }

pub fn dollars(amount: Usd) -> Text { locale.money(amount, "USD") }

pub fn name_orders(numbers: [Int]) -> Text {
  noun = if numbers.size == 1 { "order" } else { "orders" }
  "{noun} {locale.list(numbers.sorted().map(number => "{number}"))}"
}
