// An order is kept as it was typed, so a half-finished row or a mistake stays there to be mended.
import json { Json }
import unicode
import ./length { Length }
import ./plan { Piece }
import ./tape
import ./yard { Settings, Yard }

pub const max_quantity = 999

pub type Quantity = Int where 1 <= it <= max_quantity
pub type Field = quantity | lumber | length | note

// What the customer has said about cutting a row's pieces shorter.
pub type Answer = not_asked | declined | approved(Length)
pub Answer is Json

pub data Row is Json {
  id: Int,
  quantity: Text = "",
  lumber: Text = "",
  length: Text = "",
  note: Text = "",
  answer: Answer = :not_asked,
}

pub type Order {
  pub readonly number: Int,
  pub customer: Text = "",
  pub takes_offcuts: Bool = false,
  pub readonly rows: List<Row> = [],
  pub readonly next_id: Int = 1,
}

pub Order is Json

// What's kept of a typed or pasted cell. A board that can mean just one type becomes that type.
pub fn Field.tidy(self, text: Str, yard: Yard) -> Text {
  trimmed = unicode.trim(text)
  if self == :lumber { yard.resolve(trimmed) } else { trimmed }
}

pub fn Row.text(self, field: Field) -> Str {
  match field {
    :quantity => @quantity
    :lumber => @lumber
    :length => @length
    :note => @note
  }
}

pub fn Row.is_blank(self) -> Bool { Field.all.all(field => @text(field).is_blank()) }

// A quantity that's left out means one.
pub fn Row.count(self) -> Quantity? {
  if @quantity.is_blank() { 1 } else { Quantity.of(try @quantity.trim().parse_digits(10)) }
}

pub fn Row.asked_length(self) -> Length? {
  tape.read_length(@length) catch _ { none }
}

pub fn Order.new(number: Int) -> Order { Order { number } }

pub fn Order.is_blank(self) -> Bool { @customer.is_blank() and @rows.all(row => row.is_blank()) }

// Stores what was typed in a cell. The id `next_id` stands for the empty row at the end of the
// grid.
pub fn Order.enter(edit self, id: Int, field: Field, text: Str) {
  // Typing only changes a length if it's typed in that length's cell.
  claim every at, before in old @rows {
    @rows[at].length == before.length
      or (before.id == id
        and field == :length
        and @rows[at].length == text
        and @rows[at].answer == :not_asked)
  }

  // It never gives an answer, and only drops one when the pieces that it was about have changed.
  claim every at, before in old @rows {
    @rows[at].answer == before.answer
      or (field != :note and before.text(field) != text and @rows[at].answer == :not_asked)
  }

  claim every at in (old @rows.size)..@rows.size { @rows[at].answer == :not_asked }

  // An approval never comes to cover other pieces than those that it was given for.
  claim every at, before in old @rows {
    if @rows[at].answer is :approved(_) { @rows[at] == Row { ..before, note: @rows[at].note } }
  }

  // The text is kept in its cell, and no other row changes.
  claim if (old self).position_of(id) is some(at) { @rows[at].text(field) == text }
  claim if id == old @next_id and not text.is_blank() {
    @position_of(id) is some(at) and @rows[at].text(field) == text
  }

  claim every at, before in old @rows { before.id == id or @rows[at] == before }

  if id == @next_id and not text.is_blank() {
    @rows.push(Row { id })
    @next_id += 1
  }

  at = @position_of(id) else return
  if @rows[at].text(field) == text { return }
  match field {
    :quantity => @rows[at].quantity = text
    :lumber => @rows[at].lumber = text
    :length => (@rows[at].length, @rows[at].answer) = (text, :not_asked)
    :note => @rows[at].note = text
  }

  if field != :note and @rows[at].answer is :approved(_) { @rows[at].answer = :not_asked }

  // A customer usually reads out several lengths of one type, so the type is carried down.
  if field == :length and @rows[at].lumber.is_blank() { @rows[at].lumber = @lumber_above(at) }
}

pub fn Order.lumber_above(self, at: Size) -> Text {
  @rows[..at].last_where(row => not row.lumber.is_blank())?.lumber else ""
}

pub fn Order.remove(edit self, id: Int) {
  claim @rows == (old @rows).filter(row => row.id != id)

  @rows.retain(row => row.id != id)
}

// The customer of order `number` agreed about the row as it was `seen`, so nothing happens to any
// other order, or if the row has changed since. Nor does it if the yard doesn't allow that length.
pub fn Order.approve(edit self, number: Int, seen: Row, shorter: Length, settings: Settings) {
  claim if number != old @number { identical(self, old self) }
  claim @rows.size == old @rows.size
  claim every at, before in old @rows {
    @rows[at] == before
      or (before == seen and @rows[at] == Row { ..seen, answer: :approved(shorter) })
  }

  // An approved length is shorter than the one that was asked for, and within the yard's limits.
  spec is_allowed =
    seen.asked_length() is some(asked) and settings.is_slightly_shorter(shorter, asked)
  claim if not is_allowed { identical(self, old self) }
  claim if is_allowed and number == old @number and (old @rows).has(seen) {
    @rows.has(Row { ..seen, answer: :approved(shorter) })
  }

  if number != @number { return }
  typed = seen.asked_length() else return
  if not (0 < typed - shorter <= settings.most_off(typed)) { return }
  at = @rows.find(seen) else return
  @rows[at].answer = :approved(shorter)
}

// Puts a row back to the length that was asked for, and stops the offers to shorten it.
pub fn Order.keep_as_asked(edit self, id: Int) {
  claim @rows.size == old @rows.size
  claim every at, before in old @rows {
    @rows[at] == before or (before.id == id and @rows[at] == Row { ..before, answer: :declined })
  }

  claim if @position_of(id) is some(at) { @rows[at].answer == :declined }

  at = @position_of(id) else return
  @rows[at].answer = :declined
}

pub fn Order.position_of(self, id: Int) -> Size? { @rows.find_where(row => row.id == id) }

// What a row that can be read asks for. `length` is what's cut, and `asked` is what was typed.
pub data Request is Json {
  mark: Text,
  quantity: Quantity,
  lumber: Text,
  length: Length,
  asked: Length,
  note: Text,
}

pub fn Request.piece(self) -> Piece {
  claim result.mark == @mark and result.lumber == @lumber and result.length == @length

  Piece { mark: @mark, lumber: @lumber, length: @length }
}

pub fn Row.request(self, mark: Str) -> Request? {
  // A piece is cut to the length that was typed, unless the customer has approved another.
  claim if result is some(request) {
    request.mark == mark
      and request.asked == @asked_length()
      and request.quantity == @count()
      and request.lumber == @lumber
      and if @answer is :approved(shorter) {
        request.length == shorter
      } else {
        request.length == request.asked
      }
  }

  claim (result is none) == (@lumber.is_blank() or @count() is none or @asked_length() is none)

  if @lumber.is_blank() { return none }
  asked = try @asked_length()
  length = if @answer is :approved(shorter) { shorter } else { asked }
  Request { mark, quantity: try @count(), lumber: @lumber, length, asked, note: @note }
}

// A row is ready to be planned once it can be read, and its type is no longer to be chosen.
pub fn Row.ready_request(self, mark: Str, yard: Yard) -> Request? {
  claim if result is some(request) { @request(mark) == request }
  claim (result is none) == (yard.is_unclear(@lumber) or @request(mark) is none)

  if yard.is_unclear(@lumber) { none } else { @request(mark) }
}

pub fn Order.requests(self, yard: Yard) -> List<Request> {
  claim result
    == range_list(0, @rows.size).filter_map(at => @rows[at].ready_request(mark_of(at), yard))
  claim result.size == @rows.count(row => row.ready_request("", yard) is not none)
  claim have_distinct_marks(result)

  var requests = List<Request>()
  for at, row in @rows {
    invariant have_distinct_marks(requests)
    invariant every request in requests { row_number(request.mark.bytes) <= at }

    if row.ready_request(mark_of(at), yard) is some(request) { requests.push(request) }
  }

  requests
}

pub spec fn have_distinct_marks(requests: [Request]) -> Bool {
  every later in 0..requests.size {
    every earlier in 0..later { requests[earlier].mark != requests[later].mark }
  }
}

// The marks of the rows that have something in them, but can't be planned yet.
pub fn Order.unfinished(self, yard: Yard) -> List<Text> {
  claim result.size + @rows.count(row => row.ready_request("", yard) is not none)
    == @rows.count(row => not row.is_blank())
  claim every at, row in @rows {
    result.has(mark_of(at)) == (not row.is_blank() and row.ready_request("", yard) is none)
  }

  var marks = List<Text>()
  for at, row in @rows {
    invariant every mark in marks { row_number(mark.bytes) <= at }

    if not row.is_blank() and row.ready_request("", yard) is none { marks.push(mark_of(at)) }
  }

  marks
}

// Rows are lettered as a spreadsheet's columns are, since a number could be taken for a length.
pub fn mark_of(position: Int) -> Text {
  // A mark tells which row it's for, so no two rows have the same one.
  claim if position >= 0 { row_number(result.bytes) == position + 1 }

  letter = "{Char(u8(65 + position % 26))}"
  if position < 26 { letter } else { mark_of(position / 26 - 1) + letter }
}

// Reads a mark back. A is 1, and AA is 27.
pub spec fn row_number(mark: [u8]) -> Int {
  last = mark.last() else return 0
  26 * row_number(mark[..mark.size - 1]) + last - 64
}

expect [0, 25, 26, 27, 701, 702].map(mark_of) == ["A", "Z", "AA", "AB", "ZZ", "AAA"]
