// Reads a length as a clerk types it. What can't be read exactly is refused, and never rounded.
import ./length { Gap, Length, foot, inch, max_feet, sixteenth }

pub type Misreading =
  | unreadable
  | top_heavy_fraction
  | too_many_inches
  | zero
  | too_long
  // The length isn't a whole number of 64ths. These are the sixteenths on each side of it.
  | between_marks(below: Int, above: Int)

// A number has at most six digits on each side of its point or its slash, so nothing overflows.
const max_digits = 6

data Ratio { top: Int, bottom: Int } where top >= 0 and bottom > 0

// One of a unit is `top / bottom` inches.
table Unit    | top: Int | bottom: Int {
  feet        | 12       | 1
  inches      | 1        | 1
  millimeters | 5        | 127
  centimeters | 50       | 127
  meters      | 5000     | 127
}

type Token = whole(Int) | decimal(Ratio) | fraction(Ratio) | unit(Unit)

// A number with no unit is in inches.
pub fn read_length(text: Str) -> Length { Length.of(read_gap(text)) else fail Misreading.zero }

pub fn read_gap(text: Str) -> Gap {
  Gap.of(to_sixty_fourths(total_inches(tokens(text)))) else fail Misreading.too_long
}

// Whether a text is a number with no unit, which as inches would be over nothing and under `limit`.
pub fn is_bare_under(text: Str, limit: Length) -> Bool {
  inches = amount(tokens(text)) catch _ { return false }
  0 < inches.top * inch < limit * inches.bottom
}

fn to_sixty_fourths(inches: Ratio) -> Int {
  claim if succeeds { result * inches.bottom == inches.top * inch }

  scaled = inches.top * inch
  if scaled / inches.bottom > max_feet * foot { fail Misreading.too_long }
  if scaled % inches.bottom != 0 {
    below = scaled / inches.bottom / sixteenth * sixteenth
    fail Misreading.between_marks(below, below + sixteenth)
  }

  scaled / inches.bottom
}

fn total_inches(tokens: [Token]) -> Ratio {
  match tokens {
    [:whole(feet), :unit(:feet), _, ..] => {
      rest = amount(tokens[2..].strip_suffix([Token.unit(:inches)]) else tokens[2..])
      if rest.top >= 12 * rest.bottom { fail Misreading.too_many_inches }
      rest.plus(12 * feet)
    }
    [.., :unit(unit)] => {
      count = amount(tokens[..tokens.size - 1])
      Ratio { top: count.top * unit.top, bottom: count.bottom * unit.bottom }
    }
    else => amount(tokens)
  }
}

fn amount(tokens: [Token]) -> Ratio {
  match tokens {
    [:whole(number)] => Ratio { top: number, bottom: 1 }
    [:decimal(number)] | [:fraction(number)] => number
    [:whole(number), :fraction(part)] => part.plus(number)
    else => fail Misreading.unreadable
  }
}

fn Ratio.plus(self, whole: Int) -> Ratio { Ratio { top: @top + whole * @bottom, bottom: @bottom } }

const digits = ascii_set("0123456789./")
const letters = ascii_set_where(c => c is 'a'..='z' | '.')

fn tokens(typed: Str) -> List<Token> {
  text = respelled(typed)
  if text.starts_with("-") { fail Misreading.unreadable }

  var found = List<Token>(), at = 0
  while at < text.size {
    start = at
    if digits.has(text[at]) {
      at = text.bytes.skip(at, digits)
      found.push(number(text[start..at]))
    } else if letters.has(text[at]) {
      at = text.bytes.skip(at, letters)
      word = text[start..at].strip_suffix(".") else text[start..at]
      if word != "and" {
        found.push(:unit(unit_named(word) else fail Misreading.unreadable))
      }
    } else if text[at] is ' ' | '-' | ',' {
      at += 1
    } else {
      fail Misreading.unreadable
    }
  }

  found
}

// Phones and word processors swap quotes and fractions for prettier ones. Two single quotes are
// inches, so they have to be replaced before one alone is. It has just the fractions that are
// marked on a tape, so ⅓ is refused, though `type_names.small_numbers` takes that in a type's name.
const spellings: List<(Text, Text)> = [
  ("’", "'"), ("‘", "'"), ("\u{2032}", "'"), ("”", "\""), ("“", "\""), ("\u{2033}", "\""),
  ("''", "\""), ("'", " ft "), ("\"", " in "),
  ("½", " 1/2 "), ("¼", " 1/4 "), ("¾", " 3/4 "),
  ("⅛", " 1/8 "), ("⅜", " 3/8 "), ("⅝", " 5/8 "), ("⅞", " 7/8 "),
  ("\u{a0}", " "), ("–", "-"), ("\u{2044}", "/"), (" /", "/"), ("/ ", "/"),
]

fn respelled(typed: Str) -> Text {
  var text = typed.lower_ascii()
  for (fancy, plain) in spellings { text = text.replace(fancy, plain) }
  text.trim()
}

table unit_named(word: Str) -> Unit? {
  "f" or "ft" or "foot" or "feet"   => :feet
  "i" or "in" or "inch" or "inches" => :inches
  "mm"                              => :millimeters
  "cm"                              => :centimeters
  "m"                               => :meters
  else                              => none
}

fn number(text: Str) -> Token {
  if text.cut('/') is (above, some(below)) {
    (top, bottom) = (whole_number(above), whole_number(below))

    // 75/8 is far likelier to be 7 5/8 with its space missing than to be 9 3/8.
    if top >= bottom { fail Misreading.top_heavy_fraction }
    return :fraction(Ratio { top, bottom })
  }

  if text.cut('.') is (whole, some(places)) {
    part = Ratio { top: whole_number(places), bottom: 10.pow(places.size) }
    return :decimal(part.plus(if whole.is_empty() { 0 } else { whole_number(whole) }))
  }

  :whole(whole_number(text))
}

fn whole_number(text: Str) -> Int {
  if text.size > max_digits { fail Misreading.unreadable }
  text.parse_digits(10) else fail Misreading.unreadable
}

pub fn Misreading.explanation(self) -> Text {
  match self {
    :unreadable => "Type a length such as 3 ft 7 5/8, or 43 5/8."
    :top_heavy_fraction => "Put a space before the fraction, as in 7 5/8."
    :too_many_inches => "After feet, the inches have to be under 12."
    :zero => "The length has to be more than zero."
    :too_long => "That’s over {max_feet} feet."
    :between_marks(_, _) => "That falls between the marks on a tape."
  }
}
