// Finds the types of lumber that a typed text could mean. Both the text and each name are read as
// words, in which a size has just one spelling.
import unicode

// The names that a clerk may mean, in their own order after any that's typed in full. Each typed
// word has to begin a word of the name, so "2x4 t" finds "2x4 Treated".
pub fn matching(names: [Text], typed: Str) -> List<Text> {
  wanted = words_of(typed)
  names
    .filter(name => are_short_for(wanted, words_of(name)))
    .sorted_by(name => (name != typed, words_of(name) != wanted))
}

// The name that a text can only mean, or else the text itself.
pub fn resolve(names: [Text], typed: Str) -> Text {
  match matching(names, typed) {
    _ if typed.is_blank() => ""
    [only] => only
    [first, ..] if are_alike(first, typed) => first
    else => typed.trim()
  }
}

// Whether a clerk couldn't tell two names apart.
pub fn are_alike(name: Str, other: Str) -> Bool { words_of(name) == words_of(other) }

// Each needs a word of its own, or "1x 1" would find 1x10.
fn are_short_for(typed: [Text], words: [Text]) -> Bool {
  typed.all(
    start => typed.count(it => is_short_for(start, it))
      <= words.count(it => is_short_for(start, it))
  )
}

// A word may be cut short, but not a number: 1x1 is another size than 1x10 or 1x1-1/2.
fn is_short_for(typed: Str, word: Str) -> Bool {
  rest = word.strip_prefix(typed) else return false
  not splits_a_number(typed, rest)
}

// A number runs on through its digits, and through a point, a slash or a hyphen between two digits.
fn splits_a_number(left: Str, right: Str) -> Bool {
  match (left.bytes, right.bytes) {
    ([.., '0'..='9'], ['0'..='9', ..]) => true                   // As in "1x1" and "0".
    ([.., '0'..='9'], ['.' | '/' | '-', '0'..='9', ..]) => true  // As in "1" and ".5".
    ([.., '0'..='9', '.' | '/' | '-'], ['0'..='9', ..]) => true  // As in "1/" and "2".
    else => false
  }
}

// Each step knows only the spellings that the ones before it leave, so their order matters.
fn words_of(name: Str) -> List<Text> {
  // From here on, a fraction has plain digits and a slash, and a dash is a hyphen.
  plain = with_plain_fractions(name)

  // With lower case and single spaces, "2  BY 4" and "2 × 4" can become "2x4". The × goes first,
  // since it may leave an " x ".
  spaced = unicode.words(unicode.name_key(plain)).join(" ")
  sized = spaced.replace("×", "x").replace(" by ", "x").replace(" x ", "x")

  // The words are split last, or "1 1/2" would be two of them.
  with_fractions_joined(sized).words().list().map(word => Text(word))
}

expect words_of("1½  BY 3 – 1/2 Oak") == ["1-1/2x3-1/2", "oak"]

// This has every fraction and small digit, since a name is only compared, and may be any size. It
// differs on purpose from `tape.spellings`, which has just the fractions that are marked on a tape.
const small_numbers =
  Map.of("¼½¾⅐⅑⅒⅓⅔⅕⅖⅗⅘⅙⅚⅛⅜⅝⅞⁰¹²³⁴⁵⁶⁷⁸⁹₀₁₂₃₄₅₆₇₈₉".chars.list(), c => (c, unicode.nfkc("{c}")))

// Writes 2½ as 2 1/2, and any dash as a hyphen.
fn with_plain_fractions(name: Str) -> Text {
  var plain = "", follows_digit = false
  for c in name.chars {
    if small_numbers.get(c) is some(number) {
      plain.add(if follows_digit { " {number}" } else { number })
    } else {
      plain.push_char(if c is '\u{2010}'..='\u{2014}' { '-' } else { c })
    }

    follows_digit = c.is_digit()
  }

  plain.replace("\u{2044}", "/")
}

// A whole number and the fraction after it are one number, so 1 1/2 and 1 - 1/2 become 1-1/2. This
// copies the text a slash at a time, and looks back from each slash that has a denominator.
fn with_fractions_joined(text: Str) -> Text {
  (start, some(rest)) = text.cut('/') else return text
  var joined: Text = start
  for after_slash in rest.split('/') {
    has_denominator = after_slash.bytes is ['0'..='9', ..]
    if has_denominator and with_numerator_joined(joined) is some(mixed) { joined = mixed }
    joined.add("/{after_slash}")
  }

  joined
}

// Writes "2x1 - 3" as "2x1-3". It's none unless the text ends in a whole number and a numerator.
fn with_numerator_joined(text: Str) -> Text? {
  (before_numerator, numerator) = unicode.split_suffix_where(text, c => c.is_digit())
  (before_gap, _) = unicode.split_suffix_where(before_numerator, c => c is ' ' | '-')
  if numerator.is_empty() or not ends_in_whole_number(before_gap) { return none }
  "{before_gap}-{numerator}"
}

// The last digits of 1.5 or 4/4 aren't a whole number.
fn ends_in_whole_number(text: Str) -> Bool {
  (before, digits) = unicode.split_suffix_where(text, c => c.is_digit())
  not digits.is_empty() and before.bytes is not [.., '0'..='9', '.' | '/']
}
