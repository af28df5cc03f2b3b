import ./length { in_feet, in_inches }

test "every way of saying 3 ft 7 5/8 reads the same" {
  for text in [
    "3 ft 7 5/8", "3ft7 5/8", "3f7 5/8", "3' 7 5/8\"", "3'-7 5/8\"", "3'7-5/8''", "3’ 7⅝”",
    "3 Feet, 7 and 5/8 inches", "3 ft. 7 5 / 8 in.", "3 ft 7.625", "43 5/8", "43-5/8", "43.625 in",
    "  43⅝  ",
  ] {
    expect read_length(text) == 2792
  }
}

test "a fraction belongs to the unit that follows it" {
  expect read_length("3 1/2 ft") == 42 * 64
  expect read_length("3.5'") == 42 * 64
  expect read_length("3 ft 1/2") == 36 * 64 + 32
  expect read_length(".5") == 32
  expect read_length("1/3 ft") == 4 * 64
  expect read_length("254 mm") == 10 * 64
  expect read_length("2.54m") == 100 * 64
}

test "a length between the marks isn't rounded" {
  expect read_length("7.3") fails Misreading.between_marks(7 * 64 + 16, 7 * 64 + 20)
  expect read_length("7 1/3") fails Misreading.between_marks(7 * 64 + 20, 7 * 64 + 24)
  expect read_length("120 cm") fails Misreading.between_marks(47 * 64 + 12, 47 * 64 + 16)
}

test "a likely slip is refused" {
  for text in [
    "", "ft", "3 7", "-4", "3 yd", "1,200", "7 in 3 ft", "3 ft 7 ft", "5/", "1.2.3", "é",
  ] {
    expect read_length(text) fails Misreading.unreadable
  }

  expect read_length("3 ft 75/8") fails Misreading.top_heavy_fraction
  expect read_length("1/0") fails Misreading.top_heavy_fraction
  expect read_length("3 ft 12") fails Misreading.too_many_inches
  expect read_length("0 ft 0") fails Misreading.zero
  expect read_length("100 ft 1/64") fails Misreading.too_long
  expect read_length("999999 999998/999999 m") fails Misreading.too_long
  expect read_length("99999999999999999999") fails Misreading.unreadable
  expect read_gap("0") == 0
}

test "whatever the page writes reads back the same" (length: Length) {
  expect read_length(in_feet(length)) == length
  expect read_length(in_inches(length)) == length
}

test "no text makes the reader panic" (text: Text) {
  _ = read_length(text) catch _ { return }
}
