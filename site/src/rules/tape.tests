import ./length { in_feet, in_inches }

test "every way of saying 3 ft 7 5/8 reads the same" {
  for text in [
    "3 ft 7 5/8", "3ft7 5/8", "3f7 5/8", "3' 7 5/8\"", "3'-7 5/8\"", "3'7-5/8''", "3’ 7⅝”",
    "3 Feet, 7 and 5/8 inches", "3 ft. 7 5 / 8 in.", "3 ft 7.625", "43 5/8", "43-5/8", "43.625 in",
    "  43⅝  ",
  ] {
    expect read_length(text) == 2792
  }
}

test "a fraction belongs to the unit that follows it" {
  expect read_length("3 1/2 ft") == 42 * 64
  expect read_length("3.5'") == 42 * 64
  expect read_length("3 ft 1/2") == 36 * 64 + 32
  expect read_length(".5") == 32
  expect read_length("1/3 ft") == 4 * 64
  expect read_length("254 mm") == 10 * 64
  expect read_length("2.54m") == 100 * 64
}

test "a length between the marks isn't rounded" {
  expect read_length("7.3") fails Misreading.between_marks(7 * 64 + 16, 7 * 64 + 20)
  expect read_length("7 1/3") fails Misreading.between_marks(7 * 64 + 20, 7 * 64 + 24)
  expect read_length("120 cm") fails Misreading.between_marks(47 * 64 + 12, 47 * 64 + 16)
}

test "a likely slip is refused" {
  for text in [
    "", "ft", "3 7", "-4", "3 yd", "1,200", "7 in 3 ft", "3 ft 7 ft", "5/", "1.2.3", "é",
  ] {
    expect read_length(text) fails Misreading.unreadable
  }

  expect read_length("3 ft 75/8") fails Misreading.top_heavy_fraction
  expect read_length("1/0") fails Misreading.top_heavy_fraction
  expect read_length("3 ft 12") fails Misreading.too_many_inches
  expect read_length("0 ft 0") fails Misreading.zero
  expect read_length("100 ft 1/64") fails Misreading.too_long
  expect read_length("999999 999998/999999 m") fails Misreading.too_long
  expect read_length("99999999999999999999") fails Misreading.unreadable
  expect read_gap("0") == 0
}

test "only a number by itself is bare" {
  expect ["8", "1/64", ".5", "23.999"].all(it => is_bare_under(it, 2 * foot))
  expect not ["", "0", "24", "8 in", "1 ft 2", "254 mm", "3 7"].any(
    it => is_bare_under(it, 2 * foot)
  )
}

test "whatever the page writes reads back the same" (length: Length) {
  expect read_length(in_feet(length)) == length
  expect read_length(in_inches(length)) == length
}

test "no text makes the reader panic" (text: Text) {
  _ = read_length(text) catch _ { return }
}

// What a text should be read as, if it stands for `top / bottom` inches.
fn expect_exact(text: Str, top: Int, bottom: Int) {
  read: Int? = Int(read_length(text)) catch _ { none }
  is_length = 0 < top <= 1200 * bottom and 64 * top % bottom == 0
  expect (text, read) == (text, if is_length { some(64 * top / bottom) } else { none })
}

test "feet, inches and any fraction are read exactly, or are refused" {
  for feet in [0, 1, 8, 99, 100] {
    for inches in [0, 7, 11] {
      for bottom in [2, 3, 8, 10, 12, 64, 128] {
        for top in 1..bottom {
          (all_inches, fraction) = (12 * feet + inches, "{top}/{bottom}")
          for text in [
            "{feet} ft {inches} {fraction}",
            "{feet}'{inches}-{fraction}\"",
            "{all_inches} {fraction}",
          ] {
            expect_exact(text, all_inches * bottom + top, bottom)
          }

          expect_exact("{feet} {fraction} ft", 12 * (feet * bottom + top), bottom)
        }
      }
    }
  }
}

test "decimals and metric lengths are read exactly, or are refused" {
  for thousandths in 0..=4000 {
    decimal = "{thousandths / 1000}.{(thousandths % 1000).zero_pad(3)}"
    expect_exact(decimal, thousandths, 1000)
    expect_exact("{decimal} ft", 12 * thousandths, 1000)
    expect_exact("2 ft {decimal} in", 24_000 + thousandths, 1000)

    // An inch is 25.4 mm.
    expect_exact("{decimal} m", 10 * thousandths, 254)
    expect_exact("{thousandths} mm", 10 * thousandths, 254)
    expect_exact("{thousandths} cm", 100 * thousandths, 254)
  }
}

test "each printed fraction is read as its own" {
  expect ["⅛", "¼", "⅜", "½", "⅝", "¾", "⅞"].map(it => Int(read_length("1{it}")))
    == [72, 80, 88, 96, 104, 112, 120]
}
