// A length is a whole number of 64ths of an inch, so adding and comparing lengths never rounds.

pub const inch = 64
pub const foot = 12 * inch
pub const sixteenth = inch / 16

// No board comes near this, so anything longer is a slip, such as millimeters with no unit.
pub const max_feet = 100

// The length of a piece or a board.
pub type Length = Int where 1 <= it <= max_feet * foot

// A length that may be nothing, such as a trim or an offcut.
pub type Gap = Int where 0 <= it <= max_feet * foot

// Writes a length as it's said at the counter, such as 3 ft 7 5/8 in.
pub fn in_feet(length: Int) -> Text {
  (feet, rest) = (length / foot, length % foot)
  if feet == 0 { return in_inches(rest) }
  if rest == 0 { return "{feet} ft" }
  "{feet} ft {in_inches(rest)}"
}

// Writes a length as it's read off a tape, such as 43 5/8 in.
pub fn in_inches(length: Int) -> Text {
  (whole, rest) = (length / inch, length % inch)
  if rest == 0 { return "{whole} in" }
  if whole == 0 { "{fraction(rest)} in" } else { "{whole} {fraction(rest)} in" }
}

fn fraction(sixty_fourths: Int) -> Text {
  var top = sixty_fourths, bottom = inch
  while top % 2 == 0 {
    top /= 2
    bottom /= 2
  }

  "{top}/{bottom}"
}

expect in_feet(3 * foot + 7 * inch + 40) == "3 ft 7 5/8 in"
expect in_feet(8 * foot) == "8 ft"
expect in_feet(3 * foot + 32) == "3 ft 1/2 in"
expect in_feet(11 * inch + 1) == "11 1/64 in"
expect in_inches(3 * foot + 7 * inch + 40) == "43 5/8 in"
expect in_inches(sixteenth) == "1/16 in"
expect in_inches(0) == "0 in"
