import ./helpers { usual_saw }
import ./length { inch }

const eight_feet = 96 * inch
const untrimmed = Saw { blade: 8, trim: 0 }

test "two pieces need three cuts and two trims" {
  expect usual_saw.fits(eight_feet, eight_feet - 3 * 8 - 2 * 16, 2)
  expect not usual_saw.fits(eight_feet, eight_feet - 3 * 8 - 2 * 16 + 1, 2)
  expect not usual_saw.fits(eight_feet, eight_feet - 8, 2)
}

test "a piece as long as the board takes it uncut" {
  expect usual_saw.lay_out(eight_feet, [eight_feet])
    == [Stretch { part: :piece(0), length: eight_feet }]
  expect not usual_saw.fits(eight_feet, eight_feet - 1, 1)
  expect not usual_saw.fits(eight_feet, eight_feet + 1, 1)
}

test "with no trim, one cut halves a board" {
  half = 48 * inch - 4
  expect untrimmed.lay_out(eight_feet, [half, half]).map(it => it.part)
    == [:piece(0), :cut, :piece(1)]
  expect not untrimmed.fits(eight_feet, 96 * inch, 2)
}

test "the offcut has all that's left, with its end still untrimmed" {
  expect usual_saw.lay_out(1000, [300, 200]).map(it => (it.part, it.length)) == [
    (:trim, 16), (:cut, 8), (:piece(0), 300), (:cut, 8), (:piece(1), 200), (:cut, 8),
    (:offcut, 460),
  ]
}
