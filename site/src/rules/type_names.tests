import ./sample
import ./yard { Yard }

test "a type is found from the start of its words" {
  yard = sample.yard()
  expect yard.lumber_matching("2 by 4") == ["2x4 Fir", "2x4 Treated"]
  expect yard.resolve("2×4 t") == "2x4 Treated"
  expect yard.resolve("OAK") == "1x10 Oak"
  expect yard.resolve("2x4 ") == "2x4"
  expect yard.resolve("teak") == "teak"
  expect yard.resolve(" ") == ""
}

test "a size finds that size, and no other" {
  sides = ["1", "2", "5", "10", "12", "1.5", "1-1/2", "1/2", "5/4"]
  sizes = sides.flat_map(thick => sides.map(wide => "{thick}x{wide}"))
  for stocked in sizes {
    var yard = sample.yard()
    yard.lumber = Map.of([stocked], size => ("{size} Oak", sample.yard().lumber["1x10 Oak"]))
    for size in sizes {
      for typed in ["{size}", "{size} o", "oak {size}"] {
        expect (typed, yard.lumber_matching(typed).size) == (typed, Int(size == stocked))
      }
    }
  }
}

test "a type is found whatever its case and spacing" {
  var yard = sample.yard()
  yard.lumber["1x6 Ipé"] = sample.yard().lumber["1x10 Oak"]
  expect yard.resolve(each("1X6 IPÉ", "1x6\u{a0}Ipé", "1  x  6 ipé", "ipe\u{301}")) == "1x6 Ipé"
}

fn yard_of(names: [Text]) -> Yard {
  Yard { ..sample.yard(), lumber: Map.of(names, it => (it, sample.yard().lumber["1x10 Oak"])) }
}

// Numbers in sixteenths, each in every way that it may be written.
fn numbers_as_written() -> List<(Int, Text)> {
  wholes = [1, 2, 11].map(whole => (16 * whole, "{whole}"))
  halves: List<(Int, Text)> = [(8, "1/2"), (8, "½"), (8, "1\u{2044}2")]
  fractions = halves + [(4, "1/4"), (4, "¼"), (5, "5/16"), (5, "⁵\u{2044}₁₆")]
  var numbers = wholes + fractions
  for (whole, digits) in wholes[..2] {
    for (part, fraction) in fractions {
      for gap in ["", " ", "-", " - ", "\u{a0}", "–"] {
        // With nothing between them, 1 and 1/2 would be eleven halves.
        if gap.is_empty() and fraction[0].is_digit() { continue }
        numbers.push((whole + part, "{digits}{gap}{fraction}"))
      }
    }
  }

  numbers
}

test "a number finds the same number, however either is written, and no other" {
  set_time_limit(2m)
  (before, after) = each(("", " Dowel"), ("1x", " Oak"), ("", " x 4 Oak"), ("Oak ", ""))
  (numbers, is_same) = (numbers_as_written(), each(false, true))
  for (stocked, name) in numbers {
    yard = yard_of(["{before}{name}{after}"])
    for (_, typed) in numbers.filter(it => (it.0 == stocked) == is_same) {
      expect yard.lumber_matching("{before}{typed}{after}")
        == if is_same { yard.lumber.keys() } else { [] }
    }
  }
}

test "a number that's cut short anywhere finds nothing" {
  for (_, number) in numbers_as_written() {
    yard = yard_of(["{number} Dowel"])
    for (end, _) in unicode.char_indices(number) {
      if end > 0 {
        expect (number, yard.lumber_matching("{number[..end]} Dowel")) == (number, [])
      }
    }
  }
}

test "one number of a name doesn't stand for two that were typed" {
  expect sample.yard().lumber_matching(each("1x 1 oak", "2 2 fir", "2x4 2 t")) == []
}

test "only a whole number takes the fraction after it" {
  yard = yard_of(["4/4 1/4-sawn Oak", "2x4 2/Btr Fir", "1.5 3/4 Trim"])
  expect ["4/4 oak", "2x4 fir", "1.5 trim"].map(it => yard.resolve(it)) == yard.lumber.keys()
}

test "a yard that already has a size in two spellings can still be asked for either" {
  yard = yard_of(["1x1-1/2 Ash", "1x1 1/2 Ash"])
  for name, _ in yard.lumber {
    expect yard.resolve(name) == name and yard.lumber_matching(name)[0] == name
  }
}

test "a type isn't listed again with its fraction written another way" {
  yard = yard_of(["1x1 1/2 Ash"])
  expect yard.has_lumber_like(each("1x1-1/2 Ash", "1x1½ ash"))
    and not yard.has_lumber_like("1x1 Ash")
}

test "a size that's followed by a fraction takes it in, so a thickness has to come first" {
  yard = yard_of(["4x8 3/4 Plywood", "Plywood 3/4 4x8"])
  expect yard.lumber_matching("4x8") == ["Plywood 3/4 4x8"]
}
