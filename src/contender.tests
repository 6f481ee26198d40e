import ./helpers { one, request_for, series }
import ./power { Load }
import ./request { Request }

// Returns the contender against four parts that have `error`, for 1k at 25 °C.
fn contender_in(lines: [Text], error: Fraction, load: Load? = none) -> Circuit? {
  drawer = stock.parse(lines.join("\n"))
  request = Request { ..request_for(:resistance(Fraction(1000))), load }
  space = Space(drawer, request, 4)
  half = series(one("250 1% 0ppm"), one("250 1% 0ppm"))
  find(Suggestion { circuit: :resistor(series(half, half)), error }, space)
}

test "a tie with the larger circuit is no win, but one that floats can't see is" {
  error = Fraction(1, 10_000)
  lines: List<Text> = ["1k 5% 0ppm 1"]
  expect contender_in(lines, error) is none
  expect contender_in(lines, error.plus(Fraction.power_of_ten(-25))) == :resistor(one("1k 5% 0ppm"))
}

// At 0.5%, the 996 and 15.92 + 980 both go down to 991.02.
test "fewer parts only win an exact tie" {
  (small, size) = each(("15.92", 1), ("15.92000000000000000001", 2))
  lines: List<Text> = ["996 5% 0ppm 1", "{small} 0% 0ppm 1", "980 5% 0ppm 1"]
  expect contender_in(lines, Fraction(1, 100))?.parts().size == size
}

test "the part to buy may be any of three" {
  (a, b, c) = each(("20%", "0%", "0%"), ("0%", "20%", "0%"), ("0%", "0%", "20%"))
  lines: List<Text> = ["200 {a} 0ppm 1", "300 {b} 0ppm 1", "500 {c} 0ppm 1"]
  expect contender_in(lines, Fraction(1, 100))?.parts().size == 3
}

// At 1 A, the part takes up to 1,050 W as it's stocked, and 1,005 W once it's tightened.
test "a circuit has to keep its ratings as it's stocked, however narrowly it misses" {
  (rating, is_found) = each(("1050", true), ("1049.99999999999999999999", false))
  found = contender_in(["1k 5% 0ppm {rating}W 1"], Fraction(1, 100), :amps(Fraction(1)))
  expect (found is not none) == is_found
}

// At 25 °C the drift doesn't matter, and each half takes up to 525 W.
test "a circuit is built from those of its lookalikes that are strong enough" {
  (count, is_found) = each((1, false), (2, true))
  lines: List<Text> = ["500 5% 0ppm 524W 2", "500 5% 10ppm 525W {count}"]
  found = contender_in(lines, Fraction(4, 100), :amps(Fraction(1)))
  half = one("500 5% 10ppm 525W")
  expect found == if is_found { Circuit.resistor(series(half, half)) } else { none }
}

test "a lookalike that misses its rating too narrowly for floats gives way to the next" {
  lines: List<Text> = ["1k 5% 0ppm 1049.99999999999999999999W 1", "1k 5% 10ppm 1050W 1"]
  expect contender_in(lines, Fraction(1, 100), :amps(Fraction(1)))
    == :resistor(one("1k 5% 10ppm 1050W"))
}
