import ./reader { read_number }

fn reads_as(parsed: Fraction?, top: Int, bottom: Int = 1) -> Bool {
  parsed is some(number) and number.equals(Fraction(top, bottom))
}

test "a resistance can be written in any of the usual ways" {
  spelling = each("4700", "4.7k", "4k7", "4K7", "4.7kΩ", "4k7ohm", "4700R", ".0047M", "4700.")
  expect reads_as(parse_ohms(spelling), 4700)
}

test "small resistances" {
  expect reads_as(parse_ohms(each("0.22", "R22", "0R22", "220m", "220000µ", "220000u")), 22, 100)
}

test "what isn't a resistance is refused" {
  text =
    each("", ".", "k", "R", "-1", "+1", "4.7k7", "4kk", "1e3", "1/0", "1/2/3", "4,7", "5V", "é")
  expect parse_ohms(text) is none
}

test "a number has at most 30 digits" {
  expect parse_ohms("9".repeat(30)) is not none
  expect parse_ohms("9".repeat(31)) is none
  expect parse_number("{"9".repeat(16)}/{"9".repeat(15)}") is none
}

expect reads_as(parse_quantity("1/4W", "W"), 1, 4)
expect reads_as(parse_quantity("250mW", "W"), 1, 4)
expect parse_quantity("250m", "W") is none
expect reads_as(parse_number("3.3/5"), 66, 100)
expect reads_as(parse_percent("0.1%"), 1, 1000)
expect parse_percent("1") is none
expect reads_as(parse_ppm("100ppm"), 1, 10_000)

expect quantity(Fraction(4700), "Ω", :as_given) == "4.7kΩ"
expect quantity(Fraction(100), "", :as_given) == "100"
expect quantity(Fraction(1, 4), "W", :nearest) == "250mW"
expect quantity(Fraction(1, 2_000_000_000), "W", :nearest) == "0.0005µW"
expect quantity(Fraction.power_of_ten(13), "Ω", :nearest) == "10000GΩ"
expect percent(Fraction(0), :upper_bound) == "0%"
expect percent(Fraction(1, 3), :lower_bound) == "33.3333%"
expect percent(Fraction(1, 3), :upper_bound) == "33.3334%"
expect ppm(Fraction(25, 1_000_000)) == "25ppm"
expect quantity(Fraction(2, 6), "W", :as_given) == "1/3W"
expect percent(Fraction(1, 300), :as_given) == "1/3%"

type Natural = Int where it >= 1

test "a printed bound is still a bound, and a close one" (top: Natural, bottom: Natural) {
  ohms = Fraction(top, bottom)
  low = parse_ohms(quantity(ohms, "Ω", :lower_bound)) else panic("it was just written")
  high = parse_ohms(quantity(ohms, "Ω", :upper_bound)) else panic("it was just written")
  expect low.is_at_most(ohms) and ohms.is_at_most(high)
  expect high.minus(low).is_at_most(ohms.times(Fraction(1, 100_000)))
}

type Exponent = Int where -40 <= it <= 40

test "a ratio's bounds are rounded outward too, at any scale" (
  digits: Natural,
  exponent: Exponent,
  nudge: i8,
) {
  scale = Fraction.power_of_ten(exponent)
  number = Fraction(digits).plus(Fraction(nudge, 1_000_000_000)).times(scale)
  (low, high) =
    (read_number(decimal(number, :lower_bound)), read_number(decimal(number, :upper_bound)))
  expect low.is_at_most(number) and number.is_at_most(high)
  expect high.minus(low).is_at_most(number.times(Fraction(1, 100_000)))
}

test "no text makes the reader panic" (text: Text) { _ = parse_ohms(text) }
