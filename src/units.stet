// Reads and writes numbers as circuit designers do, such as 4k7, 1/4W and 0.1%.
import big { Integer }
import ./fraction { Fraction }

// The search estimates with floats, and this keeps all of its products well inside their range.
pub const max_digits = 30

const number_chars = ascii_set("0123456789./")

// Where two prefixes have the same exponent, the first is the one that's printed.
table Prefix | symbol: Str | exponent: Int {
  giga       | "G"         | 9
  mega       | "M"         | 6
  kilo       | "k"         | 3
  upper_kilo | "K"         | 3
  milli      | "m"         | -3
  micro      | "µ"         | -6
  greek_mu   | "\u{3bc}"   | -6
  ascii_mu   | "u"         | -6
}

// Reads digits with an optional decimal point. There's no sign, so the result is never negative.
fn parse_decimal(text: Str) -> Fraction? {
  (whole, after_point) = text.cut('.')
  places = after_point else ""
  digits = try big.Nat.parse_decimal("{whole}{places}", max_digits)
  Fraction.whole(digits.to_integer()).times(Fraction.power_of_ten(-places.size))
}

// Reads a decimal, or one decimal over another, such as 3.3/5.
pub fn parse_number(text: Str) -> Fraction? {
  (top, some(bottom)) = text.cut('/') else return parse_decimal(text)
  if text.bytes.count(byte => byte.is_digit()) > max_digits { return none }
  divisor = try parse_decimal(bottom)
  if not divisor.is_positive() { return none }
  dividend = try parse_decimal(top)
  dividend.over(divisor)
}

// Reads a number whose `mark` either follows it or stands for its decimal point, as in 4.7k and
// 4k7.
fn parse_marked(text: Str, mark: Str) -> Fraction? {
  at = text.bytes.skip(0, number_chars)
  places = try text[at..].strip_prefix(mark)
  if places.is_empty() { parse_number(text[..at]) } else { parse_decimal("{text[..at]}.{places}") }
}

fn parse_prefixed(text: Str) -> Fraction? {
  for prefix in Prefix.all {
    if parse_marked(text, prefix.symbol) is some(number) {
      return number.times(Fraction.power_of_ten(prefix.exponent))
    }
  }

  parse_number(text)
}

// Reads a quantity that has to end with its unit, such as 250mW.
pub fn parse_quantity(text: Str, unit: Str) -> Fraction? {
  parse_prefixed(try text.strip_suffix(unit))
}

// Reads a resistance, whose unit may be left out or written as the R in 4R7.
pub fn parse_ohms(text: Str) -> Fraction? {
  for unit in ["", "Ω", "\u{2126}", "ohm", "ohms"] {
    if parse_quantity(text, unit) is some(ohms) { return ohms }
  }

  parse_marked(text, "R")
}

// Reads 5% as 0.05.
pub fn parse_percent(text: Str) -> Fraction? {
  number = try parse_number(try text.strip_suffix("%"))
  number.times(Fraction(1, 100))
}

// Reads 100ppm as 0.0001.
pub fn parse_ppm(text: Str) -> Fraction? {
  number = try parse_number(try text.strip_suffix("ppm"))
  number.times(Fraction(1, 1_000_000))
}

// How a number is rounded for printing. A bound is rounded outward, so that it's still a bound.
pub table Precision | digits: Int | rounding: Round {
  as_given          | 30          | :half_even
  nearest           | 6           | :half_even
  lower_bound       | 6           | :floor
  upper_bound       | 6           | :ceiling
}

// Returns the exponent of the greatest power of ten that isn't above `number`, or 0 for zero.
fn magnitude(number: Fraction) -> Int {
  if not number.is_positive() { return 0 }
  guess = number.top.decimal().size - number.bottom.decimal().size
  if number.is_below(Fraction.power_of_ten(guess)) { guess - 1 } else { guess }
}

// Whether a decimal of at most 30 significant digits equals `number`.
fn has_exact_decimal(number: Fraction) -> Bool {
  scaled = number.times(Fraction.power_of_ten(Precision.as_given.digits - 1 - magnitude(number)))
  scaled.equals(Fraction.whole(scaled.rounded(:floor)))
}

// A figure from the stock list is never rounded, or two parts could get the same name. So this
// writes one such as 1/3 as a fraction, and returns none where a decimal will do.
fn as_fraction(number: Fraction, precision: Precision) -> Text? {
  if precision != :as_given or has_exact_decimal(number) { return none }
  lowest = number.reduced()
  "{lowest.top}/{lowest.bottom}"
}

// Writes a number that isn't negative as a decimal, with no zeros after its last decimal place.
pub fn decimal(number: Fraction, precision: Precision) -> Text {
  if as_fraction(number, precision) is some(text) { return text }
  places = max(precision.digits - 1 - magnitude(number), 0)
  scaled = number.times(Fraction.power_of_ten(places)).rounded(precision.rounding)
  var digits = scaled.decimal().pad_start(places + 1, '0')
  digits.insert(digits.size - places, ".")
  while digits.ends_with("0") { _ = digits.pop() }
  digits.trim_suffix(".")
}

// Writes a number with the prefix that suits it, such as 4.7k or 250mW.
pub fn quantity(number: Fraction, unit: Str, precision: Precision) -> Text {
  if as_fraction(number, precision) is some(text) { return "{text}{unit}" }
  exponent = magnitude(number).round_down(3).clamp(Prefix.micro.exponent, Prefix.giga.exponent)
  symbol = Prefix.all.first_where(prefix => prefix.exponent == exponent)?.symbol else ""
  "{decimal(number.times(Fraction.power_of_ten(-exponent)), precision)}{symbol}{unit}"
}

pub fn percent(share: Fraction, precision: Precision) -> Text {
  "{decimal(share.times(Fraction(100)), precision)}%"
}

// Has `write` give a number in full, or else round it, after a word that says so.
pub fn exact_or_about(number: Fraction, write: fn(Fraction, Precision) -> Text) -> Text {
  if has_exact_decimal(number) {
    write(number, :as_given)
  } else {
    "about {write(number, :nearest)}"
  }
}

pub fn ppm(share: Fraction) -> Text { "{decimal(share.times(Fraction(1_000_000)), :as_given)}ppm" }
