// Exact fractions of any size.
import big { Integer }
import ./rational { Rational }

// Arithmetic doesn't cancel common factors, since a network is too shallow for that to pay. So `==`
// compares values only after `reduced`, and `equals` always does.
pub type Fraction { pub readonly top: Integer, pub readonly bottom: Integer }
  where is_above_zero(bottom)

pub type Positive = Fraction where it.is_positive()

fn is_above_zero(n: Integer) -> Bool {
  claim result == (n.value() > 0)

  not n.negative and not n.is_zero()
}

pub spec fn Fraction.value(self) -> Rational {
  Rational { top: @top.value(), bottom: @bottom.value() }
}

pub fn Fraction.new(top: Int, bottom: Int = 1) -> Fraction {
  require bottom > 0
  claim result.value() == Rational { top, bottom }

  Fraction { top: Integer.from_int(top), bottom: Integer.from_int(bottom) }
}

pub fn Fraction.whole(take n: Integer) -> Fraction {
  Fraction { top: n, bottom: Integer.from_int(1) }
}

pub fn Fraction.power_of_ten(exponent: Int) -> Fraction {
  power = Fraction.whole(Integer.from_int(10).pow(exponent.abs()))
  if exponent < 0 { power.reciprocal() } else { power }
}

pub fn Fraction.is_positive(self) -> Bool {
  claim result == @value().is_positive()

  is_above_zero(@top)
}

pub fn Fraction.plus(self, other: Fraction) -> Fraction {
  claim result.value() == @value().plus(other.value())

  Fraction {
    top: @top.mul(other.bottom).add(other.top.mul(@bottom)),
    bottom: @bottom.mul(other.bottom),
  }
}

pub fn Fraction.minus(self, other: Fraction) -> Fraction {
  claim result.value() == @value().minus(other.value())

  Fraction {
    top: @top.mul(other.bottom).sub(other.top.mul(@bottom)),
    bottom: @bottom.mul(other.bottom),
  }
}

pub fn Fraction.times(self, other: Fraction) -> Fraction {
  claim result.value() == @value().times(other.value())

  Fraction { top: @top.mul(other.top), bottom: @bottom.mul(other.bottom) }
}

pub fn Fraction.over(self, divisor: Positive) -> Fraction {
  claim result.value() == @value().over(divisor.value())

  Fraction { top: @top.mul(divisor.bottom), bottom: @bottom.mul(divisor.top) }
}

pub fn Fraction.reciprocal(self) -> Fraction {
  require @is_positive()
  claim result.value() == rational.whole(1).over(@value())

  Fraction { top: @bottom, bottom: @top }
}

// Returns -1, 0 or 1, as this fraction is less than, equal to or greater than `other`.
fn Fraction.compare(self, other: Fraction) -> Int {
  @top.mul(other.bottom).compare(other.top.mul(@bottom))
}

pub fn Fraction.is_below(self, other: Fraction) -> Bool {
  claim result == not other.value().is_at_most(@value())

  @compare(other) < 0
}

pub fn Fraction.is_at_most(self, other: Fraction) -> Bool {
  claim result == @value().is_at_most(other.value())

  @compare(other) <= 0
}

pub fn Fraction.equals(self, other: Fraction) -> Bool {
  claim result == @value().equals(other.value())

  @compare(other) == 0
}

pub fn larger(a: Fraction, b: Fraction) -> Fraction {
  claim result == a or result == b
  claim a.value().is_at_most(result.value()) and b.value().is_at_most(result.value())

  if a.is_below(b) { b } else { a }
}

// Returns the same value in its lowest terms.
pub fn Fraction.reduced(self) -> Fraction {
  common = @top.magnitude.gcd(@bottom.magnitude).to_integer()
  Fraction { top: divide(@top, common, :down), bottom: divide(@bottom, common, :down) }
}

pub fn Fraction.rounded(self, rounding: Round) -> Integer { divide(@top, @bottom, rounding) }

fn divide(n: Integer, divisor: Integer, rounding: Round) -> Integer {
  n.div_rounded(divisor, rounding) else panic("a denominator and its factors aren't zero")
}

// Returns the nearest float.
pub fn Fraction.to_float(self) -> F64 {
  @top.divide_to_float(@bottom) else panic("input is limited to what floats can hold")
}
