type Top = Int where -1000 <= it <= 1000
type Bottom = Int where 1 <= it <= 1000

test "tenths add up exactly" {
  expect Fraction(1, 10).plus(Fraction(2, 10)).equals(Fraction(3, 10))
}

test "subtracting undoes adding, and dividing undoes multiplying" (a: Top, b: Bottom, c: Bottom) {
  x = Fraction(a, b)
  y = Fraction(c, b + 1)
  expect x.plus(y).minus(y).reduced() == x.reduced()
  expect x.times(y).over(y).reduced() == x.reduced()
  expect x.is_below(x.plus(y)) and larger(x.minus(y), x) == x
}

test "a difference that floats can't see is kept" {
  nearly_one = Fraction(1).minus(Fraction.power_of_ten(-40))
  expect nearly_one.to_float() == 1.0 and nearly_one.is_below(Fraction(1))
}

expect Fraction(7, 2).rounded(:floor) == Integer.from_int(3)
expect Fraction(7, 2).rounded(:ceiling) == Integer.from_int(4)
expect Fraction(0, 5).reduced() == Fraction(0)
