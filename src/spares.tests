type Count = Int where 0 <= it <= 4_000_000
type Tenths = Int where 0 <= it <= 1000

test "spares are the fewest whole parts that make up the share" (count: Count, tenths: Tenths) {
  spares = spares_for(count, Fraction(tenths, 1000))
  expect 1000 * (spares - 1) < count * tenths <= 1000 * spares
}

// In floats, 100 × 0.07 is just above 7.
expect spares_for(100, Fraction(7, 100)) == 7
expect spares_for(101, Fraction(7, 100)) == 8
expect spares_for(3, Fraction(1, 3)) == 1
expect spares_for(1, Fraction.power_of_ten(-32)) == 1
expect spares_for(0, Fraction(1)) == 0
expect spares_for(9, Fraction(0)) == 0
expect spares_for(Int.max_value(), Fraction(1)) == Int.max_value()
