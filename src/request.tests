import ./helpers { ideal, one, parallel, request_for, series }

test "a network meets the target only if both extremes do" {
  (line, is_met) = each(
    ("1000 1% 0ppm", true),
    ("1000 1.000000000000000001% 0ppm", false),
    ("1005 0.5% 0ppm", false),
    ("995 0.6% 0ppm", false),
    ("995 0.5% 0ppm", true),
  )
  expect request_for(:resistance(Fraction(1000))).is_met_by(:resistor(one(line))) == is_met
}

test "a circuit may use all of a part, but no more, counting both legs of a divider" {
  request = request_for(:ratio(Fraction(1, 2), none))
  drawer = stock.parse("1k 0% 0ppm 2\n2k 0% 0ppm 1")
  (a, b) = (ideal("1k"), ideal("2k"))
  expect request.allows(:divider(series(a, a), b), drawer)
  expect not request.allows(:divider(series(a, a), a), drawer)
  expect not request.allows(:divider(b, b), drawer)
  expect not request.allows(:divider(a, ideal("3k")), drawer)
}

test "a rating has to hold at the worst case, and not just at the nominal value" {
  request = Request { ..request_for(:resistance(Fraction(100))), load: :volts(Fraction(5)) }
  drawer = stock.parse("100 0% 0ppm 1/4W 1\n100 1% 0ppm 1/4W 1\n200 1% 0ppm 1/4W 2")
  half = one("200 1% 0ppm 1/4W")
  expect request.allows(:resistor(one("100 0% 0ppm 1/4W")), drawer)
  expect not request.allows(:resistor(one("100 1% 0ppm 1/4W")), drawer)
  expect request.allows(:resistor(parallel(half, half)), drawer)
}

test "both extremes of a divider's total have to be in its range" {
  (low, high, is_allowed) = each((1980, 2020, true), (1981, 9999, false), (1, 2019, false))
  total = Bounds { low: Fraction(low), high: Fraction(high) }
  leg = one("1k 1% 0ppm")
  request = request_for(:ratio(Fraction(1, 2), total))
  expect request.allows(:divider(leg, leg), stock.parse("1k 1% 0ppm 2")) == is_allowed
}

test "a circuit has to be of the kind that was asked for, and have no more parts than allowed" {
  (drawer, a) = (stock.parse("1k 0% 0ppm 9"), ideal("1k"))
  resistance = Request { ..request_for(:resistance(Fraction(1, 2))), max_parts: 2 }
  ratio = Request { ..resistance, target: :ratio(Fraction(1, 2), none) }
  circuits = [
    Circuit.resistor(series(a, a)),
    :divider(a, a),
    :resistor(series(a, series(a, a))),
    :divider(a, series(a, a)),
  ]
  expect circuits.map(circuit => resistance.allows(circuit, drawer)) == [true, false, false, false]
  expect circuits.map(circuit => ratio.allows(circuit, drawer)) == [false, true, false, false]
}
