import ./helpers { ideal, one, parallel, part, room, series }

fn runs_between(bounds: Bounds, low: Fraction, high: Fraction) -> Bool {
  bounds.low.equals(low) and bounds.high.equals(high)
}

test "drift counts from 25 °C to the further end of the range, on top of the tolerance" {
  (coldest, hottest) = each((0, 75), (-25, 30), (75, 75), (-25, -25), (60, 75))
  bounds = of_part(part("10k 1% 200ppm"), Temperatures { coldest, hottest })
  expect runs_between(bounds, Fraction(9801), Fraction(10_201))
}

test "a part that could drift to nothing has no bounds" {
  expect has_bounds(part("1k 1% 10000ppm"), Temperatures { coldest: 0, hottest: 124 })
  expect not has_bounds(part("1k 1% 10000ppm"), Temperatures { coldest: 0, hottest: 125 })
}

test "a network's extremes" {
  network = series(one("100 10% 0ppm"), parallel(one("200 50% 0ppm"), ideal("100")))
  expect runs_between(of_network(network, room), Fraction(140), Fraction(185))
}

test "a divider's legs stray in opposite directions" {
  circuit = Circuit.divider(one("3k 10% 0ppm"), one("1k 10% 0ppm"))
  expect runs_between(of_circuit(circuit, room), Fraction(9, 42), Fraction(11, 38))
}

test "the error is that of the further extreme, wherever the target is" {
  (target, top, bottom) = each((100, 1, 10), (105, 15, 105), (95, 15, 95), (50, 6, 5), (900, 9, 10))
  bounds = Bounds { low: Fraction(90), high: Fraction(110) }
  expect bounds.error_from(Fraction(target)).equals(Fraction(top, bottom))
}
