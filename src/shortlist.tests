import ./helpers { ideal, parallel, request_for, series }

const drawer = stock.parse("500 0% 0ppm 2\n900 0% 0ppm 1\n1k 0% 0ppm 1\n1k1 0% 0ppm 1")
const for_1k = request_for(:resistance(Fraction(1000)))

test "circuits rank by error, then by fewer parts, then by higher resistance" {
  ranked = [ideal("1k"), series(ideal("500"), ideal("500")), ideal("1k1"), ideal("900")]
  (first, step) = (each(0..4), each(1, 3))
  var list = Shortlist(drawer, for_1k, 3)
  for i in 0..4 { _ = list.offer(:resistor(ranked[(first + i * step) % 4])) }
  expect list.best.map(kept => kept.circuit.whole()) == ranked[..3]
  expect list.cutoff() is some(last) and last.error.equals(Fraction(1, 10))
  expect list.offer(:resistor(ranked[3])) == :outranked
}

test "a rearrangement, or a circuit that isn't allowed, takes no place" {
  var list = Shortlist(drawer, for_1k, 2)
  expect list.offer(:resistor(parallel(ideal("900"), ideal("1k")))) == :kept
  expect list.offer(:resistor(parallel(ideal("1k"), ideal("900")))) == :repeated
  expect list.offer(:resistor(parallel(ideal("1k"), ideal("1k")))) == :not_allowed
  expect list.best.size == 1 and list.cutoff() is none
}
