import ./helpers { every_divider, every_network, every_resistor, ideal, parallel, part, series }
import ./model

fn count_distinct(networks: [Network]) -> Int {
  var distinct = List<Network>()
  for network in networks {
    if not distinct.any(seen => seen.is_rearrangement_of(network)) { distinct.push(network) }
  }

  distinct.size
}

// The expected counts are MacMahon's, from the sequences A000084 and A006351 in the OEIS.
test "equal parts make 1, 2, 4 and 10 networks" {
  (size, expected) = each((1, 1), (2, 2), (3, 4), (4, 10))
  expect count_distinct(every_network([part("1k 1% 0ppm")], size)) == expected
}

test "different parts make 1, 2, 8 and 52 networks" {
  (size, expected) = each((1, 1), (2, 2), (3, 8), (4, 52))
  parts = List.filled_by(size, i => part("{i + 1}k 1% 0ppm"))
  networks = every_network(parts, size).filter(each => Set.of(each.parts()).size == size)
  expect count_distinct(networks) == expected
}

test "order and brackets don't matter, but where a part sits does" {
  (a, b, c) = (ideal("1"), ideal("2"), ideal("3"))
  expect series(a, series(b, c)).is_rearrangement_of(series(series(c, a), b))
  expect series(a, parallel(b, c)).is_rearrangement_of(series(parallel(c, b), a))
  expect not series(a, parallel(b, c)).is_rearrangement_of(series(b, parallel(a, c)))
  expect not series(a, series(a, b)).is_rearrangement_of(series(a, series(b, b)))
  expect not series(a, b).is_rearrangement_of(series(a, series(b, c)))
}

test "a divider's legs are compared separately" {
  (a, b, c) = (ideal("1"), ideal("2"), ideal("3"))
  divider = Circuit.divider(series(a, b), c)
  expect divider.is_rearrangement_of(:divider(series(b, a), c))
  expect not divider.is_rearrangement_of(:divider(a, series(b, c)))
  expect not divider.is_rearrangement_of(:divider(c, series(a, b)))
}

test "every circuit is a rearrangement of those that the model wires alike, and of no other" {
  set_time_limit(120s)

  // Each differs from the first in one figure.
  parts = [part("1k 1% 0ppm"), part("1k 2% 0ppm"), part("1k 1% 5ppm"), part("1k 1% 0ppm 1W")]
  var first_of_each = Map<List<Text>, Circuit>()
  for size in 1..=4 {
    for circuit in every_resistor(parts, size) + every_divider(parts, size) {
      first = first_of_each.get_or_insert(model.wiring_of(circuit), circuit)
      expect circuit.is_rearrangement_of(first) and first.is_rearrangement_of(circuit)
    }
  }

  distinct = first_of_each.values()
  for circuit in distinct {
    expect distinct.count(other => circuit.is_rearrangement_of(other)) == 1
  }
}
