import ./helpers { every_network, ideal, one, parallel, part, room, series }

fn worst_watts(network: Network, load: Load) -> List<Fraction> {
  worst_heat(network, load, room).map(heat => heat.watts.reduced())
}

test "parts share a voltage or a current by Ohm's law" {
  network = series(ideal("2"), parallel(ideal("3"), ideal("6")))
  load = each(Load.volts(Fraction(12)), Load.amps(Fraction(3)))
  expect worst_watts(network, load) == [Fraction(18), Fraction(12), Fraction(6)]
}

test "a part is hottest when it's low under a voltage, and high under a current" {
  expect worst_watts(one("100 20% 0ppm"), :volts(Fraction(40))) == [Fraction(20)]
  expect worst_watts(one("100 20% 0ppm"), :amps(Fraction(2))) == [Fraction(480)]
}

test "the worst case can be between a part's extremes" {
  network = series(one("100 20% 0ppm"), ideal("100"))
  expect worst_watts(network, :volts(Fraction(20)))[0] == Fraction(1)
}

test "a part may reach its rating but not pass it, and one with no rating has no limit" {
  expect Heat { part: part("1k 1% 0ppm 1W"), watts: Fraction(1) }.is_within_rating()
  expect not Heat { part: part("1k 1% 0ppm 1W"), watts: Fraction(1001, 1000) }.is_within_rating()
  expect Heat { part: part("1k 1% 0ppm"), watts: Fraction(1001) }.is_within_rating()
}

// A plain model, which solves a network whose parts have the resistances in `values`.
fn ohms_of(network: Network, values: [F64]) -> F64 {
  :joined(join, first, second) = network else return values[0]
  a = ohms_of(first, values)
  b = ohms_of(second, values[first.parts().size..])
  if join == :series { a + b } else { a * b / (a + b) }
}

fn watts_of(network: Network, values: [F64], volts: F64) -> List<F64> {
  :joined(join, first, second) = network else return [volts * volts / values[0]]
  rest = values[first.parts().size..]
  a = ohms_of(first, values)
  b = ohms_of(second, rest)
  if join == :parallel {
    return watts_of(first, values, volts) + watts_of(second, rest, volts)
  }

  watts_of(first, values, volts * a / (a + b)) + watts_of(second, rest, volts * b / (a + b))
}

// Tries five values for each part, in every combination.
fn most_watts_seen(network: Network, is_voltage: Bool) -> List<F64> {
  parts = network.parts()
  var most = List.filled(parts.size, 0.0)
  for trial in 0..5.pow(parts.size) {
    values = List.filled_by(parts.size, i => {
      step = F64(trial / 5.pow(i) % 5 - 2) / 2.0
      parts[i].ohms.to_float() * (1.0 + step * parts[i].tolerance.to_float())
    })

    volts = if is_voltage { 7.0 } else { 7.0 * ohms_of(network, values) }
    for i, seen in watts_of(network, values, volts) { most[i] = max(most[i], seen) }
  }

  most
}

type NetworkSize = Int where 1 <= it <= 4

test "no choice of values passes the worst case, and one comes close" (
  size: NetworkSize,
  choice: u16,
  is_voltage: Bool,
) {
  networks = every_network([part("10 20% 0ppm"), part("22 10% 0ppm")], size)
  network = networks[Int(choice) % networks.size]
  worst = worst_watts(network, if is_voltage { :volts(Fraction(7)) } else { :amps(Fraction(7)) })
  for i, seen in most_watts_seen(network, is_voltage) {
    // Steps of a tenth of a part's value miss the peak by under 0.1%. The rest is float rounding.
    expect 0.999 <= seen / worst[i].to_float() <= 1.0 + 1e-12
  }
}
