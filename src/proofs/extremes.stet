// Why the bounds are no wider than they have to be: some real parts reach each end.
part of bounds

// The share by which `x` is above `base`.
spec fn excess(x: Rational, base: Rational) -> Rational {
  require base.is_positive()

  x.over(base).minus(whole(1))
}

proof fn excess_is_within(x: Rational, base: Rational, limit: Rational) {
  require x.is_positive(), base.is_positive()
  require x.is_between(base.times(whole(1).minus(limit)), base.times(whole(1).plus(limit)))
  claim excess(x, base).is_within(limit)
  claim whole(1).plus(excess(x, base)).is_positive()
  claim base.times(whole(1).plus(excess(x, base))).equals(x)
}

proof fn sample_exists(
  part: Part,
  temperatures: Temperatures,
  deviation: Rational,
  drift: Rational,
) {
  spec degrees = max(25 - temperatures.coldest, temperatures.hottest - 25)

  require deviation.is_within(part.tolerance.value()), whole(1).plus(deviation).is_positive()
  require drift.is_within(part.drift.value().times(whole(degrees))),
    whole(1).plus(drift).is_positive()

  spec made = part.ohms.value().times(whole(1).plus(deviation))
  claim can_have_ohms(:part(part), temperatures, made.times(whole(1).plus(drift)))

  // It's at the end of the range that's further from 25 °C.
  is_hot = degrees == temperatures.hottest - 25
  celsius = whole(if is_hot { temperatures.hottest } else { temperatures.coldest })
  coefficient = Rational {
    top: if is_hot { drift.top } else { -drift.top },
    bottom: drift.bottom * max(degrees, 1),
  }

  prove coefficient.times(celsius.minus(whole(25))).equals(drift)
  prove coefficient.is_within(part.drift.value())
  sample = Sample { part, deviation, coefficient, celsius }
  rational.factors_regroup(made, whole(1), whole(1).plus(sample.drift()), whole(1).plus(drift))
  prove Built.resistor(sample).is_of(:part(part), temperatures)
}

proof fn equal_ohms_can_be_had(
  network: Network,
  temperatures: Temperatures,
  a: Rational,
  b: Rational,
) {
  require can_have_ohms(network, temperatures, a), a.equals(b)
  claim can_have_ohms(network, temperatures, b)
}

// The tolerance takes the part as near to `x` as it can, and drift takes it the rest of the way.
proof fn part_can_have(x: Rational, part: Part, temperatures: Temperatures, drift: Rational) {
  spec nominal = part.ohms.value()
  spec low = nominal.times(whole(1).minus(part.tolerance.value()))
  spec high = nominal.times(whole(1).plus(part.tolerance.value()))

  require drift
    == part.drift.value().times(whole(max(25 - temperatures.coldest, temperatures.hottest - 25)))
  require x.is_positive()
  require x.is_between(low.times(whole(1).minus(drift)), high.times(whole(1).plus(drift)))

  claim can_have_ohms(:part(part), temperatures, x)

  made = if x.is_at_most(low) { low } else if high.is_at_most(x) { high } else { x }
  prove drift.top >= 0
  prove low.is_positive() and low.is_at_most(high)
  prove made.is_between(low, high)
  prove made.is_between(made.times(whole(1).minus(drift)), made.times(whole(1).plus(drift)))
  prove made.times(whole(1).minus(drift)).is_at_most(x)
  prove x.is_at_most(made.times(whole(1).plus(drift)))
  excess_is_within(made, nominal, part.tolerance.value())
  excess_is_within(x, made, drift)
  sample_exists(part, temperatures, excess(made, nominal), excess(x, made))
  (before, growth) =
    (nominal.times(whole(1).plus(excess(made, nominal))), whole(1).plus(excess(x, made)))
  rational.product_grows(before, growth, made, growth)
  rational.product_grows(made, growth, before, growth)
  rational.equality_is_transitive(before.times(growth), made.times(growth), x)
  equal_ohms_can_be_had(:part(part), temperatures, before.times(growth), x)
}

proof fn joined_can_have(
  join: Join,
  first: Network,
  second: Network,
  temperatures: Temperatures,
  x: Rational,
  y: Rational,
  both: Rational,
) {
  require x.is_positive(), can_have_ohms(first, temperatures, x)
  require y.is_positive(), can_have_ohms(second, temperatures, y)
  require both.equals(joined_ohms(join, x, y))
  claim can_have_ohms(:joined(join, first, second), temperatures, both)

  prove every a: Built, b: Built {
    if a.is_of(first, temperatures)
        and a.ohms().equals(x)
        and b.is_of(second, temperatures)
        and b.ohms().equals(y) {
      can_have_ohms(:joined(join, first, second), temperatures, both)
    }
  } by {
    built = Built.joined(join, a, b)
    joined_ohms_grow(join, a.ohms(), b.ohms(), x, y)
    joined_ohms_grow(join, x, y, a.ohms(), b.ohms())
    rational.equality_is_transitive(built.ohms(), joined_ohms(join, x, y), both)
    prove built.is_of(:joined(join, first, second), temperatures)
  }
}

proof fn divider_can_read(
  top: Network,
  bottom: Network,
  temperatures: Temperatures,
  x: Rational,
  y: Rational,
  share: Rational,
) {
  require x.is_positive(), can_have_ohms(top, temperatures, x)
  require y.is_positive(), can_have_ohms(bottom, temperatures, y)
  require share.equals(divider_ratio(x, y))
  claim can_read(:divider(top, bottom), temperatures, share)

  prove every a: Built, b: Built {
    if a.is_of(top, temperatures)
        and a.ohms().equals(x)
        and b.is_of(bottom, temperatures)
        and b.ohms().equals(y) {
      can_read(:divider(top, bottom), temperatures, share)
    }
  } by {
    built = Built.joined(:series, a, b)
    ratio_grows(a.ohms(), b.ohms(), x, y)
    ratio_grows(x, y, a.ohms(), b.ohms())
    rational.equality_is_transitive(
      built.value_as(:divider(top, bottom)),
      divider_ratio(x, y),
      share,
    )
  }
}

proof fn ends_are_in_order(part: Part, drift: Rational) {
  spec nominal = part.ohms.value()
  spec tolerance = part.tolerance.value()

  require drift.top >= 0, not whole(1).is_at_most(drift)

  claim nominal
    .times(whole(1).minus(tolerance))
    .times(whole(1).minus(drift))
    .is_at_most(nominal.times(whole(1).plus(tolerance)).times(whole(1).plus(drift)))

  rational.product_grows(nominal, whole(1).minus(tolerance), nominal, whole(1).plus(tolerance))
  rational.product_grows(
    nominal.times(whole(1).minus(tolerance)),
    whole(1).minus(drift),
    nominal.times(whole(1).plus(tolerance)),
    whole(1).plus(drift),
  )
}

proof fn distance_is_needed(x: Rational, target: Rational, share: Rational) {
  require target.is_positive(), x.is_near(target, share)
  claim target.minus(x).over(target).is_at_most(share)
  claim x.minus(target).over(target).is_at_most(share)
}

// What's true of every build's reading is true of a value that one of them has.
pub proof fn reading_is_between(
  circuit: Circuit,
  temperatures: Temperatures,
  value: Rational,
  low: Rational,
  high: Rational,
) {
  require can_read(circuit, temperatures, value)
  require every built: Built {
    if built.is_of(circuit.whole(), temperatures) { built.value_as(circuit).is_between(low, high) }
  }

  claim value.is_between(low, high)
}
