// Why the bounds hold for every network that can be built.
part of bounds

proof fn drift_is_bounded(
  sample: Sample,
  drift: Rational,
  degrees: Int,
  coldest: Int,
  hottest: Int,
) {
  require sample.coefficient.is_within(drift)
  require sample.celsius.is_between(whole(coldest), whole(hottest))
  require degrees == max(25 - coldest, hottest - 25)
  claim sample.drift().is_within(drift.times(whole(degrees)))

  rational.product_is_within(
    sample.coefficient,
    sample.celsius.minus(whole(25)),
    drift,
    whole(degrees),
  )
}

// Straying by at most `limit` keeps a value between the two that stray by all of it.
proof fn straying_is_bounded(
  x: Rational,
  low: Rational,
  high: Rational,
  share: Rational,
  limit: Rational,
) {
  require low.is_positive(), x.is_between(low, high)
  require share.is_within(limit), not whole(1).is_at_most(limit)
  claim x.times(whole(1).plus(share))
    .is_between(low.times(whole(1).minus(limit)), high.times(whole(1).plus(limit)))
  claim low.times(whole(1).minus(limit)).is_positive()

  // Both factors are bounded, so their product is.
  prove whole(1).plus(share).is_between(whole(1).minus(limit), whole(1).plus(limit))

  rational.product_grows(low, whole(1).minus(limit), x, whole(1).plus(share))

  // The high end follows in the same way.
  rational.product_grows(x, whole(1).plus(share), high, whole(1).plus(limit))
}

proof fn sample_is_bounded(sample: Sample, tolerance: Rational, drift: Rational) {
  require sample.part.ohms.value().is_positive()
  require sample.deviation.is_within(tolerance), not whole(1).is_at_most(tolerance)
  require sample.drift().is_within(drift), not whole(1).is_at_most(drift)
  claim sample.ohms().is_between(
    sample.part.ohms.value().times(whole(1).minus(tolerance)).times(whole(1).minus(drift)),
    sample.part.ohms.value().times(whole(1).plus(tolerance)).times(whole(1).plus(drift)),
  )

  nominal = sample.part.ohms.value()
  straying_is_bounded(nominal, nominal, nominal, sample.deviation, tolerance)
  straying_is_bounded(
    nominal.times(whole(1).plus(sample.deviation)),
    nominal.times(whole(1).minus(tolerance)),
    nominal.times(whole(1).plus(tolerance)),
    sample.drift(),
    drift,
  )
}

proof fn joined_ohms_grow(join: Join, a: Rational, b: Rational, c: Rational, d: Rational) {
  require a.is_positive(), b.is_positive(), a.is_at_most(c), b.is_at_most(d)
  claim joined_ohms(join, a, b).is_at_most(joined_ohms(join, c, d))

  one = whole(1)
  (before, after) = (one.over(a).plus(one.over(b)), one.over(c).plus(one.over(d)))
  rational.sum_grows(a, b, c, d)

  // In parallel, the conductances add up, and each of those falls.
  rational.sum_grows(one.over(c), one.over(d), one.over(a), one.over(b))
  rational.quotient_grows(one, before, one, after)
  prove joined_ohms(:parallel, a, b).equals(one.over(before))
  rational.order_is_transitive(
    joined_ohms(:parallel, a, b),
    one.over(after),
    joined_ohms(:parallel, c, d),
  )
}

proof fn joined_is_bounded(
  join: Join,
  x: Rational,
  y: Rational,
  a: Bounds,
  b: Bounds,
  both: Bounds,
) {
  require a.holds(x), b.holds(y)
  require both.low.value().equals(joined_ohms(join, a.low.value(), b.low.value()))
  require both.high.value().equals(joined_ohms(join, a.high.value(), b.high.value()))
  claim both.holds(joined_ohms(join, x, y))

  // Joining keeps order, from the low ends up to x and y, and from there up to the high ends.
  joined_ohms_grow(join, a.low.value(), b.low.value(), x, y)
  joined_ohms_grow(join, x, y, a.high.value(), b.high.value())
  rational.order_is_transitive(
    both.low.value(),
    joined_ohms(join, a.low.value(), b.low.value()),
    joined_ohms(join, x, y),
  )
  rational.order_is_transitive(
    joined_ohms(join, x, y),
    joined_ohms(join, a.high.value(), b.high.value()),
    both.high.value(),
  )
}

proof fn ratio_grows(
  top: Rational,
  bottom: Rational,
  lower_top: Rational,
  higher_bottom: Rational,
) {
  require lower_top.is_positive(), lower_top.is_at_most(top)
  require bottom.is_positive(), bottom.is_at_most(higher_bottom)
  claim divider_ratio(top, bottom).is_at_most(divider_ratio(lower_top, higher_bottom))
}

proof fn ratio_is_bounded(x: Rational, y: Rational, top: Bounds, bottom: Bounds, both: Bounds) {
  require top.holds(x), bottom.holds(y)
  require both.low.value().equals(divider_ratio(top.high.value(), bottom.low.value()))
  require both.high.value().equals(divider_ratio(top.low.value(), bottom.high.value()))
  claim both.holds(divider_ratio(x, y))

  ratio_grows(top.high.value(), bottom.low.value(), x, y)
  ratio_grows(x, y, top.low.value(), bottom.high.value())
  rational.order_is_transitive(
    both.low.value(),
    divider_ratio(top.high.value(), bottom.low.value()),
    divider_ratio(x, y),
  )
  rational.order_is_transitive(
    divider_ratio(x, y),
    divider_ratio(top.low.value(), bottom.high.value()),
    both.high.value(),
  )
}

proof fn distance_is_covered(
  x: Rational,
  low: Rational,
  high: Rational,
  target: Rational,
  distance: Rational,
) {
  require x.is_between(low, high), target.is_positive()
  require target.minus(low).is_at_most(distance), high.minus(target).is_at_most(distance)
  claim x.is_near(target, distance.over(target))

  slack = target.times(distance.over(target))

  // The error's share of the target is the distance again, which reaches both ends.
  prove slack.equals(distance)
  rational.order_is_transitive(high.minus(target), distance, slack)
  rational.difference_moves(target, low, slack)
}
