// Why no part takes more than its worst case.
part of power

// Whether this supply is strong enough to drive `amps` through a branch of `branch_ohms`.
spec fn Supply.can_drive(self, branch_ohms: Rational, amps: Rational) -> Bool {
  amps.is_positive() and match self {
    :voltage(volts, ohms) => amps.times(branch_ohms.plus(ohms.value())).is_at_most(volts.value())
    :current(most) => amps.is_at_most(most.value())
  }
}

proof fn series_is_driven(
  x: Rational,
  y: Rational,
  low: Rational,
  amps: Rational,
  volts: Rational,
  ohms: Rational,
) {
  require x.is_positive(), low.is_positive(), low.is_at_most(y), amps.is_positive(), ohms.top >= 0
  require amps.times(x.plus(y).plus(ohms)).is_at_most(volts)
  claim amps.times(x.plus(ohms.plus(low))).is_at_most(volts)

  rational.product_grows(amps, x.plus(ohms.plus(low)), amps, x.plus(y).plus(ohms))
}

// If `own` amps flow through x, this is what's needed of a supply that feeds a neighbor too. It's
// `own * (base + gain / neighbor)`, so the highest neighbor needs the least.
spec fn demand(own: Rational, base: Rational, gain: Rational, neighbor: Rational) -> Rational {
  require neighbor.is_positive()

  own.times(base.plus(gain.over(neighbor)))
}

proof fn highest_neighbor_demands_least(
  own: Rational,
  base: Rational,
  gain: Rational,
  y: Rational,
  high: Rational,
  needed: Rational,
  limit: Rational,
) {
  require own.is_positive(), base.is_positive(), gain.top >= 0, y.is_positive(), y.is_at_most(high)
  require demand(own, base, gain, y).equals(needed), needed.is_at_most(limit)
  claim demand(own, base, gain, high).is_at_most(limit)

  rational.product_grows(own, base.plus(gain.over(high)), own, base.plus(gain.over(y)))
  rational.order_is_transitive(demand(own, base, gain, high), demand(own, base, gain, y), needed)
}

proof fn scaling_keeps_limit(used: Rational, limit: Rational, factor: Rational, scaled: Rational) {
  require used.is_at_most(limit), factor.is_positive(), scaled.equals(used.times(factor))
  claim scaled.is_at_most(limit.times(factor))

  rational.order_is_transitive(scaled, used.times(factor), limit.times(factor))
}

// The prover can't multiply out these identities in one go, so their numerators are spelled out.
spec fn loop_top(x: Rational, y: Rational, ohms: Rational) -> Int {
  ((x.top * ohms.bottom + ohms.top * x.bottom) * y.top + x.top * ohms.top * y.bottom)
    * (x.bottom * ohms.bottom)
}

proof fn tops_of_demand(
  x: Rational,
  y: Rational,
  ohms: Rational,
  share: Int,
  seen: Int,
  total: Int,
) {
  require share == y.top * x.bottom * y.bottom, seen == loop_top(x, y, ohms)
  require total
    == (x.top * y.top * ohms.bottom + ohms.top * (x.top * y.bottom + y.top * x.bottom)) * x.bottom
      * y.bottom
  claim share * seen == total * (x.bottom * ohms.bottom * y.top)
}

proof fn tops_of_supply(
  x: Rational,
  y: Rational,
  ohms: Rational,
  share: Int,
  seen: Int,
  total: Int,
) {
  require share == y.top * ohms.bottom * y.bottom, seen == loop_top(x, y, ohms)
  require total
    == (x.top * (ohms.top * y.bottom + y.top * ohms.bottom) + ohms.top * y.top * x.bottom)
      * ohms.bottom * y.bottom
  claim seen * share == total * (x.bottom * ohms.bottom * y.top)
}

proof fn demand_is_exact(x: Rational, y: Rational, amps: Rational, ohms: Rational) {
  require x.is_positive(), y.is_positive()
  claim demand(branch_amps(:parallel, amps, x, y), x.plus(ohms), x.times(ohms), y)
    .equals(amps.times(joined_ohms(:parallel, x, y).plus(ohms)))

  share = y.over(x.plus(y))
  seen = x.plus(ohms).plus(x.times(ohms).over(y))
  total = joined_ohms(:parallel, x, y).plus(ohms)
  tops_of_demand(x, y, ohms, share.top, seen.top, total.top)
  rational.common_factor_cancels(total, share.times(seen), x.bottom * ohms.bottom * y.top)
  rational.factors_regroup(amps, share, seen, total)
}

proof fn supply_is_exact(x: Rational, high: Rational, own: Rational, ohms: Rational) {
  require x.is_positive(), high.is_positive(), ohms.top >= 0

  spec share = high.over(ohms.plus(high))
  claim own.times(x.plus(ohms.times(share)))
    .equals(demand(own, x.plus(ohms), x.times(ohms), high).times(share))

  seen = x.plus(ohms).plus(x.times(ohms).over(high))
  tops_of_supply(x, high, ohms, share.top, seen.top, x.plus(ohms.times(share)).top)
  rational.common_factor_cancels(
    x.plus(ohms.times(share)),
    seen.times(share),
    x.bottom * ohms.bottom * high.top,
  )
  rational.factors_regroup(own, seen, share, x.plus(ohms.times(share)))
}

proof fn parallel_is_driven_by_voltage(
  x: Rational,
  y: Rational,
  high: Rational,
  amps: Rational,
  volts: Rational,
  ohms: Rational,
) {
  require x.is_positive(), y.is_positive(), y.is_at_most(high), amps.is_positive(), ohms.top >= 0
  require amps.times(joined_ohms(:parallel, x, y).plus(ohms)).is_at_most(volts)

  spec share = high.over(ohms.plus(high))
  spec own = branch_amps(:parallel, amps, x, y)
  claim own.times(x.plus(ohms.times(share))).is_at_most(volts.times(share))

  needed = amps.times(joined_ohms(:parallel, x, y).plus(ohms))
  demand_is_exact(x, y, amps, ohms)
  highest_neighbor_demands_least(own, x.plus(ohms), x.times(ohms), y, high, needed, volts)
  supply_is_exact(x, high, own, ohms)
  scaling_keeps_limit(
    demand(own, x.plus(ohms), x.times(ohms), high),
    volts,
    share,
    own.times(x.plus(ohms.times(share))),
  )
}

proof fn parallel_is_driven_by_current(
  x: Rational,
  y: Rational,
  high: Rational,
  amps: Rational,
  most: Rational,
) {
  require x.is_positive(), y.is_positive(), y.is_at_most(high), amps.is_positive()
  require amps.is_at_most(most)

  spec own = branch_amps(:parallel, amps, x, y)
  claim own.times(x.plus(high)).is_at_most(most.times(high))

  highest_neighbor_demands_least(own, whole(1), x, y, high, amps, most)
  scaling_keeps_limit(demand(own, whole(1), x, high), most, high, own.times(x.plus(high)))
}

proof fn closer_match_in_integers(x: Int, closer: Int, ohms: Int) {
  require x > 0, closer > 0, x <= closer <= ohms or 0 <= ohms <= closer <= x
  claim x * (closer + ohms) * (closer + ohms) <= closer * (x + ohms) * (x + ohms)

  // This is the right side minus the left, and its two factors have the same sign.
  prove (closer - x) * (ohms * ohms - x * closer) >= 0
}

// The power that a part of `x` ohms takes from one volt behind `ohms`.
spec fn uptake(x: Rational, ohms: Rational) -> Rational {
  require x.is_positive(), ohms.top >= 0

  x.over(x.plus(ohms).times(x.plus(ohms)))
}

proof fn uptake_from_integers(
  x: Rational,
  y: Rational,
  x_loop: Rational,
  y_loop: Rational,
  scale: Int,
  x_sum: Int,
  y_sum: Int,
) {
  require x_loop.is_positive(), x_loop.bottom == x.bottom * scale, x_sum == x_loop.top * y.bottom
  require y_loop.is_positive(), y_loop.bottom == y.bottom * scale, y_sum == y_loop.top * x.bottom

  spec less = x.top * y.bottom * scale * y_sum * y_sum
  spec more = y.top * x.bottom * scale * x_sum * x_sum

  require less <= more

  claim x.over(x_loop.times(x_loop)).is_at_most(y.over(y_loop.times(y_loop)))

  (left, right) = (x.over(x_loop.times(x_loop)), y.over(y_loop.times(y_loop)))
  prove left.top == x.top * x.bottom * x.bottom * scale * scale
  prove right.top == y.top * y.bottom * y.bottom * scale * scale
  prove left.top * right.bottom == less * scale
  prove right.top * left.bottom == more * scale
}

proof fn closer_match_takes_more(x: Rational, closer: Rational, ohms: Rational) {
  require x.is_positive(), closer.is_positive(), ohms.top >= 0
  require closer.is_between(x, ohms) or closer.is_between(ohms, x)
  claim uptake(x, ohms).is_at_most(uptake(closer, ohms))

  // Put all three over one denominator.
  a = x.top * closer.bottom * ohms.bottom
  b = closer.top * x.bottom * ohms.bottom
  c = ohms.top * x.bottom * closer.bottom
  closer_match_in_integers(a, b, c)
  uptake_from_integers(x, closer, x.plus(ohms), closer.plus(ohms), ohms.bottom, a + c, b + c)
}

proof fn watts_grow(amps: Rational, x: Rational, most_amps: Rational, most_ohms: Rational) {
  require amps.is_positive(), x.is_positive(), amps.is_at_most(most_amps), x.is_at_most(most_ohms)
  claim watts(amps, x).is_at_most(watts(most_amps, most_ohms))

  rational.product_grows(amps, amps, most_amps, most_amps)
}

proof fn watts_rescale(amps: Rational, x: Rational, factor: Rational) {
  require factor.is_positive()
  claim watts(amps, x).equals(watts(amps.times(factor), x.over(factor.times(factor))))
  claim watts(amps.over(factor), x).equals(watts(amps, x.over(factor.times(factor))))

  square = factor.times(factor)
  rational.common_factor_cancels(
    watts(amps, x),
    watts(amps.times(factor), x.over(square)),
    square.top * square.bottom,
  )
  prove watts(amps.over(factor), x) == watts(amps, x.over(square))
}

proof fn voltage_limits_watts(
  x: Rational,
  closer: Rational,
  amps: Rational,
  volts: Rational,
  ohms: Rational,
) {
  require x.is_positive(), closer.is_positive(), amps.is_positive(), ohms.top >= 0
  require closer.is_between(x, ohms) or closer.is_between(ohms, x)
  require amps.times(x.plus(ohms)).is_at_most(volts)

  spec most = watts(volts.over(closer.plus(ohms)), closer)
  claim watts(amps, x).is_at_most(most)

  used = amps.times(x.plus(ohms))
  closer_match_takes_more(x, closer, ohms)
  watts_grow(used, uptake(x, ohms), volts, uptake(closer, ohms))
  watts_rescale(amps, x, x.plus(ohms))
  watts_rescale(volts, closer, closer.plus(ohms))
  rational.order_is_transitive(
    watts(amps, x),
    watts(used, uptake(x, ohms)),
    watts(volts, uptake(closer, ohms)),
  )
}

proof fn covers_both(heats: [Heat], draws: [Draw], more_heats: [Heat], more_draws: [Draw]) {
  require covers(heats, draws), covers(more_heats, more_draws)
  claim covers(heats + more_heats, draws + more_draws)
}

proof fn order_is_ignored(join: Join, x: Rational, y: Rational) {
  require x.is_positive(), y.is_positive()
  claim joined_ohms(join, x, y) == joined_ohms(join, y, x)
}

proof fn load_is_driven(supply: Supply, load: Load, built: Built) {
  require match load {
    :volts(volts) => supply is :voltage(own, ohms) and own == volts and ohms.value() == whole(0)
    :amps(amps) => supply is :current(own) and own == amps
  }

  claim supply.can_drive(built.ohms(), built.amps_under(load))
}
