// Why the worst case is no higher than it has to be: some real parts take all of it.
part of power

spec fn Supply.amps_through(self, branch_ohms: Rational) -> Rational {
  require branch_ohms.is_positive()

  match self {
    :voltage(volts, ohms) => volts.value().over(branch_ohms.plus(ohms.value()))
    :current(amps) => amps.value()
  }
}

// Whether `amps` is at least what this supply drives through a branch of `branch_ohms`.
spec fn Supply.is_spent_by(self, branch_ohms: Rational, amps: Rational) -> Bool {
  amps.is_positive() and match self {
    :voltage(volts, ohms) => volts.value().is_at_most(amps.times(branch_ohms.plus(ohms.value())))
    :current(most) => most.value().is_at_most(amps)
  }
}

// Whether a branch gets all of `passed` when it shares this supply with `neighbor` ohms.
spec fn Supply.passes_on(self, join: Join, neighbor: Rational, passed: Supply) -> Bool {
  opaque
  every x: Rational, y: Rational, amps: Rational {
    if x.is_positive()
        and y.is_positive()
        and y.equals(neighbor)
        and @is_spent_by(joined_ohms(join, x, y), amps) {
      passed.is_spent_by(x, branch_amps(join, amps, x, y))
    }
  }
}

// Whether a part of `part_ohms` takes at least `least` watts from this supply.
spec fn Supply.delivers(self, part_ohms: Rational, least: Rational) -> Bool {
  opaque
  every x: Rational, amps: Rational {
    if x.equals(part_ohms) and @is_spent_by(x, amps) { least.is_at_most(watts(amps, x)) }
  }
}

spec fn Supply.causes(self, heat: Heat, built: Built) -> Bool {
  every amps: Rational {
    if @is_spent_by(built.ohms(), amps) { reaches(built.draws(amps), heat) }
  }
}

spec fn Supply.can_cause(self, heat: Heat, network: Network, temperatures: Temperatures) -> Bool {
  opaque
  any built: Built { built.is_of(network, temperatures) and @causes(heat, built) }
}

proof fn series_is_spent(
  x: Rational,
  y: Rational,
  low: Rational,
  amps: Rational,
  volts: Rational,
  ohms: Rational,
) {
  require x.is_positive(), y.is_positive(), y.is_at_most(low), amps.is_positive(), ohms.top >= 0
  require volts.is_at_most(amps.times(x.plus(y).plus(ohms)))
  claim volts.is_at_most(amps.times(x.plus(ohms.plus(low))))

  rational.product_grows(amps, x.plus(y).plus(ohms), amps, x.plus(ohms.plus(low)))
}

// The demand at `y` reaches `limit`, so it does at a lower neighbor too, and still does once both
// are scaled.
proof fn lower_neighbor_demands_more(
  own: Rational,
  base: Rational,
  gain: Rational,
  y: Rational,
  high: Rational,
  needed: Rational,
  limit: Rational,
  factor: Rational,
  scaled: Rational,
) {
  require own.is_positive(),
    base.is_positive(),
    gain.top >= 0,
    high.is_positive(),
    high.is_at_most(y)
  require demand(own, base, gain, y).equals(needed), limit.is_at_most(needed)
  require factor.is_positive(), scaled.equals(demand(own, base, gain, high).times(factor))
  claim limit.times(factor).is_at_most(scaled)

  (at_y, at_high) = (demand(own, base, gain, y), demand(own, base, gain, high))
  highest_neighbor_demands_least(own, base, gain, high, y, at_high, at_high)
  scaling_keeps_limit(limit, at_high, factor, limit.times(factor))
}

proof fn parallel_spends_voltage(
  x: Rational,
  y: Rational,
  high: Rational,
  amps: Rational,
  volts: Rational,
  ohms: Rational,
) {
  require x.is_positive(),
    y.is_positive(),
    high.is_positive(),
    high.is_at_most(y),
    amps.is_positive(),
    ohms.top >= 0

  spec needed = amps.times(joined_ohms(:parallel, x, y).plus(ohms))

  require volts.is_at_most(needed)

  spec share = high.over(ohms.plus(high))
  spec own = branch_amps(:parallel, amps, x, y)
  claim volts.times(share).is_at_most(own.times(x.plus(ohms.times(share))))

  demand_is_exact(x, y, amps, ohms)
  supply_is_exact(x, high, own, ohms)
  lower_neighbor_demands_more(
    own,
    x.plus(ohms),
    x.times(ohms),
    y,
    high,
    needed,
    volts,
    share,
    own.times(x.plus(ohms.times(share))),
  )
}

proof fn parallel_spends_current(
  x: Rational,
  y: Rational,
  high: Rational,
  amps: Rational,
  most: Rational,
) {
  require x.is_positive(),
    y.is_positive(),
    high.is_positive(),
    high.is_at_most(y),
    amps.is_positive()
  require most.is_at_most(amps)

  spec own = branch_amps(:parallel, amps, x, y)
  claim most.times(high).is_at_most(own.times(x.plus(high)))

  lower_neighbor_demands_more(own, whole(1), x, y, high, amps, most, high, own.times(x.plus(high)))
}

proof fn worst_neighbor_passes_on(supply: Supply, join: Join, worst: Rational, passed: Supply) {
  require worst.is_positive()
  require match (join, supply) {
    (:series, :voltage(volts, ohms)) => passed is :voltage(own_volts, own_ohms)
      and own_volts.value() == volts.value()
      and own_ohms.value() == ohms.value().plus(worst)
    (:series, :current(_)) => passed == supply
    (:parallel, :voltage(volts, ohms)) => passed is :voltage(own_volts, own_ohms)
      and own_volts.value() == volts.value().times(worst.over(ohms.value().plus(worst)))
      and own_ohms.value() == ohms.value().times(worst.over(ohms.value().plus(worst)))
    (:parallel, :current(amps)) => passed is :voltage(own_volts, own_ohms)
      and own_volts.value() == amps.value().times(worst)
      and own_ohms.value() == worst
  }

  claim supply.passes_on(join, worst, passed)

  prove every x: Rational, y: Rational, amps: Rational {
    if x.is_positive()
        and y.is_positive()
        and y.equals(worst)
        and supply.is_spent_by(joined_ohms(join, x, y), amps) {
      passed.is_spent_by(x, branch_amps(join, amps, x, y))
    }
  } by {
    match (join, supply) {
      (:series, :voltage(volts, ohms)) =>
        series_is_spent(x, y, worst, amps, volts.value(), ohms.value())
      (:series, :current(_)) => {}
      (:parallel, :voltage(volts, ohms)) =>
        parallel_spends_voltage(x, y, worst, amps, volts.value(), ohms.value())
      (:parallel, :current(most)) => parallel_spends_current(x, y, worst, amps, most.value())
    }
  }
}

proof fn voltage_is_spent(
  x: Rational,
  same: Rational,
  amps: Rational,
  volts: Rational,
  ohms: Rational,
) {
  require same.is_positive(), x.equals(same), amps.is_positive(), volts.is_positive(), ohms.top >= 0
  require volts.is_at_most(amps.times(x.plus(ohms)))
  claim volts.over(same.plus(ohms)).is_at_most(amps)

  rational.order_is_transitive(volts, amps.times(x.plus(ohms)), amps.times(same.plus(ohms)))
}

proof fn supply_delivers(supply: Supply, part_ohms: Rational, least: Rational) {
  require part_ohms.is_positive()

  require least == watts(supply.amps_through(part_ohms), part_ohms)

  claim supply.delivers(part_ohms, least)

  prove every x: Rational, amps: Rational {
    if x.equals(part_ohms) and supply.is_spent_by(x, amps) { least.is_at_most(watts(amps, x)) }
  } by {
    if supply is :voltage(volts, ohms) {
      voltage_is_spent(x, part_ohms, amps, volts.value(), ohms.value())
    }

    watts_grow(supply.amps_through(part_ohms), part_ohms, amps, x)
  }
}

proof fn part_can_cause(supply: Supply, heat: Heat, temperatures: Temperatures, x: Rational) {
  require can_have_ohms(:part(heat.part), temperatures, x), supply.delivers(x, heat.watts.value())
  claim supply.can_cause(heat, :part(heat.part), temperatures)
}

// If `own` causes the heat by itself, it does so on either side of its worst neighbor.
proof fn joined_causes(
  supply: Supply,
  passed: Supply,
  heat: Heat,
  join: Join,
  own: Built,
  neighbor: Built,
  y: Rational,
) {
  require passed.causes(heat, own), supply.passes_on(join, y, passed), neighbor.ohms().equals(y)
  claim supply.causes(heat, :joined(join, own, neighbor))
  claim supply.causes(heat, :joined(join, neighbor, own))
}

proof fn branch_can_cause(
  supply: Supply,
  passed: Supply,
  heat: Heat,
  join: Join,
  branch: Network,
  other: Network,
  temperatures: Temperatures,
  y: Rational,
) {
  require passed.can_cause(heat, branch, temperatures), supply.passes_on(join, y, passed)
  require can_have_ohms(other, temperatures, y)
  claim supply.can_cause(heat, :joined(join, branch, other), temperatures)
  claim supply.can_cause(heat, :joined(join, other, branch), temperatures)

  prove every own: Built, neighbor: Built {
    if own.is_of(branch, temperatures)
        and passed.causes(heat, own)
        and neighbor.is_of(other, temperatures)
        and neighbor.ohms().equals(y) {
      supply.can_cause(heat, :joined(join, branch, other), temperatures)
        and supply.can_cause(heat, :joined(join, other, branch), temperatures)
    }
  } by {
    joined_causes(supply, passed, heat, join, own, neighbor, y)
  }
}

proof fn load_can_cause(
  supply: Supply,
  load: Load,
  heat: Heat,
  network: Network,
  temperatures: Temperatures,
) {
  require match load {
    :volts(volts) => supply is :voltage(own, ohms) and own == volts and ohms.value() == whole(0)
    :amps(amps) => supply is :current(own) and own == amps
  }

  require supply.can_cause(heat, network, temperatures)
  claim can_happen(heat, network, load, temperatures)

  prove every built: Built {
    if supply.causes(heat, built) { reaches(built.draws(built.amps_under(load)), heat) }
  } by {
    prove supply.is_spent_by(built.ohms(), built.amps_under(load))
  }
}
