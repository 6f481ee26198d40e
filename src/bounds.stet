// The exact worst-case extremes of a part, a network and a divider.
part proofs/bounds, proofs/extremes

import ./fraction { Fraction, Positive }
import ./network { Circuit, Join, Network }
import ./physics { Built, Sample, can_have_ohms, can_read, divider_ratio, joined_ohms }
import ./rational { Rational, whole }
import ./stock { Part }

// The temperature at which a part is within its tolerance, before any drift.
pub const reference_celsius = 25

pub type Celsius = Int where -273 <= it <= 1000
pub data Temperatures { coldest: Celsius, hottest: Celsius } where coldest <= hottest

pub data Bounds { low: Positive, high: Positive }

pub spec fn Bounds.holds(self, value: Rational) -> Bool {
  value.is_between(@low.value(), @high.value())
}

// Returns the share of its value by which `part` may drift at these temperatures.
fn worst_drift(part: Part, temperatures: Temperatures) -> Fraction {
  claim every sample: Sample {
    if sample.is_of(part, temperatures) { sample.drift().is_within(result.value()) }
  } by {
    if sample.is_of(part, temperatures) {
      drift_is_bounded(
        sample,
        part.drift.value(),
        max(25 - temperatures.coldest, temperatures.hottest - 25),
        temperatures.coldest,
        temperatures.hottest,
      )
    }
  }

  degrees = max(reference_celsius - temperatures.coldest, temperatures.hottest - reference_celsius)
  part.drift.times(Fraction(degrees))
}

// Returns false if the part could drift to zero ohms, which means that its figures are wrong.
pub fn has_bounds(part: Part, temperatures: Temperatures) -> Bool {
  worst_drift(part, temperatures).is_below(Fraction(1))
}

// Drift acts on the value that the part really has, so it compounds with the tolerance.
pub fn of_part(part: Part, temperatures: Temperatures) -> Bounds {
  require has_bounds(part, temperatures)
  claim every sample: Sample {
    if sample.is_of(part, temperatures) { result.holds(sample.ohms()) }
  } by {
    if sample.is_of(part, temperatures) {
      sample_is_bounded(sample, part.tolerance.value(), worst_drift(part, temperatures).value())
    }
  }

  claim every x: Rational {
    if result.holds(x) { can_have_ohms(:part(part), temperatures, x) }
  } by {
    if result.holds(x) {
      part_can_have(x, part, temperatures, worst_drift(part, temperatures).value())
    }
  }

  claim result.holds(result.low.value()) and result.holds(result.high.value()) by {
    ends_are_in_order(part, worst_drift(part, temperatures).value())
  }

  one = Fraction(1)
  drift = worst_drift(part, temperatures)
  Bounds {
    low: part.ohms.times(one.minus(part.tolerance)).times(one.minus(drift)),
    high: part.ohms.times(one.plus(part.tolerance)).times(one.plus(drift)),
  }
}

pub fn combine(join: Join, a: Positive, b: Positive) -> Positive {
  claim result.value().equals(joined_ohms(join, a.value(), b.value()))

  match join {
    :series => a.plus(b)
    :parallel => a.reciprocal().plus(b.reciprocal()).reciprocal()
  }
}

// Raising any part raises the network, so its extremes are where all of its parts are at theirs.
pub fn of_network(network: Network, temperatures: Temperatures) -> Bounds {
  claim every built: Built {
    if built.is_of(network, temperatures) { result.holds(built.ohms()) }
  }

  claim can_have_ohms(network, temperatures, result.low.value())
  claim can_have_ohms(network, temperatures, result.high.value())

  match network {
    :part(part) => {
      own = of_part(part, temperatures)
      prove can_have_ohms(:part(part), temperatures, own.low.value())
      prove can_have_ohms(:part(part), temperatures, own.high.value())
      own
    }
    :joined(join, first, second) => {
      a = of_network(first, temperatures)
      b = of_network(second, temperatures)
      both = Bounds { low: combine(join, a.low, b.low), high: combine(join, a.high, b.high) }
      prove every built: Built {
        if built.is_of(network, temperatures) { both.holds(built.ohms()) }
      } by {
        if built.is_of(network, temperatures) and built is :joined(_, x, y) {
          joined_is_bounded(join, x.ohms(), y.ohms(), a, b, both)
        }
      }

      proof joined_can_have(
        join,
        first,
        second,
        temperatures,
        a.low.value(),
        b.low.value(),
        both.low.value(),
      )
      proof joined_can_have(
        join,
        first,
        second,
        temperatures,
        a.high.value(),
        b.high.value(),
        both.high.value(),
      )
      both
    }
  }
}

// Returns the share of the input voltage that's across `bottom`.
pub fn ratio(top: Positive, bottom: Positive) -> Positive {
  claim result.value().equals(divider_ratio(top.value(), bottom.value()))

  Fraction(1).plus(top.over(bottom)).reciprocal()
}

// Bounds a resistor's ohms, or a divider's ratio, which is lowest when its top is highest.
pub fn of_circuit(circuit: Circuit, temperatures: Temperatures) -> Bounds {
  claim every built: Built {
    if built.is_of(circuit.whole(), temperatures) { result.holds(built.value_as(circuit)) }
  }

  claim can_read(circuit, temperatures, result.low.value())
  claim can_read(circuit, temperatures, result.high.value())

  match circuit {
    :resistor(network) => of_network(network, temperatures)
    :divider(top, bottom) => {
      above = of_network(top, temperatures)
      below = of_network(bottom, temperatures)
      both = Bounds { low: ratio(above.high, below.low), high: ratio(above.low, below.high) }
      prove every built: Built {
        if built.is_of(circuit.whole(), temperatures) { both.holds(built.value_as(circuit)) }
      } by {
        if built.is_of(circuit.whole(), temperatures) and built is :joined(_, x, y) {
          ratio_is_bounded(x.ohms(), y.ohms(), above, below, both)
        }
      }

      proof divider_can_read(
        top,
        bottom,
        temperatures,
        above.high.value(),
        below.low.value(),
        both.low.value(),
      )
      proof divider_can_read(
        top,
        bottom,
        temperatures,
        above.low.value(),
        below.high.value(),
        both.high.value(),
      )
      both
    }
  }
}

// Returns the larger distance from `target` to an extreme, as a share of `target`.
pub fn Bounds.error_from(self, target: Positive) -> Fraction {
  claim every x: Rational {
    if @holds(x) { x.is_near(target.value(), result.value()) }
  }

  claim every share: Rational {
    if @low.value().is_near(target.value(), share)
        and @high.value().is_near(target.value(), share) {
      result.value().is_at_most(share)
    }
  } by {
    if @low.value().is_near(target.value(), share)
        and @high.value().is_near(target.value(), share) {
      distance_is_needed(@low.value(), target.value(), share)
      distance_is_needed(@high.value(), target.value(), share)
    }
  }

  distance = fraction.larger(target.minus(@low), @high.minus(target))
  prove every x: Rational {
    if @holds(x) {
      x.is_near(target.value(), distance.value().over(target.value()))
    }
  } by {
    if @holds(x) {
      distance_is_covered(x, @low.value(), @high.value(), target.value(), distance.value())
    }
  }

  distance.over(target)
}

pub fn Bounds.closest_to(self, value: Fraction) -> Positive {
  claim every x: Rational {
    if @holds(x) {
      result.value().is_between(x, value.value()) or result.value().is_between(value.value(), x)
    }
  }

  if @high.is_below(value) { @high } else { fraction.larger(@low, value) }
}

pub fn Bounds.is_inside(self, low: Fraction, high: Fraction) -> Bool {
  claim every x: Rational {
    if result and @holds(x) { x.is_between(low.value(), high.value()) }
  }

  claim if @low.value().is_between(low.value(), high.value())
      and @high.value().is_between(low.value(), high.value()) {
    result
  }

  low.is_at_most(@low) and @high.is_at_most(high)
}
