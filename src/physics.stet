// What a network does once it's built from real parts, by Ohm's law. The claims about bounds and
// power are measured against this, and no code runs on it.
import ./bounds { Temperatures }
import ./network { Circuit, Join, Network }
import ./power { Load }
import ./rational { Rational, whole }
import ./stock { Part }

// One resistor from a drawer, at some temperature. Neither effect takes it down to zero ohms.
pub spec data Sample {
  part: Part,
  deviation: Rational,    // The share by which it's off at 25 °C.
  coefficient: Rational,  // The share by which it changes for each °C.
  celsius: Rational,
}
  where whole(1).plus(deviation).is_positive(),
    whole(1).plus(coefficient.times(celsius.minus(whole(25)))).is_positive()

pub spec fn Sample.drift(self) -> Rational { @coefficient.times(@celsius.minus(whole(25))) }

pub spec fn Sample.ohms(self) -> Rational {
  claim result.is_positive()

  @part.ohms.value().times(whole(1).plus(@deviation)).times(whole(1).plus(@drift()))
}

pub spec fn Sample.is_of(self, part: Part, temperatures: Temperatures) -> Bool {
  @part == part
    and @deviation.is_within(part.tolerance.value())
    and @coefficient.is_within(part.drift.value())
    and @celsius.is_between(whole(temperatures.coldest), whole(temperatures.hottest))
}

// Each resistor has its own deviation, coefficient and temperature.
pub spec type Built = resistor(Sample) | joined(Join, Built, Built)

pub spec fn Built.is_of(self, network: Network, temperatures: Temperatures) -> Bool {
  match network {
    :part(part) => self is :resistor(sample) and sample.is_of(part, temperatures)
    :joined(join, first, second) => self is :joined(own_join, a, b)
      and own_join == join
      and a.is_of(first, temperatures)
      and b.is_of(second, temperatures)
  }
}

pub spec fn joined_ohms(join: Join, a: Rational, b: Rational) -> Rational {
  require a.is_positive(), b.is_positive()
  claim result.is_positive()

  match join {
    :series => a.plus(b)
    :parallel => a.times(b).over(a.plus(b))
  }
}

pub spec fn Built.ohms(self) -> Rational {
  claim result.is_positive()

  match self {
    :resistor(sample) => sample.ohms()
    :joined(join, a, b) => joined_ohms(join, a.ohms(), b.ohms())
  }
}

// Whether some real parts give `network` exactly these ohms.
pub spec fn can_have_ohms(network: Network, temperatures: Temperatures, ohms: Rational) -> Bool {
  any built: Built {
    built.is_of(network, temperatures) and built.ohms().equals(ohms)
  }
}

pub spec fn divider_ratio(top: Rational, bottom: Rational) -> Rational {
  require top.is_positive(), bottom.is_positive()

  bottom.over(top.plus(bottom))
}

// What a meter would read: a divider's ratio, or else the resistance.
pub spec fn Built.value_as(self, circuit: Circuit) -> Rational {
  if circuit is :divider(_, _) and self is :joined(_, top, bottom) {
    divider_ratio(top.ohms(), bottom.ohms())
  } else {
    @ohms()
  }
}

// Whether some real parts make a meter read exactly `value` from `circuit`.
pub spec fn can_read(circuit: Circuit, temperatures: Temperatures, value: Rational) -> Bool {
  any built: Built {
    built.is_of(circuit.whole(), temperatures) and built.value_as(circuit).equals(value)
  }
}

// Returns how much of `amps` flows through a branch of `own` ohms that's joined to `other`.
pub spec fn branch_amps(join: Join, amps: Rational, own: Rational, other: Rational) -> Rational {
  require own.is_positive(), other.is_positive()

  match join {
    :series => amps
    :parallel => amps.times(other.over(own.plus(other)))
  }
}

pub spec fn watts(amps: Rational, ohms: Rational) -> Rational { amps.times(amps).times(ohms) }

pub spec data Draw { part: Part, watts: Rational }

pub spec fn Draw.is_safe(self) -> Bool {
  rating = @part.rating else return true
  @watts.is_at_most(rating.value())
}

// The power that each resistor takes, from left to right, when `amps` flow through the whole.
pub spec fn Built.draws(self, amps: Rational) -> [Draw] {
  match self {
    :resistor(sample) => [Draw { part: sample.part, watts: watts(amps, sample.ohms()) }]
    :joined(join, a, b) => a.draws(branch_amps(join, amps, a.ohms(), b.ohms()))
      + b.draws(branch_amps(join, amps, b.ohms(), a.ohms()))
  }
}

pub spec fn Built.amps_under(self, load: Load) -> Rational {
  match load {
    :volts(volts) => volts.value().over(@ohms())
    :amps(amps) => amps.value()
  }
}
