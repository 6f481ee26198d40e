// The most power that each part of a network can take, over all values that its parts may have.
part proofs/power, proofs/peaks

import ./bounds { Bounds, Temperatures }
import ./fraction { Fraction, Positive }
import ./network { Join, Network }
import ./physics { Built, Draw, branch_amps, can_have_ohms, joined_ohms, watts }
import ./rational { Rational, whole }
import ./stock { Part }

// The voltage across a whole circuit, or the current through it.
pub type Load = volts(Positive) | amps(Positive)

// The most power that one of a network's parts can take.
pub data Heat { part: Part, watts: Fraction }

pub spec fn Heat.keeps_rating(self) -> Bool {
  Draw { part: @part, watts: @watts.value() }.is_safe()
}

// Whether `heats` has the same parts as `draws`, in order, each with at least as much power.
pub spec fn covers(heats: [Heat], draws: [Draw]) -> Bool {
  heats.size == draws.size and every i, draw in draws {
    draw.part == heats[i].part and draw.watts.is_at_most(heats[i].watts.value())
  }
}

// Whether one of `draws` is by the same kind of part as `heat`, and is at least as much.
pub spec fn reaches(draws: [Draw], heat: Heat) -> Bool {
  any draw in draws {
    draw.part == heat.part and heat.watts.value().is_at_most(draw.watts)
  }
}

// Whether some real parts make `heat` happen.
pub spec fn can_happen(
  heat: Heat,
  network: Network,
  load: Load,
  temperatures: Temperatures,
) -> Bool {
  any built: Built {
    built.is_of(network, temperatures) and reaches(built.draws(built.amps_under(load)), heat)
  }
}

// All the rest of the circuit, as one branch sees it. By Thévenin's theorem, that's a voltage
// behind a resistance, unless the branch carries the whole of a fixed current.
type Supply = voltage(volts: Positive, ohms: NotNegative) | current(amps: Positive)
type NotNegative = Fraction where Fraction(0).is_at_most(it)

// Returns the strongest supply that a branch can see when it shares this one with `neighbor`.
// That's when a neighbor in series is at its lowest, or one in parallel is at its highest.
fn Supply.shared_with(self, join: Join, neighbor: Bounds) -> Supply {
  claim every x: Rational, y: Rational, amps: Rational {
    if x.is_positive() and neighbor.holds(y) and @can_drive(joined_ohms(join, x, y), amps) {
      result.can_drive(x, branch_amps(join, amps, x, y))
    }
  } by {
    if x.is_positive() and neighbor.holds(y) and @can_drive(joined_ohms(join, x, y), amps) {
      prove y.is_positive()
      if join == :series and self is :voltage(volts, ohms) {
        series_is_driven(x, y, neighbor.low.value(), amps, volts.value(), ohms.value())
      }

      if join == :parallel and self is :voltage(volts, ohms) {
        parallel_is_driven_by_voltage(
          x,
          y,
          neighbor.high.value(),
          amps,
          volts.value(),
          ohms.value(),
        )
      }

      if join == :parallel and self is :current(most) {
        parallel_is_driven_by_current(x, y, neighbor.high.value(), amps, most.value())
      }
    }
  }

  spec worst = if join == :series { neighbor.low.value() } else { neighbor.high.value() }
  claim @passes_on(join, worst, result) by { worst_neighbor_passes_on(self, join, worst, result) }

  match (join, self) {
    (:series, :voltage(volts, ohms)) => :voltage(volts, ohms.plus(neighbor.low))
    (:series, :current(_)) => self
    (:parallel, :voltage(volts, ohms)) => {
      share = neighbor.high.over(ohms.plus(neighbor.high))
      :voltage(volts.times(share), ohms.times(share))
    }
    (:parallel, :current(amps)) => :voltage(amps.times(neighbor.high), neighbor.high)
  }
}

// A part takes the most power when it matches its supply's resistance. That may be inside its
// bounds, so it isn't enough to try the two extremes.
fn Supply.most_watts(self, part: Bounds) -> Fraction {
  claim every x: Rational, flow: Rational {
    if part.holds(x) and @can_drive(x, flow) { watts(flow, x).is_at_most(result.value()) }
  } by {
    if part.holds(x) and @can_drive(x, flow) {
      prove x.is_positive()
      if self is :current(most) { watts_grow(flow, x, most.value(), part.high.value()) }
      if self is :voltage(volts, ohms) {
        voltage_limits_watts(x, part.closest_to(ohms).value(), flow, volts.value(), ohms.value())
      }
    }
  }

  spec hottest = if self is :voltage(_, ohms) { part.closest_to(ohms) } else { part.high }
  claim result.value() == watts(@amps_through(hottest.value()), hottest.value())

  match self {
    :current(amps) => amps.times(amps).times(part.high)
    :voltage(volts, ohms) => {
      closest = part.closest_to(ohms)
      amps = volts.over(closest.plus(ohms))
      amps.times(amps).times(closest)
    }
  }
}

fn Supply.heat(self, network: Network, temperatures: Temperatures) -> List<Heat> {
  claim every built: Built, amps: Rational {
    if built.is_of(network, temperatures) and @can_drive(built.ohms(), amps) {
      covers(result, built.draws(amps))
    }
  }

  claim every heat in result { @can_cause(heat, network, temperatures) }

  match network {
    :part(part) => {
      own = bounds.of_part(part, temperatures)
      heat = Heat { part, watts: @most_watts(own) }
      spec hottest = if self is :voltage(_, ohms) { own.closest_to(ohms) } else { own.high }
      prove own.holds(hottest.value())
      proof supply_delivers(self, hottest.value(), heat.watts.value())
      proof part_can_cause(self, heat, temperatures, hottest.value())
      [heat]
    }
    :joined(join, first, second) => {
      first_bounds = bounds.of_network(first, temperatures)
      second_bounds = bounds.of_network(second, temperatures)
      to_first = @shared_with(join, second_bounds)
      to_second = @shared_with(join, first_bounds)
      left = to_first.heat(first, temperatures)
      right = to_second.heat(second, temperatures)
      prove every built: Built, amps: Rational {
        if built.is_of(network, temperatures) and @can_drive(built.ohms(), amps) {
          covers(left + right, built.draws(amps))
        }
      } by {
        if built.is_of(network, temperatures)
            and @can_drive(built.ohms(), amps)
            and built is :joined(_, a, b) {
          prove first_bounds.holds(a.ohms()) and second_bounds.holds(b.ohms())
          order_is_ignored(join, a.ohms(), b.ohms())
          through_a = branch_amps(join, amps, a.ohms(), b.ohms())
          through_b = branch_amps(join, amps, b.ohms(), a.ohms())
          prove to_first.can_drive(a.ohms(), through_a)
          prove to_second.can_drive(b.ohms(), through_b)
          covers_both(left, a.draws(through_a), right, b.draws(through_b))
        }
      }

      prove every heat in left { @can_cause(heat, network, temperatures) } by {
        y = if join == :series { second_bounds.low } else { second_bounds.high }
        branch_can_cause(self, to_first, heat, join, first, second, temperatures, y.value())
      }

      prove every heat in right { @can_cause(heat, network, temperatures) } by {
        y = if join == :series { first_bounds.low } else { first_bounds.high }
        branch_can_cause(self, to_second, heat, join, second, first, temperatures, y.value())
      }

      left + right
    }
  }
}

// Returns the worst case for each part, from left to right.
pub fn worst_heat(network: Network, load: Load, temperatures: Temperatures) -> List<Heat> {
  claim every built: Built {
    if built.is_of(network, temperatures) { covers(result, built.draws(built.amps_under(load))) }
  }

  claim every heat in result { can_happen(heat, network, load, temperatures) }

  supply: Supply = match load {
    :volts(volts) => :voltage(volts, Fraction(0))
    :amps(amps) => :current(amps)
  }

  heats = supply.heat(network, temperatures)
  prove every built: Built {
    if built.is_of(network, temperatures) { supply.can_drive(built.ohms(), built.amps_under(load)) }
  } by {
    if built.is_of(network, temperatures) { load_is_driven(supply, load, built) }
  }

  prove every heat in heats { can_happen(heat, network, load, temperatures) } by {
    load_can_cause(supply, load, heat, network, temperatures)
  }

  heats
}

pub fn Heat.is_within_rating(self) -> Bool {
  claim every draw: Draw {
    if result and draw.part == @part and draw.watts.is_at_most(@watts.value()) { draw.is_safe() }
  }

  claim result == @keeps_rating()

  rating = @part.rating else return true
  @watts.is_at_most(rating)
}
