// The most power that each part of a network can take, over all values that its parts may have.
import ./bounds { Bounds, Temperatures }
import ./fraction { Fraction, Positive }
import ./network { Join, Network }
import ./stock { Part }

// The voltage across a whole circuit, or the current through it.
pub type Load = volts(Positive) | amps(Positive)

// The most power that one of a network's parts can take.
pub data Heat { part: Part, watts: Fraction }

// All the rest of the circuit, as one branch sees it. By Thévenin's theorem, that's a voltage
// behind a resistance, unless the branch carries the whole of a fixed current.
type Supply = voltage(volts: Positive, ohms: NotNegative) | current(amps: Positive)
type NotNegative = Fraction where Fraction(0).is_at_most(it)

// Returns the strongest supply that a branch can see when it shares this one with `neighbor`.
// That's when a neighbor in series is at its lowest, or one in parallel is at its highest.
fn Supply.shared_with(self, join: Join, neighbor: Bounds) -> Supply {
  match (join, self) {
    (:series, :voltage(volts, ohms)) => :voltage(volts, ohms.plus(neighbor.low))
    (:series, :current(_)) => self
    (:parallel, :voltage(volts, ohms)) => {
      share = neighbor.high.over(ohms.plus(neighbor.high))
      :voltage(volts.times(share), ohms.times(share))
    }
    (:parallel, :current(amps)) => :voltage(amps.times(neighbor.high), neighbor.high)
  }
}

// A part takes the most power when it matches its supply's resistance. That may be inside its
// bounds, so it isn't enough to try the two extremes.
fn Supply.most_watts(self, part: Bounds) -> Fraction {
  match self {
    :current(amps) => amps.times(amps).times(part.high)
    :voltage(volts, ohms) => {
      closest = if part.high.is_below(ohms) { part.high } else { fraction.larger(part.low, ohms) }
      amps = volts.over(closest.plus(ohms))
      amps.times(amps).times(closest)
    }
  }
}

fn Supply.heat(self, network: Network, temperatures: Temperatures) -> List<Heat> {
  match network {
    :part(part) => [Heat { part, watts: @most_watts(bounds.of_part(part, temperatures)) }]
    :joined(join, first, second) => {
      to_first = @shared_with(join, bounds.of_network(second, temperatures))
      to_second = @shared_with(join, bounds.of_network(first, temperatures))
      to_first.heat(first, temperatures) + to_second.heat(second, temperatures)
    }
  }
}

// Returns the worst case for each part, from left to right.
pub fn worst_heat(network: Network, load: Load, temperatures: Temperatures) -> List<Heat> {
  supply: Supply = match load {
    :volts(volts) => :voltage(volts, Fraction(0))
    :amps(amps) => :current(amps)
  }

  supply.heat(network, temperatures)
}

pub fn Heat.is_within_rating(self) -> Bool {
  rating = @part.rating else return true
  @watts.is_at_most(rating)
}
