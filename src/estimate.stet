// Float versions of the bounds and the power rule, which let the search skip hopeless circuits
// quickly. They never decide that a circuit is good, and they err toward letting one through.
import ./bounds { Bounds }
import ./fraction { Fraction }
import ./network { Join }
import ./power { Load }
import ./request { Target }

// An estimate is a few dozen sums, products and quotients of positive numbers, each of which is off
// by about 1e-16 at most. Nothing is subtracted, so those errors only add up.
const margin = 1e-13

pub fn is_clearly_above(a: F64, b: F64) -> Bool { a > b * (1.0 + margin) }

// A narrower span never does worse in any test here, even if its ends have crossed.
pub data Span { low: F64, high: F64 }

pub fn Span.of(bounds: Bounds) -> Span {
  Span { low: bounds.low.to_float(), high: bounds.high.to_float() }
}

// Returns the values that are within `error` of the target.
pub fn Span.around(target: Target, error: Fraction) -> Span {
  (low, high) = target.window(error)
  Span { low: low.to_float(), high: high.to_float() }
}

pub fn Span.unlimited() -> Span { Span { low: 0.0, high: F64.infinity() } }

pub fn Span.spread(self) -> F64 { @high / @low }

pub fn Span.joined(self, join: Join, other: Span) -> Span {
  match join {
    :series => Span { low: @low + other.low, high: @high + other.high }
    :parallel => Span {
      low: @low * other.low / (@low + other.low),
      high: @high * other.high / (@high + other.high),
    }
  }
}

pub fn Span.ratio(top: Span, bottom: Span) -> Span {
  Span { low: bottom.low / (top.high + bottom.low), high: bottom.high / (top.low + bottom.high) }
}

// Returns a span that's inside both, whose ends cross if they don't overlap.
pub fn Span.intersection(self, other: Span) -> Span {
  Span { low: max(@low, other.low), high: min(@high, other.high) }
}

pub fn Span.may_be_inside(self, window: Span) -> Bool {
  not is_clearly_above(window.low, @low) and not is_clearly_above(@high, window.high)
}

// What drives a branch, as in the power module.
pub type Supply = voltage(volts: F64, ohms: F64) | current(amps: F64)

pub fn Supply.of(load: Load) -> Supply {
  match load {
    :volts(volts) => :voltage(volts.to_float(), 0.0)
    :amps(amps) => :current(amps.to_float())
  }
}

pub fn Supply.shared_with(self, join: Join, neighbor: Span) -> Supply {
  match (join, self) {
    (:series, :voltage(volts, ohms)) => :voltage(volts, ohms + neighbor.low)
    (:series, :current(_)) => self
    (:parallel, :voltage(volts, ohms)) => {
      share = neighbor.high / (ohms + neighbor.high)
      :voltage(volts * share, ohms * share)
    }
    (:parallel, :current(amps)) => :voltage(amps * neighbor.high, neighbor.high)
  }
}

pub fn Supply.amps_through(self, branch_ohms: F64) -> F64 {
  match self {
    :voltage(volts, ohms) => volts / (ohms + branch_ohms)
    :current(amps) => amps
  }
}

pub fn Supply.most_watts(self, part: Span) -> F64 {
  hottest_ohms = match self {
    :voltage(_, ohms) => ohms.clamp(part.low, part.high)
    :current(_) => part.high
  }

  amps = @amps_through(hottest_ohms)
  amps * amps * hottest_ohms
}
