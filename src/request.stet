// What the designer asks for, and the rules that a circuit is judged by.
part proofs/request

import ./bounds { Bounds, Temperatures }
import ./fraction { Fraction, Positive }
import ./network { Circuit }
import ./physics { Built, Draw, can_have_ohms, can_read }
import ./power { Heat, Load, can_happen }
import ./rational { Rational }
import ./stock { Part, Stock }

pub type PartCount = Int where 1 <= it <= 4

pub type Target =
  | resistance(ohms: Positive)
  | ratio(share: Positive, total: Bounds?)  // `total` limits the resistance of the whole divider.

pub data Request {
  target: Target,
  within: Fraction,  // The error that's allowed, as a share of the target.
  temperatures: Temperatures,
  load: Load?,
  max_parts: PartCount,
}

pub fn Target.value(self) -> Positive {
  match self {
    :resistance(ohms) => ohms
    :ratio(share, _) => share
  }
}

// Returns the lowest and highest values that are within `error` of the target.
pub fn Target.window(self, error: Fraction) -> (Fraction, Fraction) {
  slack = @value().times(error)
  (@value().minus(slack), @value().plus(slack))
}

// Whether the circuit is within `error` of the target, whichever real parts it's built from.
pub spec fn Request.guarantees(self, circuit: Circuit, error: Fraction) -> Bool {
  every built: Built {
    if built.is_of(circuit.whole(), @temperatures) {
      built.value_as(circuit).is_near(@target.value().value(), error.value())
    }
  }
}

// Whether `error` is the circuit's true worst case: it's guaranteed, and nothing less is.
pub spec fn Request.is_worst_error(self, circuit: Circuit, error: Fraction) -> Bool {
  @guarantees(circuit, error) and every other: Fraction {
    if @guarantees(circuit, other) { error.value().is_at_most(other.value()) }
  }
}

// Whether no part passes its rating, whichever real parts the circuit is built from.
pub spec fn Request.is_safe(self, circuit: Circuit) -> Bool {
  every built: Built {
    if built.is_of(circuit.whole(), @temperatures) and @load is some(load) {
      every draw in built.draws(built.amps_under(load)) { draw.is_safe() }
    }
  }
}

pub spec fn can_be_built(circuit: Circuit, stock: Stock) -> Bool {
  every part: Part { circuit.whole().uses_of(part) <= stock.count_of(part) }
}

// Whether a divider's total resistance is in its range, whichever real parts it's built from.
pub spec fn Request.keeps_total(self, circuit: Circuit) -> Bool {
  :ratio(_, some(limits)) = @target else return true
  every built: Built {
    if built.is_of(circuit.whole(), @temperatures) { limits.holds(built.ohms()) }
  }
}

// Whether it's the kind of circuit that was asked for, with no more parts than were allowed.
pub spec fn Request.fits(self, circuit: Circuit) -> Bool {
  (circuit is :divider(_, _)) == (@target is :ratio(_, _)) and circuit.whole().size() <= @max_parts
}

pub spec fn Request.keeps_limits(self, circuit: Circuit) -> Bool {
  @fits(circuit) and @keeps_total(circuit) and @is_safe(circuit)
}

pub fn Request.bounds_of(self, circuit: Circuit) -> Bounds {
  bounds.of_circuit(circuit, @temperatures)
}

// Returns the guaranteed worst-case error, as a share of the target.
pub fn Request.error_of(self, circuit: Circuit) -> Fraction {
  claim @is_worst_error(circuit, result)

  extremes = @bounds_of(circuit)
  prove every other: Fraction {
    if @guarantees(circuit, other) {
      extremes.low.value().is_near(@target.value().value(), other.value())
        and extremes.high.value().is_near(@target.value().value(), other.value())
    }
  } by {
    guarantee_covers(self, circuit, other, extremes.low.value())
    guarantee_covers(self, circuit, other, extremes.high.value())
  }

  extremes.error_from(@target.value())
}

pub fn Request.is_met_by(self, circuit: Circuit) -> Bool {
  claim result == @guarantees(circuit, @within) by {
    if @guarantees(circuit, @within) {
      guarantee_covers(self, circuit, @within, @bounds_of(circuit).low.value())
      guarantee_covers(self, circuit, @within, @bounds_of(circuit).high.value())
    }
  }

  (low, high) = @target.window(@within)
  @bounds_of(circuit).is_inside(low, high)
}

// Bounds the resistance between the circuit's two ends.
pub fn Request.total_of(self, circuit: Circuit) -> Bounds {
  bounds.of_network(circuit.whole(), @temperatures)
}

// Returns each part's worst case, or nothing if there's no load.
pub fn Request.heat_of(self, circuit: Circuit) -> List<Heat> {
  load = @load else return []
  power.worst_heat(circuit.whole(), load, @temperatures)
}

fn is_in_stock(circuit: Circuit, stock: Stock) -> Bool {
  claim result == can_be_built(circuit, stock)

  parts = circuit.parts()
  parts.all(part => parts.count(other => other == part) <= stock.count_of(part))
}

fn Request.has_allowed_shape(self, circuit: Circuit) -> Bool {
  claim result == @fits(circuit)

  (circuit is :divider(_, _)) == (@target is :ratio(_, _)) and circuit.parts().size <= @max_parts
}

fn Request.has_allowed_total(self, circuit: Circuit) -> Bool {
  claim result == @keeps_total(circuit) by {
    if @keeps_total(circuit) and @target is :ratio(_, some(limits)) {
      total_covers(self, circuit, limits, @total_of(circuit).low.value())
      total_covers(self, circuit, limits, @total_of(circuit).high.value())
    }
  }

  :ratio(_, some(limits)) = @target else return true
  @total_of(circuit).is_inside(limits.low, limits.high)
}

fn Request.keeps_ratings(self, circuit: Circuit) -> Bool {
  claim result == @is_safe(circuit)

  heats = @heat_of(circuit)
  prove every heat in heats {
    if @is_safe(circuit) { heat.keeps_rating() }
  } by {
    if @is_safe(circuit) and @load is some(load) { safety_covers(self, circuit, load, heat) }
  }

  heats.all(heat => heat.is_within_rating())
}

// Returns true if `circuit` may be suggested, whether or not it meets the target.
pub fn Request.allows(self, circuit: Circuit, stock: Stock) -> Bool {
  claim result == (can_be_built(circuit, stock) and @keeps_limits(circuit))

  @has_allowed_shape(circuit)
    and is_in_stock(circuit, stock)
    and @has_allowed_total(circuit)
    and @keeps_ratings(circuit)
}
