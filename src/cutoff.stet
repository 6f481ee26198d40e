// What a circuit has to beat to get on a full shortlist of circuits of its size.
import ./bounds { Temperatures }
import ./estimate { Span, is_clearly_above }
import ./fraction { Fraction }
import ./request { Request }
import ./shortlist { Suggestion }
import ./stock { Part, Stock }

// A divider's ratio is 1 / (1 + top / bottom), and its swing is the highest value of top / bottom
// over the lowest. `most_swing` is the most that fits in the window, if there's such a limit.
pub type Cutoff { pub readonly window: Span, low_total: F64, most_swing: Fraction? }

pub fn Cutoff.unlimited() -> Cutoff {
  Cutoff { window: Span.unlimited(), low_total: 0.0, most_swing: none }
}

// Lets through whatever may meet the target.
pub fn Cutoff.within(request: Request) -> Cutoff {
  Cutoff { ..Cutoff.unlimited(), window: Span.around(request.target, request.within) }
}

// Takes the last circuit on the shortlist.
pub fn Cutoff.of(last: Suggestion, request: Request) -> Cutoff {
  (low, high) = request.target.window(last.error)
  window = Span.around(request.target, last.error)
  if request.target is :ratio(_, _) and swing_between(low, high) is some(most_swing) {
    return Cutoff { window, low_total: request.total_of(last.circuit).low.to_float(), most_swing }
  }

  Cutoff { ..Cutoff.unlimited(), window }
}

// Returns the most that a divider can swing between these ratios, if there's such a limit.
fn swing_between(low: Fraction, high: Fraction) -> Fraction? {
  one = Fraction(1)
  if not low.is_positive() or not high.is_below(one) { return none }
  high.times(one.minus(low)).over(low.times(one.minus(high)))
}

// Returns the swing of a divider with `part` as each leg. A leg never varies less than its tightest
// part does, so no divider swings less than this is for its tightest part.
pub fn least_swing(part: Part, temperatures: Temperatures) -> Fraction {
  own = bounds.of_part(part, temperatures)
  spread = own.high.over(own.low).reduced()
  spread.times(spread)
}

// Returns false only if each part varies too much for any circuit of them to meet the target. A
// resistor has one leg and not two, so its window is squared to compare it with a swing.
pub fn has_tight_enough_part(stock: Stock, request: Request) -> Bool {
  (low, high) = request.target.window(request.within)
  if not low.is_positive() { return true }
  most = match request.target {
    :resistance(_) => high.times(high).over(low.times(low))
    :ratio(_, _) => swing_between(low, high) else return true
  }

  stock.bins.any(bin => least_swing(bin.part, request.temperatures).is_at_most(most))
}

// Whether a divider with this total would lose a tie on error.
pub fn Cutoff.wins_tie_with(self, total: Span) -> Bool { is_clearly_above(@low_total, total.low) }

// Whether a divider that swings at least this much could have less error, and not just tie.
pub fn Cutoff.can_be_beaten_with(self, swing: Fraction) -> Bool {
  most = @most_swing else return true
  swing.is_below(most)
}
