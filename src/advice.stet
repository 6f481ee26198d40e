// Compares two ways to improve a circuit: adding another part, and using a tighter one.
part proofs/advice

import ./bounds { Temperatures }
import ./fraction { Fraction }
import ./network { Circuit, Network }
import ./physics { Built, Sample, branch_amps }
import ./rational { Rational }
import ./request { Request }
import ./shortlist { Suggestion }
import ./stock { Part }

// The tolerances that resistors are sold in, in hundredths of a percent, from the loosest.
const grades = [1000, 500, 200, 100, 50, 25, 10, 5, 2, 1]

// A part to buy, which differs from the one that it replaces only in its tolerance.
pub data Upgrade { replaced: Part, tolerance: Fraction, circuit: Circuit, error: Fraction }

pub type Advice =
  | use_tighter_stock     // The smaller circuit already wins, and its loosest part is tighter.
  | keep_as_is            // The larger circuit is no better, for some other reason.
  | buy_tighter(Upgrade)  // The larger circuit is better, but not once a part is upgraded.
  | add_part              // No single upgrade beats the larger circuit.

// Whether `bought` is `replaced` with a tighter `tolerance`, and is otherwise the same.
pub spec fn is_tighter_version(bought: Part, replaced: Part, tolerance: Fraction) -> Bool {
  bought.ohms == replaced.ohms
    and bought.drift == replaced.drift
    and bought.rating == replaced.rating
    and bought.tolerance == tolerance
    and not replaced.tolerance.value().is_at_most(tolerance.value())
}

// Whether `after` is `before` with one `replaced` tightened, and no other change.
pub spec fn tightens_one(
  before: Network,
  after: Network,
  replaced: Part,
  tolerance: Fraction,
) -> Bool {
  match before {
    :part(part) => part == replaced
      and after is :part(bought)
      and is_tighter_version(bought, replaced, tolerance)
    :joined(join, a, b) => after is :joined(own, c, d)
      and own == join
      and ((tightens_one(a, c, replaced, tolerance) and b == d)
        or (a == c and tightens_one(b, d, replaced, tolerance)))
  }
}

// Whether this is what buying one part would make of `circuit`, with its true error.
pub spec fn Upgrade.is_of(self, circuit: Circuit, request: Request) -> Bool {
  (@circuit is :divider(_, _)) == (circuit is :divider(_, _))
    and tightens_one(circuit.whole(), @circuit.whole(), @replaced, @tolerance)
    and request.is_worst_error(@circuit, @error)
}

// Replaces the part at `position`, counting from the left. There may be none there.
fn with_part_at(network: Network, position: Int, part: Part) -> Network {
  claim result == with_part(network, position, part)

  match network {
    :part(_) => if position == 0 { :part(copy part) } else { network }
    :joined(join, first, second) => :joined(
      join,
      with_part_at(first, position, part),
      with_part_at(second, position - first.parts().size, part),
    )
  }
}

fn replacing(circuit: Circuit, position: Int, part: Part) -> Circuit {
  claim (result is :divider(_, _)) == (circuit is :divider(_, _))
  claim result.whole() == with_part(circuit.whole(), position, part)

  match circuit {
    :resistor(network) => :resistor(with_part_at(network, position, part))
    :divider(top, bottom) => :divider(
      with_part_at(top, position, part),
      with_part_at(bottom, position - top.parts().size, part),
    )
  }
}

// Returns each way to tighten one of the circuit's parts to `tolerance`.
fn upgrades(circuit: Circuit, tolerance: Fraction, request: Request) -> List<Upgrade> {
  claim every upgrade in result {
    upgrade.is_of(circuit, request) and upgrade.tolerance == tolerance
  }

  var found = List<Upgrade>()
  for position, replaced in circuit.parts() {
    if not tolerance.is_below(replaced.tolerance) { continue }
    bought = Part { ..replaced, tolerance: copy tolerance }
    upgraded = replacing(circuit, position, bought)
    proof replacing_tightens_one(circuit.whole(), position, bought, tolerance)
    found.push(Upgrade {
      replaced,
      tolerance,
      circuit: upgraded,
      error: request.error_of(upgraded),
    })
  }

  found
}

// Looser parts cost less, so this returns the best upgrade of the loosest grade that's enough.
fn cheapest_upgrade(circuit: Circuit, error_to_beat: Fraction, request: Request) -> Upgrade? {
  claim if result is some(upgrade) {
    upgrade.is_of(circuit, request) and upgrade.error.is_below(error_to_beat)
  }

  for grade in grades {
    var options = upgrades(circuit, Fraction(grade, 10_000).reduced(), request)
    options.sort_with((a, b) => a.error.is_below(b.error))
    if options.first() is some(best) and best.error.is_below(error_to_beat) { return best }
  }

  none
}

fn loosest_tolerance(circuit: Circuit) -> Fraction {
  var loosest = Fraction(0)
  for part in circuit.parts() { loosest = fraction.larger(loosest, part.tolerance) }
  loosest
}

// Takes the best circuit of some size, and the best one with another part.
pub fn compare(smaller: Suggestion, larger: Suggestion, request: Request) -> Advice {
  claim if result is :use_tighter_stock { smaller.error.is_below(larger.error) }
  claim if result is :buy_tighter(upgrade) {
    upgrade.is_of(smaller.circuit, request) and upgrade.error.is_below(larger.error)
  }

  claim if result is :buy_tighter(upgrade) and request.keeps_limits(smaller.circuit) {
    request.keeps_limits(upgrade.circuit)
  } by {
    if result is :buy_tighter(upgrade) and request.keeps_limits(smaller.circuit) {
      upgrade_keeps_limits(upgrade, smaller.circuit, request)
    }
  }

  if larger.error.is_below(smaller.error) {
    upgrade = cheapest_upgrade(smaller.circuit, larger.error, request) else return :add_part
    return :buy_tighter(upgrade)
  }

  is_tighter = loosest_tolerance(smaller.circuit).is_below(loosest_tolerance(larger.circuit))
  if is_tighter and smaller.error.is_below(larger.error) { :use_tighter_stock } else { :keep_as_is }
}
