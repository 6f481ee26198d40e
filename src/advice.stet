// Compares two ways to improve a circuit: adding another part, and using a tighter one.
part proofs/advice

import ./bounds { Temperatures }
import ./fraction { Fraction }
import ./network { Circuit, Network }
import ./physics { Built, Sample, branch_amps }
import ./rational { Rational }
import ./request { Request, can_be_built }
import ./shortlist { Suggestion }
import ./stock { Part, Stock }

// The tolerances that resistors are sold in, from the loosest.
pub const grades: List<Fraction> =
  [1000, 500, 200, 100, 50, 25, 10, 5, 2, 1].map(parts => Fraction(parts, 10_000).reduced())

pub const tightest_grade: Fraction = grades[grades.size - 1]

// A part to buy, which differs from the one that it replaces only in its tolerance.
pub data Upgrade { replaced: Part, tolerance: Fraction, circuit: Circuit, error: Fraction }

pub type Advice =
  | use_tighter_stock     // The smaller circuit already wins, and its loosest part is tighter.
  | keep_as_is            // The larger circuit is no better, for some other reason.
  | buy_tighter(Upgrade)  // The larger circuit is better, but not once a part is upgraded.
  | add_part              // No single upgrade of a smaller circuit beats the larger one.

// Whether `bought` is `replaced` with a tighter `tolerance`, and is otherwise the same.
pub spec fn is_tighter_version(bought: Part, replaced: Part, tolerance: Fraction) -> Bool {
  bought.ohms == replaced.ohms
    and bought.drift == replaced.drift
    and bought.rating == replaced.rating
    and bought.tolerance == tolerance
    and not replaced.tolerance.value().is_at_most(tolerance.value())
}

// Whether `after` is `before` with one `replaced` tightened, and no other change.
pub spec fn tightens_one(
  before: Network,
  after: Network,
  replaced: Part,
  tolerance: Fraction,
) -> Bool {
  match before {
    :part(part) => part == replaced
      and after is :part(bought)
      and is_tighter_version(bought, replaced, tolerance)
    :joined(join, a, b) => after is :joined(own, c, d)
      and own == join
      and ((tightens_one(a, c, replaced, tolerance) and b == d)
        or (a == c and tightens_one(b, d, replaced, tolerance)))
  }
}

// Whether this is what buying one part would make of `circuit`, with its true error.
pub spec fn Upgrade.is_of(self, circuit: Circuit, request: Request) -> Bool {
  (@circuit is :divider(_, _)) == (circuit is :divider(_, _))
    and tightens_one(circuit.whole(), @circuit.whole(), @replaced, @tolerance)
    and request.is_worst_error(@circuit, @error)
}

// Whether tightening any one part to `tolerance` leaves an error of at least `error`.
pub spec fn cannot_win(
  circuit: Circuit,
  tolerance: Fraction,
  error: Fraction,
  request: Request,
) -> Bool {
  every upgrade: Upgrade {
    if upgrade.is_of(circuit, request) and upgrade.tolerance == tolerance {
      error.value().is_at_most(upgrade.error.value())
    }
  }
}

spec fn none_can_win(
  circuits: [Circuit],
  tolerance: Fraction,
  error: Fraction,
  request: Request,
) -> Bool {
  every circuit in circuits { cannot_win(circuit, tolerance, error, request) }
}

// Whether it has fewer parts than `larger`, and keeps every count and limit as it's stocked.
pub spec fn may_be_tightened(
  circuit: Circuit,
  larger: Circuit,
  stock: Stock,
  request: Request,
) -> Bool {
  circuit.whole().size() < larger.whole().size()
    and can_be_built(circuit, stock)
    and request.keeps_limits(circuit)
}

// Replaces the part at `position`, counting from the left. There may be none there.
fn with_part_at(network: Network, position: Int, part: Part) -> Network {
  claim result == with_part(network, position, part)

  match network {
    :part(_) => if position == 0 { :part(copy part) } else { network }
    :joined(join, first, second) => :joined(
      join,
      with_part_at(first, position, part),
      with_part_at(second, position - first.parts().size, part),
    )
  }
}

fn replacing(circuit: Circuit, position: Int, part: Part) -> Circuit {
  claim (result is :divider(_, _)) == (circuit is :divider(_, _))
  claim result.whole() == with_part(circuit.whole(), position, part)

  match circuit {
    :resistor(network) => :resistor(with_part_at(network, position, part))
    :divider(top, bottom) => :divider(
      with_part_at(top, position, part),
      with_part_at(bottom, position - top.parts().size, part),
    )
  }
}

// Returns each way to tighten one of the circuit's parts to `tolerance`.
fn upgrades(circuit: Circuit, tolerance: Fraction, request: Request) -> List<Upgrade> {
  claim every upgrade in result {
    upgrade.is_of(circuit, request) and upgrade.tolerance == tolerance
  }

  claim has_each_upgrade(result, circuit, tolerance, circuit.whole().size())

  var found = List<Upgrade>()
  for position, replaced in circuit.parts() {
    invariant has_each_upgrade(found, circuit, tolerance, position)

    if not tolerance.is_below(replaced.tolerance) { continue }
    bought = Part { ..replaced, tolerance: copy tolerance }
    upgraded = replacing(circuit, position, bought)
    proof replacing_tightens_one(circuit.whole(), position, bought, tolerance)
    prove is_upgrade_at(upgraded.whole(), circuit.whole(), position, tolerance)
    found.push(Upgrade {
      replaced,
      tolerance,
      circuit: upgraded,
      error: request.error_of(upgraded),
    })
  }

  found
}

fn Upgrade.outranks(self, other: Upgrade) -> Bool {
  if not @error.equals(other.error) { return @error.is_below(other.error) }
  @circuit.parts().size < other.circuit.parts().size
}

// Of the upgrades to `grade` that win, returns the one with the least error, and then the fewest
// parts.
pub fn best_upgrade(
  circuits: [Circuit],
  grade: Fraction,
  error_to_beat: Fraction,
  request: Request,
) -> Upgrade? {
  claim if result is some(upgrade) {
    upgrade.tolerance == grade
      and upgrade.error.is_below(error_to_beat)
      and any circuit in circuits { upgrade.is_of(circuit, request) }
  } else {
    none_can_win(circuits, grade, error_to_beat, request)
  }

  var best: Upgrade? = none
  for done, circuit in circuits {
    invariant if best is some(upgrade) {
      upgrade.tolerance == grade
        and upgrade.error.is_below(error_to_beat)
        and any earlier in circuits { upgrade.is_of(earlier, request) }
    } else {
      none_can_win(circuits[..done], grade, error_to_beat, request)
    }

    options = upgrades(circuit, grade, request)
    var winners = options.filter(option => option.error.is_below(error_to_beat))
    winners.sort_with((a, b) => a.outranks(b))
    winner = winners.first() else {
      proof no_other_upgrade_wins(options, circuit, grade, error_to_beat, request)
      continue
    }

    if best is some(earlier) and not winner.outranks(earlier) { continue }
    best = winner
  }

  best
}

// Looser parts cost less, so this returns the best upgrade of the loosest grade that's enough.
fn cheapest_upgrade(circuits: [Circuit], error_to_beat: Fraction, request: Request) -> Upgrade? {
  claim if result is some(upgrade) {
    upgrade.error.is_below(error_to_beat)
      and any circuit in circuits { upgrade.is_of(circuit, request) }
  }

  claim if result is some(upgrade) {
    any i, grade in grades {
      grade == upgrade.tolerance
        and every looser in grades[..i] { none_can_win(circuits, looser, error_to_beat, request) }
    }
  } else {
    every grade in grades { none_can_win(circuits, grade, error_to_beat, request) }
  }

  for i, grade in grades {
    invariant every looser in grades[..i] { none_can_win(circuits, looser, error_to_beat, request) }

    if best_upgrade(circuits, grade, error_to_beat, request) is some(best) { return best }
  }

  none
}

spec fn tolerance_at(circuit: Circuit, position: Int) -> Rational {
  circuit.whole().part_at(position).tolerance.value()
}

// Whether each of its parts is tighter than one of the rival's.
pub spec fn has_tighter_parts(circuit: Circuit, rival: Circuit) -> Bool {
  any j in 0..rival.whole().size() {
    every i in 0..circuit.whole().size() {
      not tolerance_at(rival, j).is_at_most(tolerance_at(circuit, i))
    }
  }
}

fn loosest_tolerance(circuit: Circuit) -> Fraction {
  claim is_loosest(result.value(), circuit, circuit.whole().size())

  parts = circuit.parts()
  var loosest = parts[0].tolerance
  for done in 1..parts.size {
    invariant is_loosest(loosest.value(), circuit, done)

    spec before = loosest
    loosest = fraction.larger(loosest, parts[done].tolerance)
    proof loosest_grows(before.value(), loosest.value(), circuit, done)
  }

  loosest
}

// Takes the best circuit of some size as `larger`, and the best of all that have fewer parts. The
// part to buy may go in that one, or in any of the `contenders` that may be tightened.
pub fn compare(
  smaller: Suggestion,
  larger: Suggestion,
  contenders: [Circuit],
  stock: Stock,
  request: Request,
) -> Advice {
  spec offered = [smaller.circuit] + contenders
  claim (result is :use_tighter_stock)
    == (smaller.error.is_below(larger.error) and has_tighter_parts(smaller.circuit, larger.circuit))
  claim (result is :use_tighter_stock | :keep_as_is) == smaller.error.is_at_most(larger.error)
  claim if result is :add_part {
    every grade in grades {
      every circuit in offered {
        if may_be_tightened(circuit, larger.circuit, stock, request) {
          cannot_win(circuit, grade, larger.error, request)
        }
      }
    }
  }

  claim if result is :buy_tighter(upgrade) {
    upgrade.error.is_below(larger.error) and any circuit in offered {
      upgrade.is_of(circuit, request) and may_be_tightened(circuit, larger.circuit, stock, request)
    }
  }

  claim if result is :buy_tighter(upgrade) { request.keeps_limits(upgrade.circuit) }

  // The part to buy has the first of the grades that can win.
  claim if result is :buy_tighter(upgrade) {
    any i, grade in grades {
      grade == upgrade.tolerance and every looser in grades[..i] {
        every circuit in offered {
          if may_be_tightened(circuit, larger.circuit, stock, request) {
            cannot_win(circuit, looser, larger.error, request)
          }
        }
      }
    }
  }

  if larger.error.is_below(smaller.error) {
    allowed = ([smaller.circuit] + contenders).filter(
      circuit => circuit.parts().size < larger.circuit.parts().size
        and request.allows(circuit, stock)
    )
    upgrade = cheapest_upgrade(allowed, larger.error, request) else return :add_part
    prove every circuit in allowed {
      if upgrade.is_of(circuit, request) { request.keeps_limits(upgrade.circuit) }
    } by {
      if upgrade.is_of(circuit, request) { upgrade_keeps_limits(upgrade, circuit, request) }
    }

    return :buy_tighter(upgrade)
  }

  is_tighter = loosest_tolerance(smaller.circuit).is_below(loosest_tolerance(larger.circuit))
  prove is_tighter == has_tighter_parts(smaller.circuit, larger.circuit) by {
    loosest_parts_decide(
      smaller.circuit,
      larger.circuit,
      loosest_tolerance(smaller.circuit).value(),
      loosest_tolerance(larger.circuit).value(),
    )
  }

  if is_tighter and smaller.error.is_below(larger.error) { :use_tighter_stock } else { :keep_as_is }
}
