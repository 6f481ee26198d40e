// Why a part to buy changes nothing else, and keeps every limit.
part of advice

spec fn with_part(network: Network, position: Int, part: Part) -> Network {
  claim 0 <= position < network.size() or result == network

  match network {
    :part(_) => if position == 0 { :part(part) } else { network }
    :joined(join, first, second) => :joined(
      join,
      with_part(first, position, part),
      with_part(second, position - first.size(), part),
    )
  }
}

proof fn replacing_tightens_one(
  network: Network,
  position: Int,
  bought: Part,
  tolerance: Fraction,
) {
  require 0 <= position < network.size(),
    is_tighter_version(bought, network.part_at(position), tolerance)
  claim tightens_one(
    network,
    with_part(network, position, bought),
    network.part_at(position),
    tolerance,
  )

  if network is :joined(_, first, second) {
    if position < first.size() {
      replacing_tightens_one(first, position, bought, tolerance)
    } else {
      replacing_tightens_one(second, position - first.size(), bought, tolerance)
    }
  }
}

// The same resistors, each marked as the part that `network` has in its place.
spec fn relabeled(built: Built, network: Network) -> Built {
  match (built, network) {
    (:resistor(sample), :part(part)) => :resistor(Sample { ..sample, part })
    (:joined(join, a, b), :joined(_, first, second)) =>
      :joined(join, relabeled(a, first), relabeled(b, second))
    else => built
  }
}

spec fn is_safe_at(built: Built, amps: Rational) -> Bool {
  every draw in built.draws(amps) { draw.is_safe() }
}

// A tighter part is also a good sample of the looser one, so whatever can be built after the change
// could have been built before it.
proof fn build_was_possible(
  built: Built,
  before: Network,
  after: Network,
  replaced: Part,
  tolerance: Fraction,
  temperatures: Temperatures,
  amps: Rational,
) {
  require before == after or tightens_one(before, after, replaced, tolerance)
  require built.is_of(after, temperatures)

  spec looser = relabeled(built, before)
  claim looser.is_of(before, temperatures) and looser.ohms() == built.ohms()
  claim if is_safe_at(looser, amps) { is_safe_at(built, amps) }

  if before is :joined(join, a, b) and after is :joined(_, c, d) and built is :joined(_, x, y) {
    (through_x, through_y) =
      (branch_amps(join, amps, x.ohms(), y.ohms()), branch_amps(join, amps, y.ohms(), x.ohms()))
    build_was_possible(x, a, c, replaced, tolerance, temperatures, through_x)
    build_was_possible(y, b, d, replaced, tolerance, temperatures, through_y)
    prove is_safe_at(looser, amps)
      == (is_safe_at(relabeled(x, a), through_x) and is_safe_at(relabeled(y, b), through_y))
    prove is_safe_at(built, amps) == (is_safe_at(x, through_x) and is_safe_at(y, through_y))
  }

  if before is :part(part) and after is :part(bought) and built is :resistor(sample) {
    prove bought.tolerance.value().is_at_most(part.tolerance.value())
    rational.wider_limit_holds(sample.deviation, bought.tolerance.value(), part.tolerance.value())
    prove looser.draws(amps)[0].is_safe() == built.draws(amps)[0].is_safe()
  }
}

proof fn size_is_kept(before: Network, after: Network, replaced: Part, tolerance: Fraction) {
  require tightens_one(before, after, replaced, tolerance)
  claim before.size() == after.size()
}

proof fn upgrade_keeps_limits(upgrade: Upgrade, circuit: Circuit, request: Request) {
  require upgrade.is_of(circuit, request), request.keeps_limits(circuit)
  claim request.keeps_limits(upgrade.circuit)

  (before, after) = (circuit.whole(), upgrade.circuit.whole())
  size_is_kept(before, after, upgrade.replaced, upgrade.tolerance)
  if request.target is :ratio(_, some(limits)) {
    prove every built: Built {
      if built.is_of(after, request.temperatures) { limits.holds(built.ohms()) }
    } by {
      build_was_possible(
        built,
        before,
        after,
        upgrade.replaced,
        upgrade.tolerance,
        request.temperatures,
        rational.whole(1),
      )
    }
  }

  if request.load is some(load) {
    prove every built: Built {
      if built.is_of(after, request.temperatures) { is_safe_at(built, built.amps_under(load)) }
    } by {
      build_was_possible(
        built,
        before,
        after,
        upgrade.replaced,
        upgrade.tolerance,
        request.temperatures,
        built.amps_under(load),
      )
      prove relabeled(built, before).amps_under(load) == built.amps_under(load)
    }
  }
}
