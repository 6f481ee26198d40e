// Why a part to buy changes nothing else, and keeps every limit, and why none is overlooked.
part of advice

spec fn with_part(network: Network, position: Int, part: Part) -> Network {
  claim 0 <= position < network.size() or result == network
  claim result.size() == network.size()
  claim if 0 <= position < network.size() { result.part_at(position) == part }

  match network {
    :part(_) => if position == 0 { :part(part) } else { network }
    :joined(join, first, second) => :joined(
      join,
      with_part(first, position, part),
      with_part(second, position - first.size(), part),
    )
  }
}

proof fn replacing_tightens_one(
  network: Network,
  position: Int,
  bought: Part,
  tolerance: Fraction,
) {
  require 0 <= position < network.size(),
    is_tighter_version(bought, network.part_at(position), tolerance)
  claim tightens_one(
    network,
    with_part(network, position, bought),
    network.part_at(position),
    tolerance,
  )

  if network is :joined(_, first, second) {
    if position < first.size() {
      replacing_tightens_one(first, position, bought, tolerance)
    } else {
      replacing_tightens_one(second, position - first.size(), bought, tolerance)
    }
  }
}

// The same resistors, each marked as the part that `network` has in its place.
spec fn relabeled(built: Built, network: Network) -> Built {
  match (built, network) {
    (:resistor(sample), :part(part)) => :resistor(Sample { ..sample, part })
    (:joined(join, a, b), :joined(_, first, second)) =>
      :joined(join, relabeled(a, first), relabeled(b, second))
    else => built
  }
}

spec fn is_safe_at(built: Built, amps: Rational) -> Bool {
  every draw in built.draws(amps) { draw.is_safe() }
}

// A tighter part is also a good sample of the looser one, so whatever can be built after the change
// could have been built before it.
proof fn build_was_possible(
  built: Built,
  before: Network,
  after: Network,
  replaced: Part,
  tolerance: Fraction,
  temperatures: Temperatures,
  amps: Rational,
) {
  require before == after or tightens_one(before, after, replaced, tolerance)
  require built.is_of(after, temperatures)

  spec looser = relabeled(built, before)
  claim looser.is_of(before, temperatures) and looser.ohms() == built.ohms()
  claim if is_safe_at(looser, amps) { is_safe_at(built, amps) }

  if before is :joined(join, a, b) and after is :joined(_, c, d) and built is :joined(_, x, y) {
    (through_x, through_y) =
      (branch_amps(join, amps, x.ohms(), y.ohms()), branch_amps(join, amps, y.ohms(), x.ohms()))
    build_was_possible(x, a, c, replaced, tolerance, temperatures, through_x)
    build_was_possible(y, b, d, replaced, tolerance, temperatures, through_y)
    prove is_safe_at(looser, amps)
      == (is_safe_at(relabeled(x, a), through_x) and is_safe_at(relabeled(y, b), through_y))
    prove is_safe_at(built, amps) == (is_safe_at(x, through_x) and is_safe_at(y, through_y))
  }

  if before is :part(part) and after is :part(bought) and built is :resistor(sample) {
    prove bought.tolerance.value().is_at_most(part.tolerance.value())
    rational.wider_limit_holds(sample.deviation, bought.tolerance.value(), part.tolerance.value())
    prove looser.draws(amps)[0].is_safe() == built.draws(amps)[0].is_safe()
  }
}

proof fn size_is_kept(before: Network, after: Network, replaced: Part, tolerance: Fraction) {
  require tightens_one(before, after, replaced, tolerance)
  claim before.size() == after.size()
}

proof fn upgrade_keeps_limits(upgrade: Upgrade, circuit: Circuit, request: Request) {
  require upgrade.is_of(circuit, request), request.keeps_limits(circuit)
  claim request.keeps_limits(upgrade.circuit)

  (before, after) = (circuit.whole(), upgrade.circuit.whole())
  size_is_kept(before, after, upgrade.replaced, upgrade.tolerance)
  if request.target is :ratio(_, some(limits)) {
    prove every built: Built {
      if built.is_of(after, request.temperatures) { limits.holds(built.ohms()) }
    } by {
      build_was_possible(
        built,
        before,
        after,
        upgrade.replaced,
        upgrade.tolerance,
        request.temperatures,
        rational.whole(1),
      )
    }
  }

  if request.load is some(load) {
    prove every built: Built {
      if built.is_of(after, request.temperatures) { is_safe_at(built, built.amps_under(load)) }
    } by {
      build_was_possible(
        built,
        before,
        after,
        upgrade.replaced,
        upgrade.tolerance,
        request.temperatures,
        built.amps_under(load),
      )
      prove relabeled(built, before).amps_under(load) == built.amps_under(load)
    }
  }
}

// Whether `found` tightens each part before `end` that's looser than `tolerance`.
spec fn has_each_upgrade(
  found: [Upgrade],
  circuit: Circuit,
  tolerance: Fraction,
  end: Int,
) -> Bool {
  every position in 0..end {
    replaced = circuit.whole().part_at(position)
    replaced.tolerance.value().is_at_most(tolerance.value()) or any upgrade in found {
      is_upgrade_at(upgrade.circuit.whole(), circuit.whole(), position, tolerance)
    }
  }
}

spec fn is_upgrade_at(after: Network, before: Network, position: Int, tolerance: Fraction) -> Bool {
  bought = after.part_at(position)
  is_tighter_version(bought, before.part_at(position), tolerance)
    and after == with_part(before, position, bought)
}

spec fn changed_position(before: Network, after: Network) -> Int {
  claim 0 <= result < before.size()

  (:joined(_, a, b), :joined(_, c, d)) = (before, after) else return 0
  if a != c { changed_position(a, c) } else { a.size() + changed_position(b, d) }
}

proof fn change_has_position(before: Network, after: Network, replaced: Part, tolerance: Fraction) {
  require tightens_one(before, after, replaced, tolerance)
  claim before != after and is_upgrade_at(after, before, changed_position(before, after), tolerance)

  if before is :joined(_, a, b) and after is :joined(_, c, d) {
    if tightens_one(a, c, replaced, tolerance) and b == d {
      change_has_position(a, c, replaced, tolerance)
    } else {
      change_has_position(b, d, replaced, tolerance)
    }
  }
}

proof fn no_other_upgrade_wins(
  options: [Upgrade],
  circuit: Circuit,
  tolerance: Fraction,
  error: Fraction,
  request: Request,
) {
  require has_each_upgrade(options, circuit, tolerance, circuit.whole().size())
  require every option in options {
    option.is_of(circuit, request) and error.value().is_at_most(option.error.value())
  }

  claim cannot_win(circuit, tolerance, error, request)

  prove every upgrade: Upgrade {
    if upgrade.is_of(circuit, request) and upgrade.tolerance == tolerance {
      error.value().is_at_most(upgrade.error.value())
    }
  } by {
    (before, after) = (circuit.whole(), upgrade.circuit.whole())
    position = changed_position(before, after)
    change_has_position(before, after, upgrade.replaced, tolerance)
    prove any option in options {
      is_upgrade_at(option.circuit.whole(), before, position, tolerance)
    }

    if options.first_where(
      option => is_upgrade_at(option.circuit.whole(), before, position, tolerance)
    ) is some(option) {
      rational.order_is_transitive(error.value(), option.error.value(), upgrade.error.value())
    }
  }
}

// Whether `tolerance` is that of the loosest part before `end`.
spec fn is_loosest(tolerance: Rational, circuit: Circuit, end: Int) -> Bool {
  (any i in 0..end { tolerance_at(circuit, i) == tolerance })
    and every i in 0..end { tolerance_at(circuit, i).is_at_most(tolerance) }
}

proof fn loosest_grows(before: Rational, after: Rational, circuit: Circuit, end: Int) {
  require is_loosest(before, circuit, end), after == before or after == tolerance_at(circuit, end)
  require before.is_at_most(after), tolerance_at(circuit, end).is_at_most(after)
  claim is_loosest(after, circuit, end + 1)
}

proof fn loosest_parts_decide(circuit: Circuit, rival: Circuit, own: Rational, rivals: Rational) {
  require is_loosest(own, circuit, circuit.whole().size()),
    is_loosest(rivals, rival, rival.whole().size())
  claim has_tighter_parts(circuit, rival) == not rivals.is_at_most(own)

  if rivals.is_at_most(own) {
    // None of the rival's parts is looser than the circuit's loosest.
    prove every j in 0..rival.whole().size() { tolerance_at(rival, j).is_at_most(own) }
  } else {
    // The rival's loosest part is looser than each of the circuit's.
    prove every i in 0..circuit.whole().size() { not rivals.is_at_most(tolerance_at(circuit, i)) }
  }
}
