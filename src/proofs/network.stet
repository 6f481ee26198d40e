// Why every rearrangement is recognized. No move changes how many of a join's branches are alike,
// and matching the branches off one by one finds out whether those counts are equal.
part of network

// An `every` over this covers all numbers, and not just those that fit in 64 bits.
spec data Depth { levels: Int }

spec fn pieces(network: Network, join: Join) -> [Network] {
  claim result.size >= 1
  claim every piece in result { piece.size() <= network.size() }

  if network is :joined(own, first, second) and own == join {
    pieces(first, join) + pieces(second, join)
  } else {
    [network]
  }
}

// Whether the two have the same branches in some order, as far down as `levels` joins.
spec fn is_alike(a: Network, b: Network, levels: Int) -> Bool {
  decreases (levels, 0)

  if levels <= 0 { return true }
  :joined(join, _, _) = a else return a == b
  b is :joined(own, _, _) and own == join and every x in pieces(a, join) + pieces(b, join) {
    copies(pieces(a, join), x, levels - 1) == copies(pieces(b, join), x, levels - 1)
  }
}

spec fn copies(branches: [Network], x: Network, levels: Int) -> Int {
  decreases (levels, 1)

  branches.count(branch => is_alike(branch, x, levels))
}

// Whether the two lists together have as many copies of each branch as `all` does.
spec fn adds_up(some_branches: [Network], others: [Network], all: [Network], levels: Int) -> Bool {
  opaque
  every x: Network {
    copies(some_branches, x, levels) + copies(others, x, levels) == copies(all, x, levels)
  }
}

// Whether `verdict` says if the two are alike, at any depth that reaches all of `a`.
spec fn is_verdict(verdict: Bool, a: Network, b: Network) -> Bool {
  every depth: Depth {
    if depth.levels >= a.size() { verdict == is_alike(a, b, depth.levels) }
  }
}

spec fn is_match(found: Int?, branch: Network, others: [Network]) -> Bool {
  at = found else return every other in others { is_verdict(false, branch, other) }
  0 <= at < others.size and is_verdict(true, branch, others[at])
}

// Whether `unmatched` is what's left of b's branches, once `done` of a's have been matched.
spec fn is_left_over(unmatched: [Network], a: Network, b: Network, join: Join, done: Int) -> Bool {
  0 <= done <= pieces(a, join).size
    and done + unmatched.size == pieces(b, join).size
    and every depth: Depth {
      if depth.levels >= a.size() {
        adds_up(pieces(a, join)[..done], unmatched, pieces(b, join), depth.levels - 1)
      }
    }
}

proof fn alike_have_same_copies(a: Network, b: Network, join: Join, x: Network, levels: Int) {
  require levels >= 1, a is :joined(own, _, _) and own == join, is_alike(a, b, levels)
  decreases (levels, 0)
  claim copies(pieces(a, join), x, levels - 1) == copies(pieces(b, join), x, levels - 1)

  (ours, theirs) = (pieces(a, join), pieces(b, join))
  if (ours + theirs).first_where(each => is_alike(each, x, levels - 1)) is some(y) {
    prove every each in ours + theirs {
      is_alike(each, x, levels - 1) == is_alike(each, y, levels - 1)
    } by {
      alike_is_equivalence(y, x, each, levels - 1)
    }

    prove copies(ours, x, levels - 1) == copies(ours, y, levels - 1)
    prove copies(theirs, x, levels - 1) == copies(theirs, y, levels - 1)
  }
}

proof fn alike_is_equivalence(a: Network, b: Network, x: Network, levels: Int) {
  decreases (levels, 1)
  claim is_alike(a, a, levels)
  claim is_alike(a, b, levels) == is_alike(b, a, levels)
  claim if is_alike(a, b, levels) { is_alike(a, x, levels) == is_alike(b, x, levels) }

  if levels >= 1 and a is :joined(join, _, _) {
    prove every y: Network {
      (not is_alike(a, b, levels)
          or copies(pieces(a, join), y, levels - 1) == copies(pieces(b, join), y, levels - 1))
        and (not is_alike(a, x, levels)
          or copies(pieces(a, join), y, levels - 1) == copies(pieces(x, join), y, levels - 1))
        and (not (b is :joined(own, _, _) and own == join)
          or not is_alike(b, x, levels)
          or copies(pieces(b, join), y, levels - 1) == copies(pieces(x, join), y, levels - 1))
    } by {
      if is_alike(a, b, levels) { alike_have_same_copies(a, b, join, y, levels) }
      if is_alike(a, x, levels) { alike_have_same_copies(a, x, join, y, levels) }
      if b is :joined(own, _, _) and own == join and is_alike(b, x, levels) {
        alike_have_same_copies(b, x, join, y, levels)
      }
    }
  }
}

proof fn copies_add(a: [Network], b: [Network], x: Network, levels: Int) {
  claim copies(a + b, x, levels) == copies(a, x, levels) + copies(b, x, levels)
}

proof fn missing_branch_differs(
  a: Network,
  b: Network,
  join: Join,
  done: Int,
  unmatched: [Network],
  levels: Int,
) {
  require levels >= 1, a is :joined(own, _, _) and own == join, 0 <= done < pieces(a, join).size
  require adds_up(pieces(a, join)[..done], unmatched, pieces(b, join), levels - 1)
  require every each in unmatched { not is_alike(pieces(a, join)[done], each, levels - 1) }
  claim not is_alike(a, b, levels)

  ours = pieces(a, join)
  x = ours[done]
  prove every each in unmatched { not is_alike(each, x, levels - 1) }

  prove copies(unmatched, x, levels - 1) == 0
  prove copies(ours[..done], x, levels - 1) < copies(ours, x, levels - 1)
}

spec fn swap_removed(branches: [Network], at: Int) -> [Network] {
  require 0 <= at < branches.size

  branches.with_item_at(at, branches[branches.size - 1])[..branches.size - 1]
}

proof fn match_adds_up(
  ours: [Network],
  done: Int,
  before: [Network],
  at: Int,
  after: [Network],
  all: [Network],
  levels: Int,
) {
  require 0 <= done < ours.size, 0 <= at < before.size, is_alike(ours[done], before[at], levels)
  require after == swap_removed(before, at)
  require adds_up(ours[..done], before, all, levels)
  claim adds_up(ours[..done + 1], after, all, levels)

  prove every x: Network {
    copies(ours[..done + 1], x, levels) + copies(after, x, levels) == copies(all, x, levels)
  } by {
    alike_is_equivalence(ours[done], before[at], x, levels)
  }
}

proof fn leftovers_decide(a: Network, b: Network, join: Join, unmatched: [Network], levels: Int) {
  require levels >= 1, a is :joined(own, _, _) and own == join
  require pieces(a, join).size + unmatched.size == pieces(b, join).size
  require adds_up(pieces(a, join), unmatched, pieces(b, join), levels - 1)
  claim (unmatched.size == 0) == is_alike(a, b, levels)

  // The other network has more copies of any branch that's left over.
  if unmatched.first() is some(x) {
    if is_alike(a, b, levels) { alike_have_same_copies(a, b, join, x, levels) }
    prove copies(unmatched, x, levels - 1) > 0
  }
}

proof fn one_branch_is_matched(
  found: Int?,
  unmatched: [Network],
  a: Network,
  b: Network,
  join: Join,
  done: Int,
) {
  require a is :joined(own, _, _) and own == join, is_left_over(unmatched, a, b, join, done)
  require done < pieces(a, join).size, is_match(found, pieces(a, join)[done], unmatched)
  claim if found is some(at) {
    is_left_over(swap_removed(unmatched, at), a, b, join, done + 1)
  } else {
    is_verdict(false, a, b)
  }

  (ours, theirs) = (pieces(a, join), pieces(b, join))
  if found is some(at) {
    prove every depth: Depth {
      if depth.levels >= a.size() {
        adds_up(ours[..done + 1], swap_removed(unmatched, at), theirs, depth.levels - 1)
      }
    } by {
      match_adds_up(
        ours,
        done,
        unmatched,
        at,
        swap_removed(unmatched, at),
        theirs,
        depth.levels - 1,
      )
    }
  } else {
    prove every depth: Depth {
      if depth.levels >= a.size() { not is_alike(a, b, depth.levels) }
    } by {
      missing_branch_differs(a, b, join, done, unmatched, depth.levels)
    }
  }
}

proof fn all_branches_are_matched(unmatched: [Network], a: Network, b: Network, join: Join) {
  require a is :joined(own, _, _) and own == join
  require is_left_over(unmatched, a, b, join, pieces(a, join).size)
  claim is_verdict(unmatched.size == 0, a, b)

  prove every depth: Depth {
    if depth.levels >= a.size() { (unmatched.size == 0) == is_alike(a, b, depth.levels) }
  } by {
    leftovers_decide(a, b, join, unmatched, depth.levels)
  }
}

spec fn Move.length(self) -> Int {
  claim result >= 1

  if self is :inside(first, second) | :both(first, second) {
    1 + first.length() + second.length()
  } else {
    1
  }
}

spec fn has_same_top(a: Network, b: Network) -> Bool {
  :joined(join, _, _) = a else return a == b
  b is :joined(own, _, _) and own == join
}

proof fn move_keeps_top(move: Move, network: Network) {
  claim has_same_top(network, move.applied_to(network))

  if move is :both(first, second) {
    move_keeps_top(first, network)
    move_keeps_top(second, first.applied_to(network))
  }
}

proof fn move_keeps_alike(move: Move, network: Network, levels: Int) {
  decreases (levels, 0, move.length())
  claim is_alike(network, move.applied_to(network), levels)

  move_keeps_top(move, network)
  if levels >= 1 and network is :joined(join, _, _) {
    prove every x: Network {
      copies(pieces(network, join), x, levels - 1)
        == copies(pieces(move.applied_to(network), join), x, levels - 1)
    } by {
      move_keeps_copies(move, network, join, x, levels - 1)
    }
  }
}

proof fn move_keeps_copies(move: Move, network: Network, join: Join, x: Network, levels: Int) {
  decreases (levels, 1, move.length())
  claim copies(pieces(network, join), x, levels)
    == copies(pieces(move.applied_to(network), join), x, levels)

  moved = move.applied_to(network)
  if network is :joined(own, left, right) and own == join {
    match move {
      :stay => {}
      :swap => {
        copies_add(pieces(left, join), pieces(right, join), x, levels)
        copies_add(pieces(right, join), pieces(left, join), x, levels)
      }
      :bracket_left | :bracket_right => prove pieces(moved, join) == pieces(network, join)
      :inside(first, second) => {
        move_keeps_copies(first, left, join, x, levels)
        move_keeps_copies(second, right, join, x, levels)
        copies_add(pieces(left, join), pieces(right, join), x, levels)
        copies_add(
          pieces(first.applied_to(left), join),
          pieces(second.applied_to(right), join),
          x,
          levels,
        )
      }
      :both(first, second) => {
        move_keeps_copies(first, network, join, x, levels)
        move_keeps_copies(second, first.applied_to(network), join, x, levels)
      }
    }
  } else {
    move_keeps_top(move, network)
    move_keeps_alike(move, network, levels)
    alike_is_equivalence(network, moved, x, levels)
  }
}

proof fn same_is_alike(a: Network, b: Network, levels: Int) {
  require a.is_same_as(b)
  claim is_alike(a, b, levels)

  prove every move: Move {
    is_alike(a, move.applied_to(a), levels) and is_alike(b, move.applied_to(b), levels)
  } by {
    // The same reason holds in each direction.
    move_keeps_alike(move, a, levels)
    move_keeps_alike(move, b, levels)
  }
}
