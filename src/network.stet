// Series and parallel networks, and when two of them are the same one.
part proofs/network

import ./stock { Part }

pub type Join = series | parallel
pub type Network = part(Part) | joined(Join, Network, Network)

// What gets built. A divider's output is taken between its top and its bottom.
pub type Circuit = resistor(Network) | divider(top: Network, bottom: Network)

pub spec fn Network.uses_of(self, part: Part) -> Int {
  claim result >= 0

  match self {
    :part(own) => Int(own == part)
    :joined(_, first, second) => first.uses_of(part) + second.uses_of(part)
  }
}

pub spec fn Network.part_at(self, position: Int) -> Part {
  match self {
    :part(part) => part
    :joined(_, first, second) => if position < first.size() {
      first.part_at(position)
    } else {
      second.part_at(position - first.size())
    }
  }
}

pub spec fn Network.size(self) -> Int {
  claim result >= 1

  match self {
    :part(_) => 1
    :joined(_, first, second) => first.size() + second.size()
  }
}

// A way to rearrange a network. One that doesn't apply leaves it as it is.
pub spec type Move =
  | stay
  | swap                // a + b becomes b + a, and likewise in parallel.
  | bracket_left        // a + (b + c) becomes (a + b) + c.
  | bracket_right       // (a + b) + c becomes a + (b + c).
  | inside(Move, Move)  // One move for each side of a join.
  | both(Move, Move)    // One move, and then another.

pub spec fn Move.applied_to(self, network: Network) -> Network {
  :joined(join, left, right) = network else return network
  match self {
    :stay => network
    :swap => :joined(join, right, left)
    :bracket_left => if right is :joined(own, b, c) and own == join {
      :joined(join, :joined(join, left, b), c)
    } else {
      network
    }
    :bracket_right => if left is :joined(own, a, b) and own == join {
      :joined(join, a, :joined(join, b, right))
    } else {
      network
    }
    :inside(first, second) => :joined(join, first.applied_to(left), second.applied_to(right))
    :both(first, second) => second.applied_to(first.applied_to(network))
  }
}

// Whether some moves turn either of the two into the other.
pub spec fn Network.is_same_as(self, other: Network) -> Bool {
  any move: Move {
    move.applied_to(self) == other or move.applied_to(other) == self
  }
}

pub spec fn Circuit.is_same_as(self, other: Circuit) -> Bool {
  match (self, other) {
    (:resistor(a), :resistor(b)) => a.is_same_as(b)
    (:divider(a_top, a_bottom), :divider(b_top, b_bottom)) =>
      a_top.is_same_as(b_top) and a_bottom.is_same_as(b_bottom)
    else => false
  }
}

// Returns the parts from left to right.
pub fn Network.parts(self) -> List<Part> {
  claim every kind: Part { result.count(each => each == kind) == @uses_of(kind) }
  claim result.size == @size()
  claim every position, part in result { part == @part_at(position) }

  match self {
    :part(part) => [part]
    :joined(_, first, second) => first.parts() + second.parts()
  }
}

// Returns the pieces that `join` connects, however they're bracketed. For a + (b + c || d) in
// series, those are a, b and c || d.
pub fn Network.branches(self, join: Join) -> List<Network> {
  claim result == pieces(self, join)

  if self is :joined(own, first, second) and own == join {
    first.branches(join) + second.branches(join)
  } else {
    [self]
  }
}

// Returns true if the two differ at most in the order of the branches of their joins.
pub fn Network.is_rearrangement_of(self, other: Network) -> Bool {
  claim if @is_same_as(other) { result } by {
    if @is_same_as(other) { same_is_alike(self, other, @size()) }
  }

  claim is_verdict(result, self, other)

  :joined(join, _, _) = self else return self == other
  var unmatched = other.branches(join)
  for done, branch in @branches(join) {
    // Each branch so far has used up one of the other's that's like it.
    invariant is_left_over(unmatched, self, other, join, done)

    found = branch.find_rearrangement(unmatched)
    proof one_branch_is_matched(found, unmatched, self, other, join, done)
    at = found else return false
    _ = unmatched.swap_remove(at)
  }

  proof all_branches_are_matched(unmatched, self, other, join)
  unmatched.is_empty()
}

fn Network.find_rearrangement(self, others: [Network]) -> Size? {
  claim is_match(result, self, others)

  for at, other in others {
    if @is_rearrangement_of(other) { return at }
  }

  none
}

// Returns the network between the circuit's two ends.
pub fn Circuit.whole(self) -> Network {
  match self {
    :resistor(network) => network
    :divider(top, bottom) => :joined(:series, top, bottom)
  }
}

pub fn Circuit.parts(self) -> List<Part> { @whole().parts() }

pub fn Circuit.count_of(self, part: Part) -> Int {
  claim result == @whole().uses_of(part)

  @parts().count(each => each == part)
}

// Moving a part across a divider's output makes a different circuit.
pub fn Circuit.is_rearrangement_of(self, other: Circuit) -> Bool {
  claim if @is_same_as(other) { result }

  match (self, other) {
    (:resistor(a), :resistor(b)) => a.is_rearrangement_of(b)
    (:divider(a_top, a_bottom), :divider(b_top, b_bottom)) =>
      a_top.is_rearrangement_of(b_top) and a_bottom.is_rearrangement_of(b_bottom)
    (:resistor(_), :divider(_, _)) | (:divider(_, _), :resistor(_)) => false
  }
}
