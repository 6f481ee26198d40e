// Series and parallel networks, and when two of them are the same one.
import ./stock { Part }

pub type Join = series | parallel
pub type Network = part(Part) | joined(Join, Network, Network)

// What gets built. A divider's output is taken between its top and its bottom.
pub type Circuit = resistor(Network) | divider(top: Network, bottom: Network)

pub spec fn Network.uses_of(self, part: Part) -> Int {
  match self {
    :part(own) => Int(own == part)
    :joined(_, first, second) => first.uses_of(part) + second.uses_of(part)
  }
}

pub spec fn Network.size(self) -> Int {
  claim result >= 1

  match self {
    :part(_) => 1
    :joined(_, first, second) => first.size() + second.size()
  }
}

// Returns the parts from left to right.
pub fn Network.parts(self) -> List<Part> {
  claim every kind: Part { result.count(each => each == kind) == @uses_of(kind) }
  claim result.size == @size()

  match self {
    :part(part) => [part]
    :joined(_, first, second) => first.parts() + second.parts()
  }
}

// Returns the pieces that `join` connects, however they're bracketed. For a + (b + c || d) in
// series, those are a, b and c || d.
pub fn Network.branches(self, join: Join) -> List<Network> {
  if self is :joined(own, first, second) and own == join {
    first.branches(join) + second.branches(join)
  } else {
    [self]
  }
}

// Returns true if the two differ at most in the order of the branches of their joins.
pub fn Network.is_rearrangement_of(self, other: Network) -> Bool {
  :joined(join, _, _) = self else return self == other
  var unmatched = other.branches(join)
  for branch in @branches(join) {
    at = unmatched.find_where(each => branch.is_rearrangement_of(each)) else return false
    _ = unmatched.swap_remove(at)
  }

  unmatched.is_empty()
}

// Returns the network between the circuit's two ends.
pub fn Circuit.whole(self) -> Network {
  match self {
    :resistor(network) => network
    :divider(top, bottom) => :joined(:series, top, bottom)
  }
}

pub fn Circuit.parts(self) -> List<Part> { @whole().parts() }

// Moving a part across a divider's output makes a different circuit.
pub fn Circuit.is_rearrangement_of(self, other: Circuit) -> Bool {
  match (self, other) {
    (:resistor(a), :resistor(b)) => a.is_rearrangement_of(b)
    (:divider(a_top, a_bottom), :divider(b_top, b_bottom)) =>
      a_top.is_rearrangement_of(b_top) and a_bottom.is_rearrangement_of(b_bottom)
    (:resistor(_), :divider(_, _)) | (:divider(_, _), :resistor(_)) => false
  }
}
