// A slow, plain model of the spec, for tests to compare the program with. It shares the program's
// types and its fractions, and must call none of its rules.
import ./fraction { Fraction }
import ./network { Circuit, Join, Network }
import ./stock { Part }

// A network in a standard form, in which each join's branches are unbracketed and sorted. Two
// networks are rearrangements of each other just if their wirings are equal.
pub data Wiring { join: Join?, branches: List<Text> }

pub fn Wiring.of_part(part: Part) -> Wiring {
  figures = [part.ohms, part.tolerance, part.drift, part.rating else Fraction(0)]
  Wiring { join: none, branches: [figures.map(each => "{each.top}/{each.bottom}").join(" ")] }
}

pub fn Wiring.text(self) -> Text {
  join = @join else return @branches[0]
  "{join.name}({@branches.join(", ")})"
}

pub fn Wiring.joined(self, join: Join, other: Wiring) -> Wiring {
  branches =
    [self, other].flat_map(side => if side.join == join { side.branches } else { [side.text()] })
  Wiring { join, branches: branches.sorted() }
}

pub fn Wiring.of(network: Network) -> Wiring {
  match network {
    :part(part) => Wiring.of_part(part)
    :joined(join, first, second) => Wiring.of(first).joined(join, Wiring.of(second))
  }
}

// Returns the wiring of each of a divider's legs, or of a resistor's one network.
pub fn wiring_of(circuit: Circuit) -> List<Text> {
  match circuit {
    :resistor(network) => [Wiring.of(network).text()]
    :divider(top, bottom) => [Wiring.of(top).text(), Wiring.of(bottom).text()]
  }
}
