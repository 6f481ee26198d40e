// A slow, plain model of the spec, for tests to compare the program with. It shares the program's
// types and its fractions, and must call none of its rules.
import ./bounds { Bounds, Temperatures }
import ./fraction { Fraction }
import ./helpers { every_divider, every_resistor }
import ./network { Circuit, Join, Network }
import ./power { Load }
import ./request { Request }
import ./stock { Part, Stock }

// A network in a standard form, in which each join's branches are unbracketed and sorted. Two
// networks are rearrangements of each other just if their wirings are equal.
pub data Wiring { join: Join?, branches: List<Text> }

pub fn Wiring.of_part(part: Part) -> Wiring {
  figures = [part.ohms, part.tolerance, part.drift, part.rating else Fraction(0)]
  Wiring { join: none, branches: [figures.map(each => "{each.top}/{each.bottom}").join(" ")] }
}

pub fn Wiring.text(self) -> Text {
  join = @join else return @branches[0]
  "{join.name}({@branches.join(", ")})"
}

pub fn Wiring.joined(self, join: Join, other: Wiring) -> Wiring {
  branches =
    [self, other].flat_map(side => if side.join == join { side.branches } else { [side.text()] })
  Wiring { join, branches: branches.sorted() }
}

pub fn Wiring.of(network: Network) -> Wiring {
  match network {
    :part(part) => Wiring.of_part(part)
    :joined(join, first, second) => Wiring.of(first).joined(join, Wiring.of(second))
  }
}

// Returns the wiring of each of a divider's legs, or of a resistor's one network.
pub fn wiring_of(circuit: Circuit) -> List<Text> {
  match circuit {
    :resistor(network) => [Wiring.of(network).text()]
    :divider(top, bottom) => [Wiring.of(top).text(), Wiring.of(bottom).text()]
  }
}

fn range_of(values: [Fraction]) -> Bounds {
  var range = Bounds { low: values[0], high: values[0] }
  for value in values {
    if value.is_below(range.low) { range.low = value }
    if range.high.is_below(value) { range.high = value }
  }

  Bounds { low: range.low.reduced(), high: range.high.reduced() }
}

// Tries both ends of the tolerance, the drift and the temperatures.
fn part_range(part: Part, temperatures: Temperatures) -> Bounds {
  var values = List<Fraction>()
  for celsius in [temperatures.coldest, temperatures.hottest] {
    for (off, drifting) in [(-1, -1), (-1, 1), (1, -1), (1, 1)] {
      made = part.ohms.plus(part.ohms.times(part.tolerance).times(Fraction(off)))
      values.push(made.plus(made.times(part.drift).times(Fraction(drifting * (celsius - 25)))))
    }
  }

  range_of(values)
}

// Returns every way to put each part at one end of its range.
fn corners(circuit: Circuit, temperatures: Temperatures) -> List<List<Fraction>> {
  ranges = circuit.parts().map(part => part_range(part, temperatures))
  List.filled_by(1 << ranges.size, corner => {
    List.filled_by(ranges.size, i => if ((corner >> i) & 1) == 0 {
      ranges[i].low
    } else {
      ranges[i].high
    })
  })
}

// Solves a network whose parts have the resistances in `values`, from left to right.
fn ohms_of(network: Network, values: [Fraction]) -> Fraction {
  :joined(join, first, second) = network else return values[0]
  (a, b) = (ohms_of(first, values), ohms_of(second, values[first.parts().size..]))
  if join == :series { a.plus(b) } else { a.times(b).over(a.plus(b)) }
}

fn reading_of(circuit: Circuit, values: [Fraction]) -> Fraction {
  total = ohms_of(circuit.whole(), values)
  :divider(top, _) = circuit else return total
  total.minus(ohms_of(top, values)).over(total)
}

// Returns the current through the part at `position`, when there are `volts` across the network.
fn amps_at(position: Int, network: Network, values: [Fraction], volts: Fraction) -> Fraction {
  :joined(join, first, second) = network else return volts.over(values[0])
  skipped = if position < first.parts().size { 0 } else { first.parts().size }
  branch = if skipped == 0 { first } else { second }
  share = ohms_of(branch, values[skipped..]).over(ohms_of(network, values))
  across = if join == :series { volts.times(share) } else { volts }
  amps_at(position - skipped, branch, values[skipped..], across)
}

fn amps_with(
  ohms: Fraction,
  position: Int,
  network: Network,
  corner: [Fraction],
  load: Load,
) -> Fraction {
  var values = copy corner
  values[position] = ohms
  volts = match load {
    :volts(volts) => volts
    :amps(amps) => amps.times(ohms_of(network, values))
  }

  amps_at(position, network, values, volts).reduced()
}

// Returns the most power that each part can take, from left to right. The current through a part
// of x ohms is V / (x + R), so its power peaks at x = R, which two readings are enough to find.
pub fn most_watts(circuit: Circuit, request: Request) -> List<Fraction> {
  load = request.load else return []
  (network, all) = (circuit.whole(), corners(circuit, request.temperatures))
  List.filled_by(all[0].size, at => {
    (low, high) = (all[0][at], all[all.size - 1][at])
    var seen = List<Fraction>()
    for index, corner in all {
      if ((index >> at) & 1) == 1 { continue }
      (most, least) =
        (amps_with(low, at, network, corner, load), amps_with(high, at, network, corner, load))
      seen.extend([most.times(most).times(low), least.times(least).times(high)])
      if most == least { continue }
      peak = least.times(high).minus(most.times(low)).over(most.minus(least))
      if low.is_below(peak) and peak.is_below(high) {
        amps = amps_with(peak, at, network, corner, load)
        seen.push(amps.times(amps).times(peak))
      }
    }

    range_of(seen).high
  })
}

// A circuit's worst cases, in lowest terms.
pub data Figures { circuit: Circuit, value: Bounds, total: Bounds, error: Fraction }

pub fn figures_of(circuit: Circuit, request: Request) -> Figures {
  all = corners(circuit, request.temperatures)
  value = range_of(all.map(corner => reading_of(circuit, corner)))
  target = match request.target {
    :resistance(ohms) => ohms
    :ratio(share, _) => share
  }

  (under, over) = (target.minus(value.low), value.high.minus(target))
  Figures {
    circuit,
    value,
    total: range_of(all.map(corner => ohms_of(circuit.whole(), corner))),
    error: (if under.is_below(over) { over } else { under }).over(target).reduced(),
  }
}

// What a circuit is ranked by.
pub fn Figures.rank(self) -> (Fraction, Int, Fraction) {
  (@error, @circuit.parts().size, @total.low)
}

fn Figures.comes_before(self, other: Figures) -> Bool {
  if @error != other.error { return @error.is_below(other.error) }
  (size, other_size) = (@circuit.parts().size, other.circuit.parts().size)
  if size != other_size { size < other_size } else { other.total.low.is_below(@total.low) }
}

pub fn is_in_stock(circuit: Circuit, stock: Stock) -> Bool {
  var left = Map.of(stock.bins, bin => (bin.part, bin.count))
  for part in circuit.parts() { left.get_or_insert(part, 0) -= 1 }
  left.all((_, count) => count >= 0)
}

// Whether it keeps to the total's range and to every rating.
pub fn Figures.keeps_limits(self, request: Request) -> Bool {
  if request.target is :ratio(_, some(limits)) {
    if @total.low.is_below(limits.low) or limits.high.is_below(@total.high) { return false }
  }

  parts = @circuit.parts()
  for at, watts in most_watts(@circuit, request) {
    if parts[at].rating is some(rating) and rating.is_below(watts) { return false }
  }

  true
}

// Returns each circuit of `size` parts that the stock holds, once.
fn all_of_size(size: Int, stock: Stock, request: Request) -> List<Circuit> {
  parts = stock.bins.map(bin => bin.part)
  circuits = if request.target is :resistance(_) {
    every_resistor(parts, size)
  } else {
    every_divider(parts, size)
  }

  distinct = Map.of(circuits, circuit => (wiring_of(circuit), circuit)).values()
  distinct.filter(circuit => is_in_stock(circuit, stock))
}

// Returns the best `length` of all the circuits that have `size` parts.
pub fn best_of_size(size: Int, stock: Stock, request: Request, length: Int) -> List<Figures> {
  var best = List<Figures>()
  for figures in ranked(all_of_size(size, stock, request).map(each => figures_of(each, request))) {
    if best.size < length and figures.keeps_limits(request) { best.push(figures) }
  }

  best
}

// Returns the best circuit of the smallest size that can meet the target.
pub fn smallest(stock: Stock, request: Request) -> Figures? {
  for size in 1..=request.max_parts {
    best = best_of_size(size, stock, request, 1).first() else continue
    if best.error.is_at_most(request.within) { return best }
  }

  none
}

pub fn ranked(take all: List<Figures>) -> List<Figures> {
  all.sort_with((a, b) => a.comes_before(b))
  all
}

fn tightenings(network: Network, tolerance: Fraction) -> List<(Part, Network)> {
  match network {
    :part(part) => {
      if part.tolerance.is_at_most(tolerance) { return [] }
      [(part, :part(Part { ..part, tolerance: tolerance.reduced() }))]
    }
    :joined(join, a, b) => tightenings(a, tolerance)
        .map(((part, new)) => (part, Network.joined(join, new, b)))
      + tightenings(b, tolerance).map(((part, new)) => (part, Network.joined(join, a, new)))
  }
}

// Returns each circuit in which one part is tightened to `tolerance`, with the part that it
// replaces.
fn upgrades(circuit: Circuit, tolerance: Fraction) -> List<(Part, Circuit)> {
  tightenings(circuit.whole(), tolerance).map(((part, network)) => {
    if circuit is :divider(_, _) and network is :joined(_, top, bottom) {
      (part, Circuit.divider(top, bottom))
    } else {
      (part, Circuit.resistor(network))
    }
  })
}

// A circuit as it's stocked, and its figures once one part is tightened.
pub data Purchase { stocked: Circuit, replaced: Part, grade: Fraction, figures: Figures }

// Tightens each part of each smaller circuit that's allowed as it's stocked. Returns the purchases
// that beat `larger` with the loosest grade, then the least error, and then the fewest parts.
pub fn best_purchases(larger: Figures, stock: Stock, request: Request) -> List<Purchase> {
  smaller = List.filled_by(larger.circuit.parts().size - 1, i => all_of_size(i + 1, stock, request))
  var hopeful = smaller.flat_map(each => each), best = List<Purchase>()

  // A circuit that can't win with one grade can't with a looser, which saves most of the work.
  for hundredths in [1, 2, 5, 10, 25, 50, 100, 200, 500, 1000] {
    grade = Fraction(hundredths, 10_000).reduced()
    var winners = List<Purchase>()
    for stocked in hopeful {
      for (replaced, circuit) in upgrades(stocked, grade) {
        figures = figures_of(circuit, request)
        if figures.error.is_below(larger.error)
            and figures_of(stocked, request).keeps_limits(request) {
          winners.push(Purchase { stocked, replaced, grade, figures })
        }
      }
    }

    first = ranked(winners.map(each => each.figures)).first() else break
    best = winners.filter(
      each => each.figures.error == first.error
        and each.stocked.parts().size == first.circuit.parts().size
    )
    hopeful = winners.map(each => each.stocked)
    hopeful.dedup()
  }

  best
}
