// Parts with the same value, tolerance and worst drift are a family. Swapping one for another never
// changes a circuit's error or total, so the search tries each family once, and only picks its
// members for a circuit that may earn a place.
import ./bounds { Temperatures, reference_celsius }
import ./estimate { Span, Supply, is_clearly_above }
import ./stock { Part, Stock }

// The part in the stock's bin number `bin`, of which a circuit may use `count`. One with no rating
// has an infinite one here.
pub data Member { bin: u32, count: u8, rating: F64 }

// The best that its members can do: it has all their counts together, and their highest rating.
pub data Family { first_bin: u32, count: u8, span: Span, rating: F64 }

// The members are listed by their family's first bin.
pub type Families { pub readonly all: List<Family>, members: Map<u32, List<Member>> }

fn are_alike(a: Part, b: Part, temperatures: Temperatures) -> Bool {
  cannot_drift = temperatures.coldest == temperatures.hottest == reference_celsius
  a.ohms == b.ohms and a.tolerance == b.tolerance and (cannot_drift or a.drift == b.drift)
}

// No circuit has more than four parts, so a higher count is as good as that.
fn usable(count: Int) -> u8 { u8(min(count, 4)) }

// The stock's order keeps a family's bins together.
pub fn Families.of(stock: Stock, temperatures: Temperatures) -> Families {
  var all = List<Family>(), members = Map<u32, List<Member>>()
  for at, bin in stock.bins {
    member = Member {
      bin: u32(at),
      count: usable(bin.count),
      rating: bin.part.rating.map(watts => watts.to_float()) else F64.infinity(),
    }

    if at == 0 or not are_alike(stock.bins[at - 1].part, bin.part, temperatures) {
      span = Span.of(bounds.of_part(bin.part, temperatures))
      all.push(Family { first_bin: member.bin, count: 0, span, rating: member.rating })
    }

    edit family = all[all.size - 1]
    family.count = usable(family.count + member.count)
    family.rating = max(family.rating, member.rating)
    members.get_or_insert(family.first_bin, []).push(member)
  }

  Families { all, members }
}

// Visits those of a family's members that seem to keep their rating under `supply`.
pub fn Families.for_each_strong(self, family: Family, supply: Supply, visit: fn(Member)) {
  watts = supply.most_watts(family.span)
  for member in @members[family.first_bin] {
    if not is_clearly_above(watts, member.rating) { visit(member) }
  }
}

pub fn Family.is_same_as(self, other: Family) -> Bool { @first_bin == other.first_bin }

// Returns true only if every member overheats.
pub fn Family.overheats(self, supply: Supply) -> Bool {
  is_clearly_above(supply.most_watts(@span), @rating)
}

pub fn Family.safe_amps(self) -> F64 { (@rating / @span.low).sqrt() }
pub fn Family.safe_volts(self) -> F64 { (@rating * @span.low).sqrt() }
