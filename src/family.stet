// Parts with the same value, tolerance and worst drift are a family. Swapping one for another never
// changes a circuit's error or total, so the search tries one stand-in for each family, and only
// picks its members for a circuit that may earn a place.
import ./bounds { Temperatures, reference_celsius }
import ./catalog { Block, Piece }
import ./estimate { Span }
import ./stock { Part, Stock }

// A stand-in has its family's first bin and highest rating, and the count of all its members.
pub type Families { pub readonly stand_ins: List<Piece>, members: Map<u32, List<Piece>> }

fn are_alike(a: Part, b: Part, temperatures: Temperatures) -> Bool {
  cannot_drift = temperatures.coldest == temperatures.hottest == reference_celsius
  a.ohms == b.ohms and a.tolerance == b.tolerance and (cannot_drift or a.drift == b.drift)
}

// No circuit has more than four parts, so a higher count is as good as that.
fn usable(count: Int) -> u8 { u8(min(count, 4)) }

// The stock's order keeps a family's bins together.
pub fn Families.of(stock: Stock, temperatures: Temperatures) -> Families {
  var stand_ins = List<Piece>(), members = Map<u32, List<Piece>>()
  for at, bin in stock.bins {
    piece = Piece {
      bin: u32(at),
      count: usable(bin.count),
      span: Span.of(bounds.of_part(bin.part, temperatures)),
      rating: bin.part.rating.map(watts => watts.to_float()) else F64.infinity(),
    }

    if at == 0 or not are_alike(stock.bins[at - 1].part, bin.part, temperatures) {
      stand_ins.push(Piece { ..piece, count: 0 })
    }

    edit stand_in = stand_ins[stand_ins.size - 1]
    stand_in.count = usable(stand_in.count + piece.count)
    stand_in.rating = max(stand_in.rating, piece.rating)
    members.get_or_insert(stand_in.bin, []).push(piece)
  }

  Families { stand_ins, members }
}

// Returns each block of members that a block of stand-ins stands for.
pub fn Families.members_of(self, block: Block) -> List<Block> {
  match block {
    :single(stand_in) => @members[stand_in.bin].map(piece => Block.single(piece))
    :pair(join, first, second) => @members[first.bin].flat_map(
      a => @members[second.bin].filter(b => a.bin <= b.bin).map(b => Block.pair(join, a, b))
    )
  }
}
