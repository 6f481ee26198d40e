// Keeps the best circuits that it's offered. The search only proposes circuits: whether one is
// allowed, and where it ranks, is decided here with exact fractions.
import ./fraction { Fraction }
import ./network { Circuit }
import ./request { Request }
import ./stock { Stock }

pub type Length = Int where 1 <= it <= 100

pub data Suggestion { circuit: Circuit, error: Fraction }

pub type Shortlist {
  pub readonly stock: Stock,
  pub readonly request: Request,
  length: Length,
  pub readonly best: List<Suggestion>,  // The best comes first.
}

pub fn Shortlist.new(take stock: Stock, take request: Request, length: Length) -> Shortlist {
  Shortlist { stock, request, length, best: [] }
}

// Of two with the same error, the one with fewer parts wins, and then the one that draws less
// current.
fn outranks(a: Suggestion, b: Suggestion, request: Request) -> Bool {
  if not a.error.equals(b.error) { return a.error.is_below(b.error) }
  (a_size, b_size) = (a.circuit.parts().size, b.circuit.parts().size)
  if a_size != b_size { return a_size < b_size }
  request.total_of(b.circuit).low.is_below(request.total_of(a.circuit).low)
}

pub fn Shortlist.offer(edit self, take circuit: Circuit) {
  offered = Suggestion { error: @request.error_of(circuit), circuit }
  var place = @best.size
  while place > 0 and outranks(offered, @best[place - 1], @request) { place -= 1 }
  if place >= @length or not @request.allows(offered.circuit, @stock) { return }
  if @best.any(kept => kept.circuit.is_rearrangement_of(offered.circuit)) { return }
  @best.insert(place, offered)
  @best.truncate(@length)
}

// Returns the largest error that could still earn a place, or none if there's room for any.
pub fn Shortlist.cutoff(self) -> Fraction? { @best.get(@length - 1)?.error }
