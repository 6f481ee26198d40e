// Keeps the best circuits that it's offered. The search only proposes circuits: whether one is
// allowed, and where it ranks, is decided here with exact fractions.
import ./fraction { Fraction }
import ./network { Circuit }
import ./request { Request, can_be_built }
import ./stock { Stock }

pub type Length = Int where 1 <= it <= 100

pub data Suggestion { circuit: Circuit, error: Fraction }

// The parts are in stock, every limit is kept, and the error is the true worst case.
pub spec fn Suggestion.is_sound(self, stock: Stock, request: Request) -> Bool {
  can_be_built(@circuit, stock)
    and request.keeps_limits(@circuit)
    and request.is_worst_error(@circuit, @error)
}

// Whether its error is less than the other's, or is the same and it has no more parts.
pub spec fn Suggestion.may_precede(self, other: Suggestion) -> Bool {
  (own, others) = (@error.value(), other.error.value())
  own.is_at_most(others)
    and (not own.equals(others) or @circuit.whole().size() <= other.circuit.whole().size())
}

pub spec fn is_ranked(suggestions: [Suggestion]) -> Bool {
  every i in 1..suggestions.size { suggestions[i - 1].may_precede(suggestions[i]) }
}

pub spec fn has_no_repeats(suggestions: [Suggestion]) -> Bool {
  every i, a in suggestions {
    every j, b in suggestions { i == j or not a.circuit.is_same_as(b.circuit) }
  }
}

pub type Shortlist {
  pub readonly stock: read Stock,
  pub readonly request: read Request,
  length: Length,
  pub readonly best: List<Suggestion>,  // The best comes first.
}
  claim every suggestion in @best { suggestion.is_sound(@stock, @request) }
  claim is_ranked(@best)
  claim has_no_repeats(@best)

pub fn Shortlist.new(stock: Stock, request: Request, length: Length) -> Shortlist {
  Shortlist { stock, request, length, best: [] }
}

// Of two with the same error, the one with fewer parts wins, and then the one that draws less
// current.
fn outranks(a: Suggestion, b: Suggestion, request: Request) -> Bool {
  claim if result { a.may_precede(b) } else { b.may_precede(a) }

  if not a.error.equals(b.error) { return a.error.is_below(b.error) }
  (a_size, b_size) = (a.circuit.parts().size, b.circuit.parts().size)
  if a_size != b_size { return a_size < b_size }
  request.total_of(b.circuit).low.is_below(request.total_of(a.circuit).low)
}

pub fn best_of(suggestions: [Suggestion], request: Request) -> Suggestion {
  require suggestions.size > 0
  claim suggestions.has(result)
  claim every other in suggestions { result.may_precede(other) }

  var best = suggestions[0]
  for done, next in suggestions {
    invariant every other in suggestions[..done] { best.may_precede(other) }

    if outranks(next, best, request) { best = next }
  }

  best
}

// What became of a circuit that was offered.
pub type Verdict =
  | kept
  | outranked    // The list is full of circuits that are at least as good.
  | not_allowed  // It's good enough, but passes a count or a limit.
  | repeated     // It's a rearrangement of one on the list.

pub fn Shortlist.offer(edit self, take circuit: Circuit) -> Verdict {
  offered = Suggestion { error: @request.error_of(circuit), circuit }
  var place = @best.size
  while place > 0 and outranks(offered, @best[place - 1], @request) {
    invariant place == @best.size or offered.may_precede(@best[place])

    place -= 1
  }

  if place >= @length { return :outranked }
  if not @request.allows(offered.circuit, @stock) { return :not_allowed }
  if @best.any(kept => kept.circuit.is_rearrangement_of(offered.circuit)) { return :repeated }
  @best.insert(place, offered)
  @best.truncate(@length)
  :kept
}

// Returns the suggestion that another has to beat to earn a place, or none if there's room for any.
pub fn Shortlist.cutoff(self) -> read Suggestion? { @best.get(@length - 1) }
