// Finds the best circuits of each size. For every frame, it asks the catalog for the cores that
// could beat the shortlist's cutoff, so n families of parts take about n² log n steps and not n⁴.
import ./advice { Advice }
import ./catalog { Block }
import ./contender
import ./cutoff { Cutoff }
import ./estimate { Span }
import ./fraction { Fraction }
import ./frame { Frame }
import ./network { Circuit }
import ./request { PartCount, Request }
import ./shortlist { Length, Shortlist, Suggestion, has_no_repeats, is_ranked }
import ./space { Space }
import ./stock { Stock }

// Exact arithmetic is slow, so candidates wait until there are this many. The most promising is
// then judged first, which usually brings the cutoff below most of the others.
const batch_size = 1024

// The best circuit of one size is `larger`, and `smaller` is the best of all that have fewer parts.
pub data Comparison { smaller: Suggestion, larger: Suggestion, advice: Advice }

pub data Findings {
  best: List<Suggestion>,
  best_of_each_size: List<Suggestion>,  // The smallest comes first. A size may be missing.
  comparisons: List<Comparison>,        // One for each of those after the first.
}

pub fn Findings.meets_target(self, request: Request) -> Bool {
  @best.any(suggestion => request.is_met_by(suggestion.circuit))
}

data Candidate { frame: Frame, core: Block, value: Span }

// The search for circuits of one size.
type Search {
  space: read Space,
  shortlist: Shortlist,
  cutoff: Cutoff,
  least_swings: List<Fraction>,  // One for each of the stock's bins.
  waiting: List<Candidate> = [],
}

fn Search.new(space: Space, length: Length, take first_cutoff: Cutoff) -> Search {
  (stock, request) = (space.stock, space.request)
  Search {
    space,
    shortlist: Shortlist(stock, request, length),
    cutoff: first_cutoff,
    least_swings: stock.bins.map(bin => cutoff.least_swing(bin.part, request.temperatures)),
  }
}

fn Search.run(edit self, size: PartCount) {
  space = @space
  space.for_each_frame(size, (frame, catalog) => {
    // A batch is sorted before it's judged, so cores that fit in one needn't be shuffled.
    cores = space.cores_for(frame, catalog, most_in_order: batch_size, may_fit: (core, _) => {
      frame.value(core).may_be_inside(@cutoff.window)
    })

    for core in cores {
      @waiting.push(Candidate { frame, core, value: frame.value(core.span()) })
      if @waiting.size == batch_size { @judge_waiting() }
    }
  })

  @judge_waiting()
}

// At a ratio of 0.5, every divider with two equal legs ties. Floats can't tell a tie from a narrow
// win, and there are too many to judge exactly, but their parts show that they can't do better.
fn Search.is_sure_to_lose(self, candidate: Candidate) -> Bool {
  if not candidate.value.may_be_inside(@cutoff.window) { return true }
  if not @cutoff.wins_tie_with(candidate.frame.total(candidate.core.span())) { return false }
  not @has_part_that_may_win(candidate.core)
    and not candidate.frame.layers.any(layer => @has_part_that_may_win(layer.block))
}

fn Search.has_part_that_may_win(self, block: Block) -> Bool {
  (first, last) = block.first_bins()
  [first, last].any(bin => @cutoff.can_be_beaten_with(@least_swings[bin]))
}

fn Search.judge_waiting(edit self) {
  space = @space
  target = space.request.target.value().to_float()
  var batch = replace(edit @waiting, [])
  batch.sort_by(candidate => max(target - candidate.value.low, candidate.value.high - target))
  for candidate in batch {
    if @is_sure_to_lose(candidate) { continue }
    space.for_each_circuit(candidate.frame, candidate.core, circuit => {
      match @shortlist.offer(circuit) {
        :outranked => :stop
        :kept | :not_allowed | :repeated => :try_other_members
      }
    })

    if @shortlist.cutoff() is some(last) { @cutoff = Cutoff.of(last, space.request) }
  }
}

fn compare_sizes(by_size: [Suggestion], space: Space) -> List<Comparison> {
  var pairs = List<(Suggestion, Suggestion)>(), contenders = List<Circuit>()
  for i in 1..by_size.size {
    (smaller, larger) = (shortlist.best_of(by_size[..i], space.request), by_size[i])

    // A part to buy is only weighed against a size that beats all the smaller ones as they're
    // stocked.
    if larger.error.is_below(smaller.error) and contender.find(larger, space) is some(circuit) {
      contenders.push(circuit)
    }

    pairs.push((smaller, larger))
  }

  pairs.map(((smaller, larger)) => Comparison {
    smaller,
    larger,
    advice: advice.compare(smaller, larger, contenders, space.stock, space.request),
  })
}

// Finds the best `length` circuits.
pub fn find(stock: Stock, request: Request, length: Length) -> Findings {
  claim every suggestion in result.best { suggestion.is_sound(stock, request) }
  claim every suggestion in result.best_of_each_size { suggestion.is_sound(stock, request) }
  claim is_ranked(result.best)
  claim has_no_repeats(result.best)

  space = Space(stock, request, request.max_parts)
  var overall = Shortlist(stock, request, length), best_of_each_size = List<Suggestion>()
  for size in 1..=request.max_parts {
    var search = Search(space, length, Cutoff.unlimited())
    search.run(size)
    for suggestion in search.shortlist.best { _ = overall.offer(suggestion.circuit) }
    if search.shortlist.best.first() is some(best) { best_of_each_size.push(best) }
  }

  comparisons = compare_sizes(best_of_each_size, space)
  Findings { best: overall.best, best_of_each_size, comparisons }
}

// Of the circuits that meet the target, finds the best of those with the fewest parts.
pub fn find_smallest(stock: Stock, request: Request) -> Suggestion? {
  claim if result is some(found) {
    found.is_sound(stock, request) and request.guarantees(found.circuit, request.within)
  }

  // Once the precise parts have run out, this saves searching every size for each target.
  if not cutoff.has_tight_enough_part(stock, request) { return none }
  var space = Space(stock, request, 1)
  for size in 1..=request.max_parts {
    space.extend_to(size)
    var search = Search(space, 1, Cutoff.within(request))
    search.run(size)
    if search.shortlist.best.first() is some(best) and request.is_met_by(best.circuit) {
      return best
    }
  }

  none
}
