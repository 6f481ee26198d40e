// Finds the best circuits of each size. For every frame, it asks the catalog for the cores that
// could beat the shortlist's cutoff, so n families of parts take about n² log n steps and not n⁴.
import random
import ./catalog { Block, Catalog, Catalogs }
import ./contender
import ./cutoff { Cutoff }
import ./estimate { Span }
import ./family { Families }
import ./fraction { Fraction }
import ./frame { Frame, Limits }
import ./network { Circuit }
import ./request { PartCount, Request }
import ./shortlist { Length, Shortlist, Suggestion, has_no_repeats, is_ranked }
import ./stock { Stock }

// Exact arithmetic is slow, so candidates wait until there are this many. The most promising is
// then judged first, which usually brings the cutoff below most of the others.
const batch_size = 1024

pub data Findings {
  best: List<Suggestion>,
  best_of_each_size: List<Suggestion>,  // The smallest comes first. A size may be missing.
  contenders: List<Circuit>,            // These are the most worth tightening to beat one of those.
}

data Candidate { frame: Frame, core: Block, value: Span }

// The search for circuits of one size.
type Search {
  shortlist: Shortlist,
  cutoff: Cutoff,
  least_swings: List<Fraction>,  // One for each of the stock's bins.
  limits: Limits,
  waiting: List<Candidate> = [],
}

fn Search.new(take shortlist: Shortlist, take first_cutoff: Cutoff) -> Search {
  Search {
    cutoff: first_cutoff,
    least_swings: shortlist.stock.bins.map(
      bin => cutoff.least_swing(bin.part, shortlist.request.temperatures)
    ),
    limits: Limits.of(shortlist.request),
    shortlist,
  }
}

fn Search.run(edit self, catalogs: Catalogs, stock: Stock, size: PartCount) {
  target = copy @shortlist.request.target
  frame.for_each(size, target, catalogs, (frame, cores) => {
    @try_cores(frame, cores, catalogs.families, stock)
  })

  @judge_waiting(catalogs.families, stock)
}

fn Search.try_cores(edit self, frame: Frame, cores: Catalog, families: Families, stock: Stock) {
  var matching = cores.matching(
    (core, _) => frame.value(core.span).may_be_inside(@cutoff.window)
      and frame.may_keep(@limits, core)
  )

  // In the catalog's order, each batch would be nearer the target, and replace the whole shortlist.
  if matching.size > batch_size {
    var rng = random.new(0)
    rng.shuffle(edit matching)
  }

  for core in matching {
    if not frame.can_take(core, @limits) { continue }
    @waiting.push(Candidate { frame, core, value: frame.value(core.span()) })
    if @waiting.size == batch_size { @judge_waiting(families, stock) }
  }
}

// At a ratio of 0.5, every divider with two equal legs ties. Floats can't tell a tie from a narrow
// win, and there are too many to judge exactly, but their parts show that they can't do better.
fn Search.is_sure_to_lose(self, candidate: Candidate) -> Bool {
  if not candidate.value.may_be_inside(@cutoff.window) { return true }
  if not @cutoff.wins_tie_with(candidate.frame.total(candidate.core.span())) { return false }
  not @has_part_that_may_win(candidate.core)
    and not candidate.frame.layers.any(layer => @has_part_that_may_win(layer.block))
}

fn Search.has_part_that_may_win(self, block: Block) -> Bool {
  (first, last) = block.first_bins()
  [first, last].any(bin => @cutoff.can_be_beaten_with(@least_swings[bin]))
}

fn Search.judge_waiting(edit self, families: Families, stock: Stock) {
  target = @shortlist.request.target.value().to_float()
  var batch = replace(edit @waiting, [])
  batch.sort_by(candidate => max(target - candidate.value.low, candidate.value.high - target))
  for candidate in batch {
    if @is_sure_to_lose(candidate) { continue }
    candidate.frame.for_each_circuit(candidate.core, families, @limits, stock, circuit => {
      match @shortlist.offer(circuit) {
        :outranked => :stop
        :kept | :not_allowed | :repeated => :try_other_members
      }
    })

    if @shortlist.cutoff() is some(last) { @cutoff = Cutoff.of(last, @shortlist.request) }
  }
}

// A part to buy is only weighed against a size that beats all the smaller ones as they're stocked.
fn find_contenders(
  best_of_each_size: [Suggestion],
  catalogs: Catalogs,
  stock: Stock,
  request: Request,
) -> List<Circuit> {
  var contenders = List<Circuit>()
  for i in 1..best_of_each_size.size {
    (smaller, larger) = (shortlist.best_of(best_of_each_size[..i], request), best_of_each_size[i])
    if larger.error.is_below(smaller.error)
        and contender.find(larger, catalogs, stock, request) is some(circuit) {
      contenders.push(circuit)
    }
  }

  contenders
}

// Finds the best `length` circuits.
pub fn find(stock: Stock, request: Request, length: Length) -> Findings {
  claim every suggestion in result.best { suggestion.is_sound(stock, request) }
  claim every suggestion in result.best_of_each_size { suggestion.is_sound(stock, request) }
  claim is_ranked(result.best)
  claim has_no_repeats(result.best)

  catalogs = Catalogs.for_size(request.max_parts, stock, request.temperatures)
  var overall = Shortlist(stock, request, length), best_of_each_size = List<Suggestion>()
  for size in 1..=request.max_parts {
    var search = Search(Shortlist(stock, request, length), Cutoff.unlimited())
    search.run(catalogs, stock, size)
    for suggestion in search.shortlist.best { _ = overall.offer(suggestion.circuit) }
    if search.shortlist.best.first() is some(best) { best_of_each_size.push(best) }
  }

  contenders = find_contenders(best_of_each_size, catalogs, stock, request)
  Findings { best: overall.best, best_of_each_size, contenders }
}

// Of the circuits that meet the target, finds the best of those with the fewest parts.
pub fn find_smallest(stock: Stock, request: Request) -> Suggestion? {
  claim if result is some(found) {
    found.is_sound(stock, request) and request.guarantees(found.circuit, request.within)
  }

  // Once the precise parts have run out, this saves searching every size for each target.
  if not cutoff.has_tight_enough_part(stock, request) { return none }
  var catalogs = Catalogs.for_size(1, stock, request.temperatures)
  for size in 1..=request.max_parts {
    catalogs.extend_to(size)
    var search = Search(Shortlist(stock, request, 1), Cutoff.within(request))
    search.run(catalogs, stock, size)
    if search.shortlist.best.first() is some(best) and request.is_met_by(best.circuit) {
      return best
    }
  }

  none
}
