// Finds the best circuits of each size. For every frame, it asks the catalog for the cores that
// could beat the shortlist's cutoff, so n kinds of part take about n² log n steps and not n⁴.
import random
import ./catalog { Block, Catalog, Prospect }
import ./cutoff { Cutoff }
import ./estimate { Span, Supply }
import ./fraction { Fraction }
import ./frame { Frame, Layer, Link }
import ./network { Join }
import ./request { PartCount, Request }
import ./shortlist { Length, Shortlist, Suggestion, has_no_repeats, is_ranked }
import ./stock { Stock }

// Exact arithmetic is slow, so candidates wait until there are this many. The most promising is
// then judged first, which usually brings the cutoff below most of the others.
const batch_size = 1024

pub data Findings {
  best: List<Suggestion>,
  best_of_each_size: List<Suggestion>,  // The smallest comes first. A size may be missing.
}

data Catalogs { singles: Catalog, pairs: Catalog }
data Candidate { frame: Frame, core: Block, value: Span }

// The search for circuits of one size.
type Search {
  shortlist: Shortlist,
  cutoff: Cutoff,
  least_swings: List<Fraction>,  // One for each of the stock's bins.
  total: Span,
  load: Supply?,
  frame: Frame = Frame {},
  waiting: List<Candidate> = [],
}

fn Search.new(take shortlist: Shortlist) -> Search {
  total = if shortlist.request.target is :ratio(_, some(limits)) {
    Span.of(limits)
  } else {
    Span.unlimited()
  }

  Search {
    cutoff: Cutoff.unlimited(),
    least_swings: shortlist.stock.bins.map(
      bin => cutoff.least_swing(bin.part, shortlist.request.temperatures)
    ),
    total,
    load: shortlist.request.load.map(load => Supply.of(load)),
    shortlist,
  }
}

fn Search.run(edit self, catalogs: Catalogs, size: PartCount) {
  match @shortlist.request.target {
    :resistance(_) => @fill(catalogs, size)
    :ratio(_, _) => {
      // A higher total wins a tie, so starting from the top soon settles them.
      for single in reverse catalogs.singles.blocks {
        if size >= 2 { @fill_inside(:top_leg, single, catalogs, size - 1) }
        if size >= 3 { @fill_inside(:bottom_leg, single, catalogs, size - 1) }
      }

      if size == 4 {
        for pair in reverse catalogs.pairs.blocks { @fill_inside(:top_leg, pair, catalogs, 2) }
      }
    }
  }

  @judge_waiting()
}

// Tries every network of `size` parts inside the current frame.
fn Search.fill(edit self, catalogs: Catalogs, size: Int) {
  if size <= 2 {
    return @try_cores(if size == 1 { catalogs.singles } else { catalogs.pairs })
  }

  for join in Join.all {
    for single in catalogs.singles.blocks {
      if @frame.is_in_order(single, join) {
        @fill_inside(:joined(join), single, catalogs, size - 1)
      }
    }

    if size == 4 {
      for pair in catalogs.pairs.blocks {
        if pair.join() != join { @fill_inside(:joined(join), pair, catalogs, 2) }
      }
    }
  }
}

fn Search.fill_inside(edit self, link: Link, block: Block, catalogs: Catalogs, size: Int) {
  if not @frame.has_stock_for(block, @shortlist.stock) { return }
  @frame.layers.push(Layer { link, block })
  @fill(catalogs, size)
  _ = @frame.layers.pop()
}

fn Search.try_cores(edit self, cores: Catalog) {
  var matching = cores.matching(prospect => @may_fit(prospect))

  // In the catalog's order, each batch would be nearer the target, and replace the whole shortlist.
  if matching.size > batch_size {
    var rng = random.new(0)
    rng.shuffle(edit matching)
  }

  for core in matching {
    if not @frame.is_in_order(core, core.join()) or not @can_build_with(core) { continue }
    @waiting.push(Candidate { frame: @frame, core, value: @frame.value(core.span()) })
    if @waiting.size == batch_size { @judge_waiting() }
  }
}

fn Search.may_fit(self, core: Prospect) -> Bool {
  if not @frame.value(core.span).may_be_inside(@cutoff.window) { return false }
  if not @frame.total(core.span).may_be_inside(@total) { return false }
  load = @load else return true
  @frame.supply_to(core.span, load) is some(supply) and not core.overheats(supply)
}

fn Search.can_build_with(self, core: Block) -> Bool {
  if not @frame.has_stock_for(core, @shortlist.stock) { return false }
  load = @load else return true
  @frame.supply_to(core.span(), load) is some(supply) and not core.overheats(supply)
}

// At a ratio of 0.5, every divider with two equal legs ties. Floats can't tell a tie from a narrow
// win, and there are too many to judge exactly, but their parts show that they can't do better.
fn Search.is_sure_to_lose(self, candidate: Candidate) -> Bool {
  if not candidate.value.may_be_inside(@cutoff.window) { return true }
  if not @cutoff.wins_tie_with(candidate.frame.total(candidate.core.span())) { return false }
  not @has_part_that_may_win(candidate.core)
    and not candidate.frame.layers.any(layer => @has_part_that_may_win(layer.block))
}

fn Search.has_part_that_may_win(self, block: Block) -> Bool {
  (first, last) = block.bins()
  [first, last].any(bin => @cutoff.can_be_beaten_with(@least_swings[bin]))
}

fn Search.judge_waiting(edit self) {
  target = @shortlist.request.target.value().to_float()
  var batch = replace(edit @waiting, [])
  batch.sort_by(candidate => max(target - candidate.value.low, candidate.value.high - target))
  for candidate in batch {
    if @is_sure_to_lose(candidate) { continue }
    @shortlist.offer(candidate.frame.circuit(candidate.core, @shortlist.stock))
    if @shortlist.cutoff() is some(last) { @cutoff = Cutoff.of(last, @shortlist.request) }
  }
}

// Finds the best `length` circuits.
pub fn find(stock: Stock, request: Request, length: Length) -> Findings {
  claim every suggestion in result.best { suggestion.is_sound(stock, request) }
  claim every suggestion in result.best_of_each_size { suggestion.is_sound(stock, request) }
  claim is_ranked(result.best)
  claim has_no_repeats(result.best)

  catalogs = Catalogs {
    singles: Catalog.of_singles(stock, request.temperatures),
    pairs: Catalog.of_pairs(stock, request.temperatures),
  }

  var overall = Shortlist(stock, request, length), best_of_each_size = List<Suggestion>()
  for size in 1..=request.max_parts {
    var search = Search(Shortlist(stock, request, length))
    search.run(catalogs, size)
    for suggestion in search.shortlist.best { overall.offer(suggestion.circuit) }
    if search.shortlist.best.first() is some(best) { best_of_each_size.push(best) }
  }

  Findings { best: overall.best, best_of_each_size }
}
