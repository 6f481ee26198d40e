// Every single part or pair of parts that a stock's families can make, indexed so that the search
// can rule out thousands of them with one test.
import ./bounds { Temperatures }
import ./estimate { Span, Supply, is_clearly_above }
import ./family { Families, Family }
import ./network { Join }
import ./stock { Stock }
import ./tree { Node, Tree }

// One or two parts, each of which may be any member of its family. A pair's are in the stock's
// order.
pub type Block = single(Family) | pair(Join, Family, Family)

// What a block offers, or the best of what any block in a group does. `safe_amps` is the most
// current that it can carry when its parts are at their lowest values.
pub data Prospect { span: Span, safe_amps: F64 }

// Similar blocks are close together, so that the prospect of each node says much about its blocks.
pub type Catalog {
  pub readonly block_size: Int,
  pub readonly blocks: List<Block>,
  prospects: Tree<Prospect>,
}

// The pairs take much time and memory to index, so a search for one or two parts does without.
pub type Catalogs {
  pub readonly families: Families,
  pub readonly singles: Catalog,
  pairs: Catalog?,
}

// Indexes only what a search for up to `size` parts needs.
pub fn Catalogs.for_size(size: Int, stock: Stock, temperatures: Temperatures) -> Catalogs {
  families = Families.of(stock, temperatures)
  singles = Catalog.of(1, families.all.map(family => Block.single(family)))
  var catalogs = Catalogs { families, singles, pairs: none }
  catalogs.extend_to(size)
  catalogs
}

pub fn Catalogs.extend_to(edit self, size: Int) {
  if size > 2 and @pairs is none { @pairs = Catalog.of_pairs(@families.all) }
}

// Returns the catalog of the blocks that have `size` parts, if there is one.
pub fn Catalogs.of_size(self, size: Int) -> read Catalog? {
  match size {
    1 => @singles
    2 => @pairs
    else => none
  }
}

pub fn Catalogs.all_pairs(self) -> read Catalog {
  @of_size(2) else panic("the catalogs were extended to more than two parts")
}

pub fn Block.span(self) -> Span {
  match self {
    :single(family) => family.span
    :pair(join, first, second) => first.span.joined(join, second.span)
  }
}

// Gives each family the span that `spans` has for its first bin.
pub fn Block.with_spans(self, spans: [Span]) -> Block {
  match self {
    :single(family) => :single(Family { ..family, span: spans[family.first_bin] })
    :pair(join, first, second) => :pair(
      join,
      Family { ..first, span: spans[first.first_bin] },
      Family { ..second, span: spans[second.first_bin] },
    )
  }
}

// However one of its parts is tightened, the block's span still covers this one.
pub fn Block.narrowest(self, tightened: [Span]) -> Span {
  match self {
    :single(family) => tightened[family.first_bin]
    :pair(join, first, second) => tightened[first.first_bin].joined(join, second.span)
      .intersection(first.span.joined(join, tightened[second.first_bin]))
  }
}

pub fn Block.join(self) -> Join? {
  if self is :pair(join, _, _) { join } else { none }
}

pub fn Block.count_of(self, family: Family) -> Int {
  match self {
    :single(own) => Int(own.is_same_as(family))
    :pair(_, first, second) => Int(first.is_same_as(family)) + Int(second.is_same_as(family))
  }
}

// Returns its first and last families.
pub fn Block.ends(self) -> (Family, Family) {
  match self {
    :single(family) => (family, family)
    :pair(_, first, second) => (first, second)
  }
}

pub fn Block.first_bins(self) -> (Size, Size) {
  (first, last) = @ends()
  (first.first_bin, last.first_bin)
}

pub fn Block.overheats(self, supply: Supply) -> Bool {
  match self {
    :single(family) => family.overheats(supply)
    :pair(join, first, second) => first.overheats(supply.shared_with(join, second.span))
      or second.overheats(supply.shared_with(join, first.span))
  }
}

pub fn Block.prospect(self) -> Prospect {
  span = @span()
  safe_amps = match self {
    :single(family) => family.safe_amps()
    :pair(:series, first, second) => min(first.safe_amps(), second.safe_amps())
    :pair(:parallel, first, second) => min(first.safe_volts(), second.safe_volts()) / span.low
  }

  Prospect { span, safe_amps }
}

fn Prospect.merged(self, other: Prospect) -> Prospect {
  Prospect { span: @span.intersection(other.span), safe_amps: max(@safe_amps, other.safe_amps) }
}

// Returns true only if every block that this stands for overheats.
pub fn Prospect.overheats(self, supply: Supply) -> Bool {
  is_clearly_above(supply.amps_through(@span.low), @safe_amps)
}

fn Catalog.of_pairs(families: [Family]) -> Catalog {
  var blocks = List<Block>()
  for at, first in families {
    for second in families[at..] {
      for join in Join.all { blocks.push(:pair(join, first, second)) }
    }
  }

  Catalog.of(2, blocks)
}

fn Catalog.of(block_size: Int, take blocks: List<Block>) -> Catalog {
  blocks.sort_by(block => block.span().low)
  separate_by_spread(edit blocks)
  prospects = tree.of(blocks.size, at => blocks[at].prospect(), (a, b) => a.merged(b))
  Catalog { block_size, blocks, prospects }
}

// Takes blocks that are sorted by their low ends. Wherever a range's spreads differ by more than
// its values do, this moves the tighter ones to its first half. Otherwise a prospect would have one
// block's tightness and another's rating, and pass where none of its blocks does.
fn separate_by_spread(edit blocks: [Block]) {
  var tightest = F64.infinity(), loosest = 0.0
  for block in blocks {
    spread = block.span().spread()
    (tightest, loosest) = (min(tightest, spread), max(loosest, spread))
  }

  if not is_clearly_above(loosest, tightest) { return }
  middle = blocks.size / 2
  if loosest / tightest > blocks[blocks.size - 1].span().low / blocks[0].span().low {
    blocks.sort_by(block => block.span().spread())
    blocks[..middle].sort_by(block => block.span().low)
    blocks[middle..].sort_by(block => block.span().low)
  }

  separate_by_spread(edit blocks[..middle])
  separate_by_spread(edit blocks[middle..])
}

// Returns the blocks whose prospects pass `may_fit`. If that refuses a prospect, it has to refuse
// any with a wider span or fewer safe amps too. It can look the node up in the catalog's
// `Narrowest`.
pub fn Catalog.matching(self, may_fit: fn(Prospect, Node) -> Bool) -> List<Block> {
  tree.matching(@blocks, node => may_fit(@prospects.at(node, at => @blocks[at].prospect()), node))
}

// What a catalog's spans may shrink to, once one part of each block is tightened.
pub type Narrowest { tightened: List<Span>, spans: Tree<Span> }

// Takes the tightened span for each of the stock's bins.
pub fn Catalog.narrowest(self, tightened: [Span]) -> Narrowest {
  spans = tree.of(@blocks.size, at => @blocks[at].narrowest(tightened), (a, b) => a.intersection(b))
  Narrowest { tightened, spans }
}

pub fn Narrowest.at(self, node: Node, catalog: Catalog) -> Span {
  @spans.at(node, at => catalog.blocks[at].narrowest(@tightened))
}
