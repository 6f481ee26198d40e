// A circuit of up to four parts is always a core block with up to two more blocks joined around it.
// A frame is such a circuit with its core still to be chosen.
import ./catalog { Block, Catalog, Catalogs, Prospect }
import ./estimate { Span, Supply }
import ./family { Families }
import ./filling { Filling }
import ./network { Circuit, Join }
import ./request { PartCount, Request, Target }
import ./stock { Stock }

// How a layer's block connects to all that's inside it. Only the outermost can be a divider's leg.
pub type Link = joined(Join) | top_leg | bottom_leg

pub data Layer { link: Link, block: Block }

pub data Frame { layers: List<Layer> = [] }  // The outermost comes first.

// Estimates of the range for a circuit's total resistance, and of its load.
pub type Limits { total: Span, load: Supply? }

pub fn Limits.of(request: Request) -> Limits {
  total = if request.target is :ratio(_, some(range)) { Span.of(range) } else { Span.unlimited() }
  Limits { total, load: request.load.map(load => Supply.of(load)) }
}

fn Link.join(self) -> Join {
  match self {
    :joined(join) => join
    :top_leg | :bottom_leg => :series
  }
}

fn span_around(layers: [Layer], core: Span) -> Span {
  var span = core
  for layer in reverse layers { span = layer.block.span().joined(layer.link.join(), span) }
  span
}

// Estimates the resistance between the circuit's two ends.
pub fn Frame.total(self, core: Span) -> Span { span_around(@layers, core) }

// Estimates a resistor's ohms or a divider's ratio.
pub inline fn Frame.value(self, core: Span) -> Span {
  outer = @layers.first() else return core
  inside = span_around(@layers[1..], core)
  match outer.link {
    :joined(join) => outer.block.span().joined(join, inside)
    :top_leg => Span.ratio(outer.block.span(), inside)
    :bottom_leg => Span.ratio(inside, outer.block.span())
  }
}

// Gives each of its families the span that `spans` has for its first bin.
pub fn Frame.with_spans(self, spans: [Span]) -> Frame {
  Frame { layers: @layers.map(layer => Layer { ..layer, block: layer.block.with_spans(spans) }) }
}

// Takes the supply that reaches this layer, and the span of all that's inside it. Returns what its
// own block gets, and what goes on inside.
inline fn Layer.split(self, supply: Supply, inside: Span) -> (Supply, Supply) {
  join = @link.join()
  (supply.shared_with(join, inside), supply.shared_with(join, @block.span()))
}

// Returns the supply that reaches the core, or none if one of the frame's own parts overheats.
fn Frame.supply_to(self, core: Span, load: Supply) -> Supply? {
  var supply = load
  for depth, layer in @layers {
    (own, onward) = layer.split(supply, span_around(@layers[depth + 1..], core))
    if layer.block.overheats(own) { return none }
    supply = onward
  }

  supply
}

fn has_stock_for(block: Block, layers: [Layer]) -> Bool {
  (first, last) = block.ends()
  [first, last].all(
    family => block.count_of(family) + layers.sum(layer => layer.block.count_of(family))
      <= family.count
  )
}

// Of all the ways to write one network, this picks the one whose branches are in the stock's order.
// It says whether `block` may come next, where `join` connects it to its partner or to what's
// inside. A core of one part has no join but its frame's.
fn Frame.is_in_order(self, block: Block, join: Join?) -> Bool {
  innermost = @layers.last() else return true
  :joined(outer_join) = innermost.link else return true
  match innermost.block {
    :single(family) =>
      (join else outer_join) != outer_join or family.first_bin <= block.first_bins().0

    // A pair that's joined as its frame is can be written as two single layers instead.
    :pair(_, _, _) => join != outer_join and innermost.block.first_bins() <= block.first_bins()
  }
}

// Returns false only if each core that the prospect stands for would pass a rating or the total.
pub fn Frame.may_keep(self, limits: Limits, core: Prospect) -> Bool {
  if not @total(core.span).may_be_inside(limits.total) { return false }
  load = limits.load else return true
  @supply_to(core.span, load) is some(supply) and not core.overheats(supply)
}

// Whether `core` is in order and in stock here, and seems to keep every rating.
pub fn Frame.can_take(self, core: Block, limits: Limits) -> Bool {
  if not @is_in_order(core, core.join()) or not has_stock_for(core, @layers) { return false }
  load = limits.load else return true
  @supply_to(core.span(), load) is some(supply) and not core.overheats(supply)
}

// Returns the ways to fill each layer's block, and then the core.
pub fn Frame.fillings(
  self,
  core: Block,
  families: Families,
  limits: Limits,
) -> List<List<Filling>> {
  // Having no load is as good as having no current, which every rating allows.
  var supply = limits.load else Supply.current(0.0), choices = List<List<Filling>>()
  for depth, layer in @layers {
    (own, onward) = layer.split(supply, span_around(@layers[depth + 1..], core.span()))
    var ways = filling.all_for(layer.block, own, families)

    // A divider's legs are walked from the stock's end, as in `for_each`.
    if layer.link is not :joined(_) { ways.reverse() }
    choices.push(ways)
    supply = onward
  }

  choices.push(filling.all_for(core, supply, families))
  choices
}

// Takes a filling for each layer, and then one for the core.
pub fn Frame.circuit(self, fillings: [Filling], stock: Stock) -> Circuit {
  var inside = fillings[@layers.size].network(stock)
  for depth, layer in reverse @layers {
    own = fillings[depth].network(stock)
    match layer.link {
      :joined(join) => inside = :joined(join, own, inside)
      :top_leg => return :divider(own, inside)
      :bottom_leg => return :divider(inside, own)
    }
  }

  :resistor(inside)
}

// Visits each frame of the circuits that have `size` parts, with the catalog of its cores.
pub fn for_each(size: PartCount, target: Target, catalogs: Catalogs, visit: fn(Frame, Catalog)) {
  var frame = Frame {}
  if target is :resistance(_) { return frame.fill(size, catalogs, visit) }

  // A higher total wins a tie, so starting from the top soon settles them.
  for single in reverse catalogs.singles.blocks {
    if size >= 2 {
      frame.fill_inside(:top_leg, single, size - 1, catalogs, visit)
    }

    if size >= 3 {
      frame.fill_inside(:bottom_leg, single, size - 1, catalogs, visit)
    }
  }

  if size == 4 {
    for pair in reverse catalogs.all_pairs().blocks {
      frame.fill_inside(:top_leg, pair, 2, catalogs, visit)
    }
  }
}

// Visits the frames for every network of `size` parts inside this one.
fn Frame.fill(edit self, size: Int, catalogs: Catalogs, visit: fn(Frame, Catalog)) {
  if catalogs.of_size(size) is some(cores) { return visit(self, cores) }

  for join in Join.all {
    for single in catalogs.singles.blocks {
      if @is_in_order(single, join) {
        @fill_inside(:joined(join), single, size - 1, catalogs, visit)
      }
    }

    if size == 4 {
      for pair in catalogs.all_pairs().blocks {
        if pair.join() != join { @fill_inside(:joined(join), pair, 2, catalogs, visit) }
      }
    }
  }
}

fn Frame.fill_inside(
  edit self,
  link: Link,
  block: Block,
  size: Int,
  catalogs: Catalogs,
  visit: fn(Frame, Catalog),
) {
  if not has_stock_for(block, @layers) { return }
  @layers.push(Layer { link, block })
  @fill(size, catalogs, visit)
  _ = @layers.pop()
}
