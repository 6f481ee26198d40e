// A circuit of up to four parts is always a core block with up to two more blocks joined around it.
// A frame is such a circuit with its core still to be chosen.
import ./catalog { Block, Catalogs, Prospect }
import ./estimate { Span, Supply }
import ./family { Families }
import ./network { Circuit, Join, Network }
import ./request { PartCount, Request, Target }
import ./stock { Stock }

// How a layer's block connects to all that's inside it. Only the outermost can be a divider's leg.
pub type Link = joined(Join) | top_leg | bottom_leg

pub data Layer { link: Link, block: Block }

pub data Frame { layers: List<Layer> = [] }  // The outermost comes first.

// Estimates of the range for a circuit's total resistance, and of its load.
pub type Limits { total: Span, load: Supply? }

pub fn Limits.of(request: Request) -> Limits {
  total = if request.target is :ratio(_, some(range)) { Span.of(range) } else { Span.unlimited() }
  Limits { total, load: request.load.map(load => Supply.of(load)) }
}

fn Link.join(self) -> Join {
  match self {
    :joined(join) => join
    :top_leg | :bottom_leg => :series
  }
}

fn span_around(layers: [Layer], core: Span) -> Span {
  var span = core
  for layer in reverse layers { span = layer.block.span().joined(layer.link.join(), span) }
  span
}

// Estimates the resistance between the circuit's two ends.
pub fn Frame.total(self, core: Span) -> Span { span_around(@layers, core) }

// Estimates a resistor's ohms or a divider's ratio.
pub fn Frame.value(self, core: Span) -> Span {
  outer = @layers.first() else return core
  inside = span_around(@layers[1..], core)
  match outer.link {
    :joined(join) => outer.block.span().joined(join, inside)
    :top_leg => Span.ratio(outer.block.span(), inside)
    :bottom_leg => Span.ratio(inside, outer.block.span())
  }
}

// Gives each of its pieces the span that `spans` has for its bin.
pub fn Frame.with_spans(self, spans: [Span]) -> Frame {
  Frame { layers: @layers.map(layer => Layer { ..layer, block: layer.block.with_spans(spans) }) }
}

// Returns the supply that reaches the core, or none if one of the frame's own parts overheats.
fn Frame.supply_to(self, core: Span, load: Supply) -> Supply? {
  var supply = load
  for depth, layer in @layers {
    join = layer.link.join()
    inside = span_around(@layers[depth + 1..], core)
    if layer.block.overheats(supply.shared_with(join, inside)) { return none }
    supply = supply.shared_with(join, layer.block.span())
  }

  supply
}

fn has_stock_for(block: Block, layers: [Layer]) -> Bool {
  (first, last) = block.ends()
  [first, last].all(
    piece => block.count_from(piece.bin) + layers.sum(layer => layer.block.count_from(piece.bin))
      <= piece.count
  )
}

// Of all the ways to write one network, this picks the one whose branches are in the stock's order.
// It says whether `block` may come next, where `join` connects it to its partner or to what's
// inside. A core of one part has no join but its frame's.
fn Frame.is_in_order(self, block: Block, join: Join?) -> Bool {
  innermost = @layers.last() else return true
  :joined(outer_join) = innermost.link else return true
  match innermost.block {
    :single(piece) => (join else outer_join) != outer_join or piece.bin <= block.bins().0

    // A pair that's joined as its frame is can be written as two single layers instead.
    :pair(_, _, _) => join != outer_join and innermost.block.bins() <= block.bins()
  }
}

// Returns false only if each core that the prospect stands for would pass a rating or the total.
pub fn Frame.may_keep(self, limits: Limits, core: Prospect) -> Bool {
  if not @total(core.span).may_be_inside(limits.total) { return false }
  load = limits.load else return true
  @supply_to(core.span, load) is some(supply) and not core.overheats(supply)
}

// Whether `core` is in stock here, and seems to keep every rating.
fn Frame.can_hold(self, core: Block, limits: Limits) -> Bool {
  if not has_stock_for(core, @layers) { return false }
  load = limits.load else return true
  @supply_to(core.span(), load) is some(supply) and not core.overheats(supply)
}

pub fn Frame.can_take(self, core: Block, limits: Limits) -> Bool {
  @is_in_order(core, core.join()) and @can_hold(core, limits)
}

// Whether to go on to the same circuit with other members of its families.
pub type Next = try_other_members | stop

// Visits the circuits that this frame and core stand for, and that seem to keep every count and
// rating. They all have the same error and total, and some may be rearrangements of others.
pub fn Frame.for_each_circuit(
  self,
  core: Block,
  families: Families,
  limits: Limits,
  stock: Stock,
  visit: fn(Circuit) -> Next,
) {
  var frame = copy self
  _ = frame.pick_members(
    0,
    core,
    families,
    limits,
    (picked, own) => visit(picked.circuit(own, stock)) is :try_other_members,
  )
}

// Picks members for the layer at `depth` and all that's inside it. Returns false once `visit` has.
fn Frame.pick_members(
  edit self,
  depth: Int,
  core: Block,
  families: Families,
  limits: Limits,
  visit: fn(Frame, Block) -> Bool,
) -> Bool {
  layer = @layers.get(depth)
    else return families.members_of(core).all(own => not @can_hold(own, limits) or visit(self, own))

  // A divider's legs are walked from the stock's end, as in `for_each`.
  var members = families.members_of(layer.block)
  if layer.link is not :joined(_) { members.reverse() }
  for own in members {
    @layers[depth].block = own
    if not has_stock_for(own, @layers[..depth]) or not @may_keep(limits, core.prospect()) {
      continue
    }

    if not @pick_members(depth + 1, core, families, limits, visit) { return false }
  }

  @layers[depth] = layer
  true
}

fn Frame.circuit(self, core: Block, stock: Stock) -> Circuit {
  var inside = core.network(stock)
  for layer in reverse @layers {
    own = layer.block.network(stock)
    match layer.link {
      :joined(join) => inside = :joined(join, own, inside)
      :top_leg => return :divider(own, inside)
      :bottom_leg => return :divider(inside, own)
    }
  }

  :resistor(inside)
}

// Visits each frame of the circuits that have `size` parts, with how many of those its core has.
pub fn for_each(size: PartCount, target: Target, catalogs: Catalogs, visit: fn(Frame, Int)) {
  var frame = Frame {}
  if target is :resistance(_) { return frame.fill(size, catalogs, visit) }

  // A higher total wins a tie, so starting from the top soon settles them.
  for single in reverse catalogs.singles.blocks {
    if size >= 2 {
      frame.fill_inside(:top_leg, single, size - 1, catalogs, visit)
    }

    if size >= 3 {
      frame.fill_inside(:bottom_leg, single, size - 1, catalogs, visit)
    }
  }

  if size == 4 {
    for pair in reverse catalogs.pairs.blocks {
      frame.fill_inside(:top_leg, pair, 2, catalogs, visit)
    }
  }
}

// Visits the frames for every network of `size` parts inside this one.
fn Frame.fill(edit self, size: Int, catalogs: Catalogs, visit: fn(Frame, Int)) {
  if size <= catalogs.largest_size() { return visit(self, size) }

  for join in Join.all {
    for single in catalogs.singles.blocks {
      if @is_in_order(single, join) {
        @fill_inside(:joined(join), single, size - 1, catalogs, visit)
      }
    }

    if size == 4 {
      for pair in catalogs.pairs.blocks {
        if pair.join() != join { @fill_inside(:joined(join), pair, 2, catalogs, visit) }
      }
    }
  }
}

fn Frame.fill_inside(
  edit self,
  link: Link,
  block: Block,
  size: Int,
  catalogs: Catalogs,
  visit: fn(Frame, Int),
) {
  if not has_stock_for(block, @layers) { return }
  @layers.push(Layer { link, block })
  @fill(size, catalogs, visit)
  _ = @layers.pop()
}
