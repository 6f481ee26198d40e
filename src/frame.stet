// A circuit of up to four parts is always a core block with up to two more blocks joined around it.
// A frame is such a circuit with its core still to be chosen.
import ./catalog { Block }
import ./estimate { Span, Supply }
import ./network { Circuit, Join, Network }
import ./stock { Stock }

// How a layer's block connects to all that's inside it. Only the outermost can be a divider's leg.
pub type Link = joined(Join) | top_leg | bottom_leg

pub data Layer { link: Link, block: Block }

pub data Frame { layers: List<Layer> = [] }  // The outermost comes first.

fn Link.join(self) -> Join {
  match self {
    :joined(join) => join
    :top_leg | :bottom_leg => :series
  }
}

fn span_around(layers: [Layer], core: Span) -> Span {
  var span = core
  for layer in reverse layers { span = layer.block.span().joined(layer.link.join(), span) }
  span
}

// Estimates the resistance between the circuit's two ends.
pub fn Frame.total(self, core: Span) -> Span { span_around(@layers, core) }

// Estimates a resistor's ohms or a divider's ratio.
pub fn Frame.value(self, core: Span) -> Span {
  outer = @layers.first() else return core
  inside = span_around(@layers[1..], core)
  match outer.link {
    :joined(join) => outer.block.span().joined(join, inside)
    :top_leg => Span.ratio(outer.block.span(), inside)
    :bottom_leg => Span.ratio(inside, outer.block.span())
  }
}

// Returns the supply that reaches the core, or none if one of the frame's own parts overheats.
pub fn Frame.supply_to(self, core: Span, load: Supply) -> Supply? {
  var supply = load
  for depth, layer in @layers {
    join = layer.link.join()
    inside = span_around(@layers[depth + 1..], core)
    if layer.block.overheats(supply.shared_with(join, inside)) { return none }
    supply = supply.shared_with(join, layer.block.span())
  }

  supply
}

pub fn Frame.has_stock_for(self, block: Block, stock: Stock) -> Bool {
  (first, last) = block.bins()
  [first, last].all(
    bin => block.count_from(bin) + @layers.sum(layer => layer.block.count_from(bin))
      <= stock.bins[bin].count
  )
}

// Of all the ways to write one network, this picks the one whose branches are in the stock's order.
// It says whether `block` may come next, where `join` connects it to its partner or to what's
// inside.
pub fn Frame.is_in_order(self, block: Block, join: Join?) -> Bool {
  innermost = @layers.last() else return true
  :joined(outer_join) = innermost.link else return true
  match innermost.block {
    :single(piece) => join != outer_join or piece.bin <= block.bins().0

    // A pair that's joined as its frame is can be written as two single layers instead.
    :pair(_, _, _) => join != outer_join and innermost.block.bins() <= block.bins()
  }
}

pub fn Frame.circuit(self, core: Block, stock: Stock) -> Circuit {
  var inside = core.network(stock)
  for layer in reverse @layers {
    own = layer.block.network(stock)
    match layer.link {
      :joined(join) => inside = :joined(join, own, inside)
      :top_leg => return :divider(own, inside)
      :bottom_leg => return :divider(inside, own)
    }
  }

  :resistor(inside)
}
