// All the circuits that a stock can make for a request. Both searches walk them in three steps:
// each frame, then the cores that may fit in it, and then the real parts for the two together.
// That gives a circuit's parts the same order in both.
import random
import ./catalog { Block, Catalog, Catalogs }
import ./estimate { Span }
import ./filling { Next }
import ./frame { Frame, Limits }
import ./network { Circuit }
import ./request { PartCount, Request }
import ./stock { Stock }
import ./tree { Node }

pub type Space {
  pub readonly stock: read Stock,
  pub readonly request: read Request,
  limits: Limits,
  catalogs: Catalogs,
}

// It can be walked for circuits of up to `size` parts.
pub fn Space.new(stock: Stock, request: Request, size: PartCount) -> Space {
  catalogs = Catalogs.for_size(size, stock, request.temperatures)
  Space { stock, request, limits: Limits.of(request), catalogs }
}

pub fn Space.extend_to(edit self, size: PartCount) { @catalogs.extend_to(size) }

// Visits each frame of the circuits that have `size` parts, with the catalog of its cores.
pub fn Space.for_each_frame(self, size: PartCount, visit: fn(Frame, Catalog)) {
  frame.for_each(size, @request.target, @catalogs, visit)
}

// Returns the cores that pass `may_fit`, as in `Catalog.matching`, and seem to keep the limits in
// this frame. In the catalog's order, each would be nearer the target than the last, and would have
// to be judged exactly. So they're shuffled, if more than `most_in_order` match.
pub fn Space.cores_for(
  self,
  frame: Frame,
  cores: Catalog,
  most_in_order: Int,
  may_fit: fn(Span, Node) -> Bool,
) -> List<Block> {
  var found =
    cores.matching((core, node) => may_fit(core.span, node) and frame.may_keep(@limits, core))
  if found.size > most_in_order {
    var rng = random.new(0)
    rng.shuffle(edit found)
  }

  found.retain(core => frame.can_take(core, @limits))
  found
}

// Visits the circuits that a frame and its core stand for, and that seem to keep every count and
// rating. They all have the same error and total, and some may be rearrangements of others.
pub fn Space.for_each_circuit(self, frame: Frame, core: Block, visit: fn(Circuit) -> Next) {
  choices = frame.fillings(core, @catalogs.families, @limits)
  filling.for_each_pick(choices, picked => visit(frame.circuit(picked, @stock)))
}
