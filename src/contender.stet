// Finds the smaller circuit that's the most worth tightening to beat a larger one. It walks the
// same frames as the search does, so a circuit's parts come in the same order. Its value is
// estimated with a part tightened, but its total and its power are estimated as it's stocked.
import random
import ./advice
import ./bounds
import ./catalog { Catalog, Catalogs, Narrowest }
import ./estimate { Span }
import ./family { Families }
import ./fraction { Fraction }
import ./frame { Frame, Limits }
import ./network { Circuit }
import ./request { Request }
import ./shortlist { Suggestion }
import ./stock { Part, Stock }

type Verdict =
  | won  // It's the best so far, so another with the same error would lose.
  | lost
  | not_allowed  // It would have won, but passes a count or a limit as it's stocked.

// The search with one grade of part to buy.
type Trial {
  stock: read Stock,
  request: read Request,
  limits: Limits,
  grade: Fraction,
  tightened: List<Span>,  // One for each of the stock's bins.
  error_to_beat: Fraction,
  window: Span,
  best: Circuit? = none,
}

fn Trial.new(grade: Fraction, error_to_beat: Fraction, stock: Stock, request: Request) -> Trial {
  tightened = stock.bins.map(bin => {
    tolerance = if grade.is_below(bin.part.tolerance) { grade } else { bin.part.tolerance }
    Span.of(bounds.of_part(Part { ..bin.part, tolerance }, request.temperatures))
  })

  window = Span.around(request.target, error_to_beat)
  Trial { stock, request, limits: Limits.of(request), grade, tightened, error_to_beat, window }
}

// Smaller circuits come first, so they keep their place in a tie.
fn Trial.run(edit self, catalogs: Catalogs, most_parts: Int) {
  var narrowest_by_size = Map<Int, Narrowest>()
  for size in 1..=most_parts {
    frame.for_each(size, @request.target, catalogs, (frame, cores) => {
      narrowest =
        narrowest_by_size.get_or_insert_by(cores.block_size, () => cores.narrowest(@tightened))
      @try_cores(frame, cores, narrowest, catalogs.families)
    })
  }
}

fn Trial.try_cores(
  edit self,
  frame: Frame,
  cores: Catalog,
  narrowest: Narrowest,
  families: Families,
) {
  tight_frame = frame.with_spans(@tightened)
  var matching = cores.matching((core, node) => {
    @may_win(frame, tight_frame, core.span, narrowest.at(node, cores))
      and frame.may_keep(@limits, core)
  })

  // In the catalog's order, each core would be nearer the target, and have to be judged exactly.
  var rng = random.new(0)
  rng.shuffle(edit matching)
  for core in matching {
    if @may_win(frame, tight_frame, core.span(), core.narrowest(@tightened))
        and frame.can_take(core, @limits) {
      (limits, stock) = (copy @limits, @stock)
      frame.for_each_circuit(core, families, limits, stock, circuit => {
        match @judge(circuit) {
          :won | :lost => :stop
          :not_allowed => :try_other_members
        }
      })
    }
  }
}

// The part to buy is either in the frame or in the core.
fn Trial.may_win(self, frame: Frame, tight_frame: Frame, core: Span, tight_core: Span) -> Bool {
  tight_frame.value(core).may_be_inside(@window) or frame.value(tight_core).may_be_inside(@window)
}

fn Trial.judge(edit self, take circuit: Circuit) -> Verdict {
  upgrade = advice.best_upgrade([circuit], @grade, @error_to_beat, @request) else return :lost
  if not @request.allows(circuit, @stock) { return :not_allowed }
  @window = Span.around(@request.target, upgrade.error)
  @error_to_beat = upgrade.error
  @best = circuit
  :won
}

// Returns the circuit, as it's stocked, that beats `larger` with the loosest grade, then with the
// least error, and then with the fewest parts.
pub fn find(larger: Suggestion, catalogs: Catalogs, stock: Stock, request: Request) -> Circuit? {
  for grade in advice.grades {
    if not stock.bins.any(bin => grade.is_below(bin.part.tolerance)) { continue }
    var trial = Trial(grade, larger.error, stock, request)
    trial.run(catalogs, larger.circuit.parts().size - 1)
    if trial.best is some(circuit) { return circuit }
  }

  none
}
