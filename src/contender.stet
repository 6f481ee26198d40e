// Finds the smaller circuit that's the most worth tightening to beat a larger one. Its value is
// estimated with a part tightened, but its total and its power are estimated as it's stocked.
import ./advice
import ./bounds
import ./catalog { Catalog, Narrowest }
import ./estimate { Span }
import ./fraction { Fraction }
import ./frame { Frame }
import ./network { Circuit }
import ./shortlist { Suggestion }
import ./space { Space }
import ./stock { Part }

type Verdict =
  | won          // It's the best so far, so another with the same error would lose.
  | lost         // No part of it can be tightened enough.
  | not_allowed  // It would have won, but passes a count or a limit as it's stocked.

// The search with one grade of part to buy.
type Trial {
  space: read Space,
  grade: Fraction,
  tightened: List<Span>,  // One for each of the stock's bins.
  error_to_beat: Fraction,
  window: Span,
  best: Circuit? = none,
}

fn Trial.new(grade: Fraction, error_to_beat: Fraction, space: Space) -> Trial {
  tightened = space.stock.bins.map(bin => {
    tolerance = if grade.is_below(bin.part.tolerance) { grade } else { bin.part.tolerance }
    Span.of(bounds.of_part(Part { ..bin.part, tolerance }, space.request.temperatures))
  })

  window = Span.around(space.request.target, error_to_beat)
  Trial { space, grade, tightened, error_to_beat, window }
}

// Smaller circuits come first, so they keep their place in a tie.
fn Trial.run(edit self, most_parts: Int) {
  space = @space
  var narrowest_by_size = Map<Int, Narrowest>()
  for size in 1..=most_parts {
    space.for_each_frame(size, (frame, catalog) => {
      narrowest =
        narrowest_by_size.get_or_insert_by(catalog.block_size, () => catalog.narrowest(@tightened))
      @try_frame(frame, catalog, narrowest)
    })
  }
}

fn Trial.try_frame(edit self, frame: Frame, catalog: Catalog, narrowest: Narrowest) {
  (space, tight_frame) = (@space, frame.with_spans(@tightened))
  cores = space.cores_for(frame, catalog, most_in_order: 0, may_fit: (core, node) => {
    @may_win(frame, tight_frame, core, narrowest.at(node, catalog))
  })

  for core in cores {
    // Each win narrows the window, which may rule out the cores that follow it.
    if not @may_win(frame, tight_frame, core.span(), core.narrowest(@tightened)) { continue }
    space.for_each_circuit(frame, core, circuit => match @judge(circuit) {
      :won | :lost => :stop
      :not_allowed => :try_other_members
    })
  }
}

// The part to buy is either in the frame or in the core.
fn Trial.may_win(self, frame: Frame, tight_frame: Frame, core: Span, tight_core: Span) -> Bool {
  tight_frame.value(core).may_be_inside(@window) or frame.value(tight_core).may_be_inside(@window)
}

fn Trial.judge(edit self, take circuit: Circuit) -> Verdict {
  upgrade = advice.best_upgrade([circuit], @grade, @error_to_beat, @space.request) else return :lost
  if not @space.request.allows(circuit, @space.stock) { return :not_allowed }
  @window = Span.around(@space.request.target, upgrade.error)
  @error_to_beat = upgrade.error
  @best = circuit
  :won
}

// Returns the circuit, as it's stocked, that beats `larger` with the loosest grade, then with the
// least error, and then with the fewest parts.
pub fn find(larger: Suggestion, space: Space) -> Circuit? {
  for grade in advice.grades {
    if not space.stock.bins.any(bin => grade.is_below(bin.part.tolerance)) { continue }
    var trial = Trial(grade, larger.error, space)
    trial.run(larger.circuit.parts().size - 1)
    if trial.best is some(circuit) { return circuit }
  }

  none
}
