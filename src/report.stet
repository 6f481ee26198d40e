// Words the findings for a terminal.
import unicode
import ./advice
import ./board { Entry }
import ./diagram
import ./fraction { Fraction }
import ./network { Circuit }
import ./plan { Copies, Outcome, Pick, Plan }
import ./power { Heat }
import ./request { Request, Target }
import ./search { Comparison, Findings }
import ./shortlist { Suggestion }
import ./stock { Stock }
import ./units { Precision, exact_or_about }

fn ohms(value: Fraction, precision: Precision) -> Text { units.quantity(value, "Ω", precision) }
fn voltage(value: Fraction, precision: Precision) -> Text { units.quantity(value, "V", precision) }
fn current(value: Fraction, precision: Precision) -> Text { units.quantity(value, "A", precision) }

// Writes a value of the same kind as the target's.
fn amount(target: Target, value: Fraction, precision: Precision) -> Text {
  match target {
    :resistance(_) => ohms(value, precision)
    :ratio(_, _) => units.decimal(value, precision)
  }
}

fn error_text(error: Fraction) -> Text { "±{units.percent(error, :upper_bound)}" }
fn size_text(circuit: Circuit) -> Text { circuit.parts().size.with_noun("part", "parts") }

fn verdict(circuit: Circuit, request: Request) -> Str {
  if request.is_met_by(circuit) { "meets" } else { "misses" }
}

fn heading(request: Request, name: Str = "Target") -> Text {
  target = match request.target {
    :resistance(value) => exact_or_about(value, ohms)
    :ratio(share, none) => "a ratio of {exact_or_about(share, units.decimal)}"
    :ratio(share, some(total)) => {
      range = "{exact_or_about(total.low, ohms)} to {exact_or_about(total.high, ohms)}"
      "a ratio of {exact_or_about(share, units.decimal)}, totaling {range},"
    }
  }

  load = match request.load {
    some(:volts(volts)) => "{exact_or_about(volts, voltage)} across it"
    some(:amps(amps)) => "{exact_or_about(amps, current)} through it"
    none => "none given, so power ratings aren't checked"
  }

  within = exact_or_about(request.within, units.percent)
  (coldest, hottest) = (request.temperatures.coldest, request.temperatures.hottest)
  temperatures = if coldest == hottest { "at {hottest}" } else { "from {coldest} to {hottest}" }
  "{name}: {target} within {within}, {temperatures} °C\nLoad: {load}\n"
}

fn heat_text(heat: Heat, stock: Stock) -> Text {
  name = stock.name(heat.part)
  most = units.quantity(heat.watts, "W", :upper_bound)
  rating = heat.part.rating else return "{name} takes up to {most}, and has no stated rating"
  limit = units.quantity(rating, "W", :as_given)

  // Rounding up mustn't take the figure past a rating such as 1/3W, which the part keeps.
  is_at_limit = most == units.quantity(rating, "W", :upper_bound)
  "{name} takes up to {if is_at_limit { limit } else { most }} of its {limit}"
}

fn entry(suggestion: Suggestion, stock: Stock, request: Request) -> Text {
  circuit = suggestion.circuit
  extremes = request.bounds_of(circuit)
  low = amount(request.target, extremes.low, :lower_bound)
  high = amount(request.target, extremes.high, :upper_bound)
  var lines = diagram.draw(circuit, stock)
  if circuit is :divider(_, _) {
    total = request.total_of(circuit)
    lines.push("{ohms(total.low, :lower_bound)} to {ohms(total.high, :upper_bound)} in total")
  }

  for heat in request.heat_of(circuit) { lines.push_unique(heat_text(heat, stock)) }
  summary =
    "{error_text(suggestion.error)}, {verdict(circuit, request)} the target: {low} to {high}"
  "{summary}\n{indented(lines)}"
}

fn indented(lines: [Text]) -> Text { lines.map(line => "   {line}\n").join("") }

fn table_of_sizes(best_of_each_size: [Suggestion], stock: Stock, request: Request) -> Text {
  rows: List<List<Text>> = best_of_each_size.map(best => [
    size_text(best.circuit),
    error_text(best.error),
    "{verdict(best.circuit, request)}",
    diagram.formula(best.circuit, stock),
  ])
  lines = unicode.format_table(rows, []).lines().map(line => "{line}")
  "The best of each size:\n{indented(lines)}"
}

fn comparison_lines(comparison: Comparison, stock: Stock) -> List<Text> {
  (smaller, larger) = (comparison.smaller, comparison.larger)
  step = "From {size_text(smaller.circuit)} to {larger.circuit.parts().size}"
  (before, after) = (error_text(smaller.error), error_text(larger.error))
  match comparison.advice {
    :use_tighter_stock => [
      "{step}: a tighter part from your stock wins, with {before} against {after}.",
    ]
    :keep_as_is => ["{step}: another part doesn't help."]
    :add_part => {
      grade = units.percent(advice.tightest_grade, :as_given)
      [
        "{step}: another part wins.",
        "   No smaller network beats it with one part tightened, even to {grade}.",
      ]
    }
    :buy_tighter(upgrade) => {
      grade = units.percent(upgrade.tolerance, :as_given)
      upgraded = diagram.formula(upgrade.circuit, stock)
      [
        "{step}: a tighter part wins, with {error_text(upgrade.error)} against {after}.",
        "   Replace one {stock.name(upgrade.replaced)} with a {grade} part: {upgraded}",
      ]
    }
  }
}

pub fn write(findings: Findings, stock: Stock, request: Request) -> Text {
  var sections: List<Text> = [heading(request)]
  if findings.best.is_empty() {
    sections.push("Nothing can be built from this stock within its counts and these limits.\n")
    return sections.join("\n")
  }

  if not findings.meets_target(request) {
    sections.push("Nothing meets the target. These come closest.\n")
  }

  for index, suggestion in findings.best {
    sections.push("{index + 1}. {entry(suggestion, stock, request)}")
  }

  sections.push(table_of_sizes(findings.best_of_each_size, stock, request))
  compared = findings.comparisons.flat_map(comparison => comparison_lines(comparison, stock))
  if not compared.is_empty() {
    sections.push("A tighter part, or another part?\n{indented(compared)}")
  }

  sections.join("\n")
}

fn outcome_text(outcome: Outcome, stock: Stock, request: Request) -> Text {
  match outcome {
    :drawn(found) => entry(found, stock, request)
    :short(found) => {
      formula = diagram.formula(found.circuit, stock)
      "Short of parts. With more, this would give {error_text(found.error)}: {formula}\n"
    }
    :unmet => "Nothing meets the target, even with more of these parts.\n"
  }
}

// Unlike `with_noun`, this puts no commas in the number.
fn counted(count: Int, one: Str, many: Str) -> Text {
  "{count} {if count == 1 { one } else { many }}"
}

expect counted(1000, "copy", "copies") == "1000 copies"

fn pick_text(row: Pick, stock: Stock) -> Text {
  spares = if row.spares == 0 { "" } else { " and {counted(row.spares, "spare", "spares")}" }
  lack = if row.lacking == 0 {
    ""
  } else {
    " and lacking {counted(row.lacking, "spare", "spares")}"
  }

  users = row.users.join(", ")
  "{row.count} of {stock.name(row.part)}{spares}, leaving {row.left}{lack}: {users}"
}

// Takes the whole stock, and not what's left of it, so that each part keeps its name.
pub fn write_board(plan: Plan, board: [Entry], stock: Stock, copies: Copies) -> Text {
  targets = counted(board.size, "target", "targets")
  var sections: List<Text> = ["Board: {targets}, {counted(copies, "copy", "copies")}\n"]
  for at, target in board {
    outcome = outcome_text(plan.outcomes[at], stock, target.request)
    sections.push("{heading(target.request, target.name)}{outcome}")
  }

  picks = plan.picks.map(row => pick_text(row, stock))
  purchases =
    plan.purchases.map(row => "{row.count} of {stock.name(row.part)}: {row.users.join(", ")}")
  if not picks.is_empty() { sections.push("Pick list:\n{indented(picks)}") }
  if not purchases.is_empty() { sections.push("To buy:\n{indented(purchases)}") }
  sections.join("\n")
}
