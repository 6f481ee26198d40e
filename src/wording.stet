// The wording that one target and a board have in common.
import ./bounds { Temperatures }
import ./diagram
import ./fraction { Fraction }
import ./network { Circuit }
import ./power { Heat }
import ./request { Request, Target }
import ./shortlist { Suggestion }
import ./stock { Stock }
import ./units { Precision, exact_or_about }

fn ohms(value: Fraction, precision: Precision) -> Text { units.quantity(value, "Ω", precision) }
fn voltage(value: Fraction, precision: Precision) -> Text { units.quantity(value, "V", precision) }
fn current(value: Fraction, precision: Precision) -> Text { units.quantity(value, "A", precision) }

// Writes a value of the same kind as the target's.
fn amount(target: Target, value: Fraction, precision: Precision) -> Text {
  match target {
    :resistance(_) => ohms(value, precision)
    :ratio(_, _) => units.decimal(value, precision)
  }
}

pub fn error_text(error: Fraction) -> Text { "±{units.percent(error, :upper_bound)}" }

pub fn verdict(circuit: Circuit, request: Request) -> Str {
  if request.is_met_by(circuit) { "meets" } else { "misses" }
}

pub fn heading(request: Request, name: Str = "Target") -> Text {
  target = match request.target {
    :resistance(value) => units.exact_or_about(value, ohms)
    :ratio(share, none) => "a ratio of {units.exact_or_about(share, units.decimal)}"
    :ratio(share, some(total)) => {
      range = "{units.exact_or_about(total.low, ohms)} to {units.exact_or_about(total.high, ohms)}"
      "a ratio of {units.exact_or_about(share, units.decimal)}, totaling {range},"
    }
  }

  load = match request.load {
    some(:volts(volts)) => "{units.exact_or_about(volts, voltage)} across it"
    some(:amps(amps)) => "{units.exact_or_about(amps, current)} through it"
    none => "none given, so power ratings aren't checked"
  }

  within = units.exact_or_about(request.within, units.percent)
  (coldest, hottest) = (request.temperatures.coldest, request.temperatures.hottest)
  temperatures = if coldest == hottest { "at {hottest}" } else { "from {coldest} to {hottest}" }
  "{name}: {target} within {within}, {temperatures} °C\nLoad: {load}\n"
}

fn heat_text(heat: Heat, stock: Stock) -> Text {
  name = stock.name(heat.part)
  most = units.quantity(heat.watts, "W", :upper_bound)
  rating = heat.part.rating else return "{name} takes up to {most}, and has no stated rating"
  limit = units.quantity(rating, "W", :as_given)

  // Rounding up mustn't take the figure past a rating such as 1/3W, which the part keeps.
  is_at_limit = most == units.quantity(rating, "W", :upper_bound)
  "{name} takes up to {if is_at_limit { limit } else { most }} of its {limit}"
}

pub fn entry(suggestion: Suggestion, stock: Stock, request: Request) -> Text {
  circuit = suggestion.circuit
  extremes = request.bounds_of(circuit)
  low = amount(request.target, extremes.low, :lower_bound)
  high = amount(request.target, extremes.high, :upper_bound)
  var lines = diagram.draw(circuit, stock)
  if circuit is :divider(_, _) {
    total = request.total_of(circuit)
    lines.push("{ohms(total.low, :lower_bound)} to {ohms(total.high, :upper_bound)} in total")
  }

  for heat in request.heat_of(circuit) { lines.push_unique(heat_text(heat, stock)) }
  summary =
    "{error_text(suggestion.error)}, {verdict(circuit, request)} the target: {low} to {high}"
  "{summary}\n{indented(lines)}"
}

pub fn indented(lines: [Text]) -> Text { lines.map(line => "   {line}\n").join("") }

// Unlike `with_noun`, this puts no commas in the number.
pub fn counted(count: Int, one: Str, many: Str) -> Text {
  "{count} {if count == 1 { one } else { many }}"
}

expect counted(1000, "copy", "copies") == "1000 copies"

// Says why a stock can't be used at these temperatures, if one of its parts has no bounds there.
pub fn drift_problem(stock: Stock, temperatures: Temperatures) -> Text? {
  bin = try stock.bins.first_where(bin => not bounds.has_bounds(bin.part, temperatures))
  "{stock.name(bin.part)} would drift by 100% or more at these temperatures"
}
