import ./helpers { Level, ideal, one, parallel, part, request_for, series }
import ./bounds
import ./search
import ./units

// Returns a stock that holds just these parts.
fn drawer_for(parts: [Part]) -> Stock {
  lines = parts.map(part => {
    rating = part.rating.map(watts => units.quantity(watts, "W", :as_given)) else ""
    (ohms, tolerance) =
      (units.decimal(part.ohms, :as_given), units.percent(part.tolerance, :as_given))
    "{ohms} {tolerance} {units.ppm(part.drift)} {rating} 1"
  })

  stock.parse(lines.join("\n"))
}

fn suggestion(circuit: Circuit, request: Request) -> Suggestion {
  Suggestion { circuit, error: request.error_of(circuit) }
}

fn advice_for(request: Request, smaller: Circuit, larger: Circuit) -> Advice {
  drawer = drawer_for(smaller.parts() + larger.parts())
  compare(suggestion(smaller, request), suggestion(larger, request), [], drawer, request)
}

fn advice_for_1k(smaller: Network, larger: Network) -> Advice {
  advice_for(request_for(:resistance(Fraction(1000))), :resistor(smaller), :resistor(larger))
}

fn two_halves(tolerance: Str) -> Network {
  series(one("500 {tolerance} 0ppm"), one("500 {tolerance} 0ppm"))
}

test "a tighter part in stock beats two looser ones" {
  expect advice_for_1k(one("1k 0.1% 0ppm"), two_halves("1%")) == :use_tighter_stock
}

test "another part that only ties, or is as tight but further off, is no reason to change" {
  expect advice_for_1k(one("1k 1% 0ppm"), two_halves("1%")) == :keep_as_is
  expect advice_for_1k(one("1k 1% 0ppm"), series(one("1k 1% 0ppm"), ideal("1"))) == :keep_as_is
  expect advice_for_1k(ideal("990"), two_halves("1%")) == :keep_as_is
}

test "the part to buy is the loosest that wins outright" {
  (rival, needed) = each(("1%", "0.5%"), ("1.01%", "1%"), ("0.02%", "0.01%"))
  expect advice_for_1k(one("1k 5% 0ppm 1W"), two_halves(rival)) is :buy_tighter(upgrade)
    and upgrade.circuit == :resistor(one("1k {needed} 0ppm 1W"))
}

test "a tighter part can't mend a wrong value, or drift" {
  expect advice_for_1k(one("1k1 5% 0ppm"), two_halves("5%")) == :add_part
  hot = bounds.Temperatures { coldest: 25, hottest: 125 }
  request = Request { ..request_for(:resistance(Fraction(1000))), temperatures: hot }
  expect advice_for(request, :resistor(one("1k 5% 200ppm")), :resistor(two_halves("1%")))
    == :add_part
}

test "the upgrade goes to the part that matters most, in either leg of a divider" {
  (small, large) = (one("100 5% 0ppm"), one("900 5% 0ppm"))
  rival = Circuit.divider(ideal("1k"), series(two_halves("3%"), parallel(ideal("1m"), ideal("1m"))))
  request = request_for(:ratio(Fraction(1, 2), none))
  expect advice_for(request, :divider(ideal("1k"), series(small, large)), rival)
      is :buy_tighter(upgrade)
    and upgrade.replaced == part("900 5% 0ppm")
    and upgrade.circuit == :divider(ideal("1k"), series(small, one("900 2% 0ppm")))
}

test "of two contenders, the looser grade wins, then the lesser error, and then the fewer parts" {
  request = request_for(:resistance(Fraction(1000)))
  (stocked, bought, other) = each(
    (one("1004 5% 0ppm"), one("1004 0.5% 0ppm"), one("1008 5% 0ppm")),
    (one("1004 5% 0ppm"), one("1004 0.5% 0ppm"), one("1004.5 5% 0ppm")),
    (one("1004 5% 0ppm"), one("1004 0.5% 0ppm"), series(ideal("2.01"), one("1002 5% 0ppm"))),
  )
  larger = Circuit.resistor(series(two_halves("1%"), one("1u 1% 0ppm")))
  smaller = suggestion(:resistor(ideal("2k")), request)
  contenders = [Circuit.resistor(stocked), Circuit.resistor(other)]
  drawer = drawer_for(stocked.parts() + other.parts())
  either_way = each(contenders[..], contenders.reversed())
  expect compare(smaller, suggestion(larger, request), either_way, drawer, request)
      is :buy_tighter(upgrade)
    and upgrade.circuit == :resistor(bought)
}

test "an upgrade changes one part, and keeps every rating" (ohms: Level, volts: Level) {
  lines = "47 5% 50ppm 1/4W 2\n68 1% 50ppm 1/8W 2\n150 10% 50ppm 1W 1"
  request = Request {
    ..request_for(:resistance(Fraction(ohms))),
    load: :volts(Fraction(volts, 32)),
  }

  drawer = stock.parse(lines)
  by_size = search.find(drawer, request, 1).best_of_each_size
  for i in 1..by_size.size {
    :buy_tighter(upgrade) = compare(by_size[i - 1], by_size[i], [], drawer, request) else continue
    (before, after) = (by_size[i - 1].circuit.parts(), upgrade.circuit.parts())
    changed = List.filled_by(before.size, at => at).filter(at => before[at] != after[at])
    expect changed.map(at => before[at]) == [upgrade.replaced]
    expect after[changed[0]] == Part { ..upgrade.replaced, tolerance: upgrade.tolerance }
    expect request.heat_of(upgrade.circuit).all(heat => heat.is_within_rating())
  }
}

test "the grades run from the loosest to the tightest" {
  expect grades.map(grade => units.percent(grade, :as_given))
    == ["10%", "5%", "2%", "1%", "0.5%", "0.25%", "0.1%", "0.05%", "0.02%", "0.01%"]
}
