import ./bounds { Bounds, Temperatures }
import ./fraction { Fraction }
import ./helpers { every_divider, every_resistor, ideal, parallel, request_for, series }
import ./network { Circuit }
import ./power { Load }
import ./request { Target }

// A plain model, which lists every bracketing of every choice of parts, and sorts them all.
fn every_circuit(stock: Stock, target: Target, size: Int) -> List<Circuit> {
  parts = stock.bins.map(bin => bin.part)
  if target is :resistance(_) { every_resistor(parts, size) } else { every_divider(parts, size) }
}

fn model_ranking(
  circuits: [Circuit],
  stock: Stock,
  request: Request,
  length: Int,
) -> List<Circuit> {
  errors = circuits.map(circuit => request.error_of(circuit))
  var order = List.filled_by(circuits.size, i => i), best = List<Circuit>()
  order.sort_with((a, b) => errors[a].is_below(errors[b]))
  for i in order {
    if best.size == length { break }
    is_new = not best.any(kept => kept.is_rearrangement_of(circuits[i]))
    if is_new and request.allows(circuits[i], stock) { best.push(circuits[i]) }
  }

  best
}

// Circuits may tie, so the two sides are compared by their errors and sizes.
fn scores(circuits: [Circuit], request: Request) -> List<(Fraction, Int)> {
  circuits.map(circuit => (request.error_of(circuit).reduced(), circuit.parts().size))
}

fn expect_same_as_model(stock: Stock, request: Request, max_size: PartCount, length: Length) {
  var all = List<Circuit>(), best_of_each_size = List<Circuit>()
  for size in 1..=max_size {
    best = model_ranking(every_circuit(stock, request.target, size), stock, request, length)
    best_of_each_size.extend(best.first_items(1))
    all.append(best)
  }

  found = find(stock, request, max_size, length)
  expect scores(found.best.map(each => each.circuit), request)
    == scores(model_ranking(all, stock, request, length), request)
  expect scores(found.best_of_each_size.map(each => each.circuit), request)
    == scores(best_of_each_size, request)
}

table Kind  | line: Str {
  small     | "10 5% 200ppm 1W"
  precise   | "22 0.1% 10ppm 1/8W"
  ideal     | "20 0% 0ppm 1/4W"
  unrated   | "47 20% 0ppm"
  film      | "100 1% 50ppm 1/4W"
  wirewound | "100 10% 50ppm 5W"
  trimmer   | "10M 1% 100ppm 1/10W"
}

type Count = Int where 0 <= it <= 4
type Level = Int where 1 <= it <= 255
type Wish = ohms(Level) | ratio(Level) | ratio_with_total(Level, Level, Level)
type Drive = unloaded | volts(Level) | amps(Level)

fn request_of(wish: Wish, drive: Drive) -> Request {
  target: Target = match wish {
    :ohms(ohms) => :resistance(Fraction(ohms))
    :ratio(share) => :ratio(Fraction(share, 256), none)
    :ratio_with_total(share, low, width) =>
      :ratio(Fraction(share, 256), Bounds { low: Fraction(low), high: Fraction(low + width) })
  }

  load: Load? = match drive {
    :unloaded => none
    :volts(level) => Load.volts(Fraction(level, 10))
    :amps(level) => Load.amps(Fraction(level, 500))
  }

  Request { ..request_for(target), load, temperatures: Temperatures { coldest: 0, hottest: 70 } }
}

test "finds what trying every circuit finds" (
  bins: [(Kind, Count); 3],
  wish: Wish,
  drive: Drive,
  max_size: PartCount,
  length: Length,
) {
  set_time_limit(120s)
  drawer = stock.parse(bins.map(((kind, count)) => "{kind.line} {count}").join("\n"))
  expect_same_as_model(drawer, request_of(wish, drive), max_size, length)
}

test "finds what trying every circuit finds, where there are many batches of them" {
  set_time_limit(120s)
  drawer = stock.parse(Kind.all.map(kind => "{kind.line} 3").join("\n"))
  (wish, drive) = each(
    (Wish.ohms(31), Drive.unloaded),
    (Wish.ohms(50), Drive.volts(90)),
    (Wish.ratio_with_total(77, 40, 200), Drive.amps(50)),
  )
  expect_same_as_model(drawer, request_of(wish, drive), 4, 8)
}

test "lists each of the 100 networks that four different parts can make, once" {
  drawer = stock.parse("1 0% 0ppm 1\n2 0% 0ppm 1\n3 0% 0ppm 1\n5 0% 0ppm 1")
  found = find(drawer, request_for(:resistance(Fraction(2))), 4, 100)
  expect [1, 2, 3, 4].map(size => found.best.count(each => each.circuit.parts().size == size))
    == [4, 12, 32, 52]
}

test "tells apart circuits that floats can't" {
  drawer = stock.parse(List.filled_by(9, i => "1.0000000000000000000{i + 1} 0% 0ppm 1").join("\n"))
  target = Fraction(1).plus(Fraction.power_of_ten(-20).times(Fraction(7)))
  found = find(drawer, request_for(:resistance(target)), 4, 1)
  expect found.best[0].circuit == :resistor(ideal("1.00000000000000000007"))
}

test "a part that's exactly at its rating is found, and one just past it isn't" {
  drawer = stock.parse("0.7 0% 0ppm 7mW 2")
  (excess, count) = each((Fraction(0), 2), (Fraction.power_of_ten(-25), 0))
  request = Request {
    ..request_for(:resistance(Fraction(1))),
    load: :amps(Fraction(1, 10).plus(excess)),
  }

  found = find(drawer, request, 4, 5)
  expect found.best.count(each => not (each.circuit.whole() is :joined(:parallel, _, _))) == count
}

test "finds what trying every circuit finds, with the most extreme numbers that can be written" {
  (huge, tiny, nearly_all) = ("{"9".repeat(30)}G", ".{"0".repeat(29)}1u", "99.{"9".repeat(28)}%")
  drawer = stock.parse("{huge} {nearly_all} 0ppm {tiny}W 2\n{tiny} {nearly_all} 0ppm {huge}W 2")
  (most, least) = (Fraction.power_of_ten(38), Fraction.power_of_ten(-36))
  target = each(Target.resistance(most), Target.resistance(least), Target.ratio(least, none))
  strength = each(most, least)
  load = each(Load.volts(strength), Load.amps(strength))
  expect_same_as_model(drawer, Request { ..request_for(target), load }, 4, 3)
}
