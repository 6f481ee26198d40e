import ./fraction { Fraction }
import ./helpers {
  Count, Drive, Kind, Level, Lookalike, Wish, at_25, ideal, request_for, request_of, stock_of,
}
import ./model { Figures }
import ./power { Load }
import ./request { Target }

// Circuits that tie on all that they're ranked by may come in any order, so the two sides are
// compared by rank, and the model then judges each circuit that was found.
fn expect_as_good(found: [Suggestion], expected: [Figures], stock: Stock, request: Request) {
  figures = found.map(each => model.figures_of(each.circuit, request))
  expect figures.map(each => each.rank()) == expected.map(each => each.rank())
  expect found.map(each => each.error.reduced()) == expected.map(each => each.error)
  expect figures.all(each => model.is_in_stock(each.circuit, stock) and each.keeps_limits(request))
  expect Set.of(found.map(each => model.wiring_of(each.circuit))).size == found.size
}

fn expect_same_as_model(stock: Stock, request: Request, length: Length) {
  by_size =
    List.filled_by(request.max_parts, i => model.best_of_size(i + 1, stock, request, length))
  found = find(stock, request, length)
  best = model.ranked(by_size.flat_map(each => each))
  expect_as_good(found.best, best.first_items(length), stock, request)
  expect_as_good(found.best_of_each_size, by_size.filter_map(each => each.first()), stock, request)
}

test "finds what trying every circuit finds" (
  bins: [(Kind, Count); 3],
  wish: Wish,
  drive: Drive,
  max_size: PartCount,
  length: Length,
) {
  set_time_limit(120s)
  expect_same_as_model(stock_of(bins), request_of(wish, drive, max_size), length)
}

test "finds what trying every circuit finds, where there are many batches of them" {
  set_time_limit(120s)
  drawer = stock_of(Kind.all.map(kind => (kind, 3)))
  (wish, drive) = each(
    (Wish.ohms(31), Drive.unloaded),
    (Wish.ohms(50), Drive.volts(90)),
    (Wish.ratio_with_total(77, 40, 200), Drive.amps(50)),
  )
  expect_same_as_model(drawer, request_of(wish, drive), 8)
}

// With one tolerance, every network has the same spread, so all that have the same ratio tie.
test "finds what trying every circuit finds, where the list ends among many that tie" {
  set_time_limit(120s)
  tolerance = each("0%", "1%")
  drawer = stock.parse(["10", "20", "30", "60"].map(ohms => "{ohms} {tolerance} 0ppm 4").join("\n"))
  target = each(Target.ratio(Fraction(1, 2), none), Target.resistance(Fraction(25)))
  expect_same_as_model(drawer, request_for(target), each(1, 20))
}

// Floats can't tell the last two tolerances from 1%, but the tighter beats a higher total.
test "a tie between dividers is only settled by their totals if it's exact" {
  set_time_limit(120s)
  tolerance = each("1%", "0.1%", "0.99999999999999999999%", "1.00000000000000000001%")
  drawer = stock.parse("10 {tolerance} 0ppm {each(1, 4)}\n20 1% 0ppm 4\n40 1% 0ppm 4")
  expect_same_as_model(drawer, request_for(:ratio(Fraction(1, 2), none)), each(1, 6))
}

test "lists each of the 100 networks that four different parts can make, once" {
  drawer = stock.parse("1 0% 0ppm 1\n2 0% 0ppm 1\n3 0% 0ppm 1\n5 0% 0ppm 1")
  found = find(drawer, request_for(:resistance(Fraction(2))), 100)
  expect [1, 2, 3, 4].map(size => found.best.count(each => each.circuit.parts().size == size))
    == [4, 12, 32, 52]
}

test "tells apart circuits that floats can't" {
  drawer = stock.parse(List.filled_by(9, i => "1.0000000000000000000{i + 1} 0% 0ppm 1").join("\n"))
  target = Fraction(1).plus(Fraction.power_of_ten(-20).times(Fraction(7)))
  found = find(drawer, request_for(:resistance(target)), 1)
  expect found.best[0].circuit == :resistor(ideal("1.00000000000000000007"))
}

test "a part that's exactly at its rating is found, and one just past it isn't" {
  drawer = stock.parse("0.7 0% 0ppm 7mW 2")
  (excess, count) = each((Fraction(0), 2), (Fraction.power_of_ten(-25), 0))
  request = Request {
    ..request_for(:resistance(Fraction(1))),
    load: :amps(Fraction(1, 10).plus(excess)),
  }

  found = find(drawer, request, 5)
  expect found.best.count(each => not (each.circuit.whole() is :joined(:parallel, _, _))) == count
}

test "finds what trying every circuit finds, with the most extreme numbers that can be written" {
  (huge, tiny, nearly_all) = ("{"9".repeat(30)}G", ".{"0".repeat(29)}1u", "99.{"9".repeat(28)}%")
  drawer = stock.parse("{huge} {nearly_all} 0ppm {tiny}W 2\n{tiny} {nearly_all} 0ppm {huge}W 2")
  (most, least) = (Fraction.power_of_ten(38), Fraction.power_of_ten(-36))
  target = each(Target.resistance(most), Target.resistance(least), Target.ratio(least, none))
  strength = each(most, least)
  load = each(Load.volts(strength), Load.amps(strength))
  expect_same_as_model(drawer, Request { ..request_for(target), load }, 3)
}

fn expect_smallest_as_model(stock: Stock, request: Request) {
  (found, expected) = (find_smallest(stock, request), model.smallest(stock, request))
  expect (found is none) == (expected is none)
  if (found, expected) is (some(own), some(best)) { expect_as_good([own], [best], stock, request) }
}

test "the smallest circuit that meets the target is the one that trying them all finds" (
  bins: [(Kind, Count); 3],
  wish: Wish,
  drive: Drive,
  max_size: PartCount,
  percent: Level,
) {
  set_time_limit(120s)
  request = Request { ..request_of(wish, drive, max_size), within: Fraction(percent, 100) }
  expect_smallest_as_model(stock_of(bins), request)
}

test "finds what trying every circuit finds, where parts have the same bounds" (
  bins: [(Lookalike, Count); 4],
  wish: Wish,
  drive: Drive,
  is_at_25: Bool,
  length: Length,
) {
  set_time_limit(120s)
  usual = Request { ..request_of(wish, drive), within: Fraction(1, 5) }
  request = if is_at_25 { at_25(usual) } else { usual }
  expect_same_as_model(stock_of(bins), request, length)
  expect_smallest_as_model(stock_of(bins), request)
}

// The loads are such that some places need the strongest part, of which there's only one.
test "each place in a circuit gets a part that's strong enough for it, while there is one" {
  set_time_limit(120s)
  drawer = stock_of([
    (Lookalike.weak, 2),
    (:middling, 1),
    (:strong, 1),
    (:steady, 1),
    (:large_weak, each(0, 2)),
  ])
  (wish, drive) = each(
    (Wish.ohms(40), Drive.volts(45)),
    (Wish.ohms(75), Drive.amps(40)),
    (Wish.ratio(128), Drive.volts(55)),
  )
  request = request_of(wish, drive)
  expect_same_as_model(drawer, each(request, at_25(request)), 100)
}

test "lists each of the 100 networks that four ratings of one value can make, once" {
  drawer = stock.parse([1, 2, 3, 4].map(watts => "1 0% 0ppm {watts}W 1").join("\n"))
  found = find(drawer, request_for(:resistance(Fraction(2))), 100)
  expect [1, 2, 3, 4].map(size => found.best.count(each => each.circuit.parts().size == size))
    == [4, 12, 32, 52]
}

test "the largest counts of parts with the same bounds don't overflow" {
  drawer = stock.parse("1 0% 0ppm 1W {Int.max_value()}\n1 0% 0ppm 2W {Int.max_value()}")
  expect_same_as_model(drawer, request_for(:resistance(Fraction(4))), 9)
}

test "a size meets a target at just its least error, and not at a hair less" (
  bins: [(Kind, Count); 3],
  wish: Wish,
  drive: Drive,
  size: PartCount,
) {
  set_time_limit(120s)
  (drawer, request) = (stock_of(bins), request_of(wish, drive, size))
  best = model.best_of_size(size, drawer, request, 1).first() else return
  for share in [Fraction(1), Fraction(1).minus(Fraction.power_of_ten(-25))] {
    expect_smallest_as_model(drawer, Request { ..request, within: best.error.times(share) })
  }
}

test "the smallest circuit has its parts in the same order as in a list" {
  drawer = stock.parse("30 1% 0ppm 1\n60 0% 0ppm 1\n1k 0.5% 0ppm 1")
  (ohms, size) = each((90, 2), (20, 2), (1060, 2), (1020, 3))
  request = Request { ..request_for(:resistance(Fraction(ohms))), max_parts: size }
  expect find_smallest(drawer, request) == find(drawer, request, 1).best[0]
}

test "a part that's only just tight enough is still used" {
  (tolerance, is_found) = each(("1%", true), ("1.00000000000000000001%", false))
  drawer = stock.parse("1k {tolerance} 0ppm 4\n3k 5% 0ppm 4")
  target = each(
    Target.resistance(Fraction(1000)),
    Target.resistance(Fraction(250)),
    Target.ratio(Fraction(1, 2), none),
  )
  expect (find_smallest(drawer, request_for(target)) is not none) == is_found
}
