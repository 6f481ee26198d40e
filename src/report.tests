// These tests read every line of the report, and hold it against the request and the model.
import ./bounds { Bounds }
import ./fraction { Fraction }
import ./helpers {
  Count, Drive, Kind, Lookalike, Wish, at_25, request_for, request_of, stock_list, stock_of,
}
import ./model { Figures }
import ./reader { Bench, read_number }
import ./request { PartCount }
import ./search
import ./shortlist { Length }
import ./stock { Part }

// Returns what stands for each _ in `pattern`, or none if the line doesn't have that form.
fn blanks(line: Str, pattern: Str) -> List<Text>? {
  fixed = pattern.split('_').list()
  var rest = try line.strip_prefix(fixed[0]), found = List<Text>()
  for text in fixed[1..] {
    if text.is_empty() { return found + ["{rest}"] }
    (blank, after) = rest.cut_text(text)
    found.push(blank)
    rest = try after
  }

  if rest.is_empty() { found } else { none }
}

pub fn read(line: Str, pattern: Str) -> List<Text> {
  blanks(line, pattern) else panic("expected {pattern}, but got {line}")
}

// With six digits, a figure is off by less than one part in 100,000.
fn is_just_below(a: Fraction?, b: Fraction?) -> Bool {
  (some(low), some(high)) = (a, b) else return false
  low.is_at_most(high) and high.is_at_most(low.times(Fraction(100_001, 100_000)))
}

pub fn shows_error(text: Str, error: Fraction) -> Bool {
  is_just_below(error, units.parse_percent(text))
}

fn shows_bounds(low: Str, high: Str, unit: Str, exact: Bounds) -> Bool {
  is_just_below(units.parse_quantity(low, unit), exact.low)
    and is_just_below(exact.high, units.parse_quantity(high, unit))
}

type Digit = Int where 1 <= it <= 9
type Zeros = Int where 0 <= it <= 33
type Exponent = Int where -45 <= it <= 12

// A figure that's made so as to know its digits: `first`, some zeros and `last`. If it's endless,
// a third of the last place is added.
data Given { first: Digit, zeros: Zeros, last: Digit, is_endless: Bool, exponent: Exponent }

fn Given.value(self) -> Fraction {
  digits = read_number("{@first}.{"0".repeat(@zeros)}{@last}")
  rest = Fraction(Int(@is_endless), 3).times(Fraction.power_of_ten(-@zeros - 1))
  digits.plus(rest).times(Fraction.power_of_ten(@exponent))
}

// Whether `text` gives `scale` times the figure, in full if it can, and says so if it doesn't.
fn Given.is_stated_by(self, text: Str, scale: Int = 1) -> Bool {
  exact = @value().times(Fraction(scale))
  if not @is_endless and @zeros + 2 <= 30 {
    return not text.starts_with("about") and read_number(text).equals(exact)
  }

  rounded = text.strip_prefix("about ") else return false
  digits = rounded.replace(".", "").trim_chars(ascii_set("0GMkm")).trim_suffix("µ")
  half_step = Fraction(5 * scale).times(Fraction.power_of_ten(@exponent - 6))
  (digits.size <= 6 or not rounded.contains("."))
    and exact.minus(half_step).is_at_most(read_number(rounded))
    and read_number(rounded).is_at_most(exact.plus(half_step))
}

fn expect_heading(target: Given, low: Given, high: Given, within: Given, load: Given) {
  total = Bounds { low: low.value(), high: high.value() }
  divider = Request {
    ..request_for(:ratio(target.value(), total)),
    within: within.value(),
    load: :volts(load.value()),
  }

  said = read(
    heading(divider),
    "Target: a ratio of _, totaling _Ω to _Ω, within _%, at 25 °C\nLoad: _V across it\n",
  )
  expect target.is_stated_by(said[0]) and low.is_stated_by(said[1]) and high.is_stated_by(said[2])
  expect within.is_stated_by(said[3], 100) and load.is_stated_by(said[4])

  resistor = Request { ..request_for(:resistance(target.value())), load: :amps(load.value()) }
  also = read(heading(resistor), "Target: _Ω within 1%, at 25 °C\nLoad: _A through it\n")
  expect target.is_stated_by(also[0]) and load.is_stated_by(also[1])
}

test "each figure in the heading is exact, or says that it isn't" (given: [Given; 5]) {
  expect_heading(given[0], given[1], given[2], given[3], given[4])
}

test "a figure of 30 digits is given in full, and one of 31 isn't" {
  given = Given {
    first: 9,
    zeros: each(28, 29),
    last: 1,
    is_endless: false,
    exponent: each(-40, -1, 12),
  }

  expect_heading(given, given, given, given, given)
}

fn expected_verdict(figures: Figures, request: Request) -> Str {
  if figures.error.is_at_most(request.within) { "meets" } else { "misses" }
}

fn shows_heat(line: Str, part: Part, watts: Fraction, bench: Bench) -> Bool {
  pattern = if part.rating is none {
    "_ takes up to _, and has no stated rating"
  } else {
    "_ takes up to _ of its _"
  }

  words = blanks(line, pattern) else return false
  most = units.parse_quantity(words[1], "W") else return false
  if part.rating is some(rating) {
    limit = units.parse_quantity(words[2], "W") else return false
    if not limit.equals(rating) or limit.is_below(most) { return false }
  }

  bench.part_named(words[0]) == part and is_just_below(watts, most)
}

pub fn expect_entry(section: Str, rank: Int, figures: Figures, bench: Bench, request: Request) {
  is_divider = figures.circuit is :divider(_, _)
  summary = read(section.lines()[0], "{rank}. ±_, _ the target: _ to _")
  expect shows_error(summary[0], figures.error)
  expect summary[1] == expected_verdict(figures, request)
  expect shows_bounds(summary[2], summary[3], if is_divider { "" } else { "Ω" }, figures.value)

  var lines = section.lines()[1..].map(line => line.trim_prefix("   "))
  heat_lines = lines.split_off(lines.find_where(line => line.contains(" takes ")) else lines.size)
  if is_divider {
    total = read(lines.pop() else "", "_ to _ in total")
    expect shows_bounds(total[0], total[1], "Ω", figures.total)
  }

  expect bench.read_diagram(lines) == model.wiring_of(figures.circuit)

  // Equal parts that take the same power share a line.
  parts = figures.circuit.parts()
  watts = model.most_watts(figures.circuit, request)
  heats = List.filled_by(watts.size, at => (parts[at], watts[at]))
  expect heats.all(heat => heat_lines.any(line => shows_heat(line, heat.0, heat.1, bench)))
  expect heat_lines.all(line => heats.any(heat => shows_heat(line, heat.0, heat.1, bench)))
  expect Set.of(heat_lines.map(line => "{line}")).size == heat_lines.size
}

fn size_of(figures: Figures) -> Text {
  size = figures.circuit.parts().size
  if size == 1 { "1 part" } else { "{size} parts" }
}

fn expect_table(section: Str, by_size: [Figures], bench: Bench, request: Request) {
  lines = section.lines().map(line => line.words().list().join(" "))
  expect lines[0] == "The best of each size:" and lines.size == by_size.size + 1
  for i, figures in by_size {
    row = read(lines[i + 1], "{size_of(figures)} ±_ {expected_verdict(figures, request)} _")
    expect shows_error(row[0], figures.error)
    expect bench.read_formula(row[1]) == model.wiring_of(figures.circuit)
  }
}

// Takes the lines of one comparison from the front of `lines`.
fn expect_comparison(
  edit lines: List<Str>,
  smaller: Figures,
  larger: Figures,
  bench: Bench,
  request: Request,
) {
  said = read(lines.remove(0), "   From {size_of(smaller)} to {larger.circuit.parts().size}: _")[0]
  has_tighter_parts = larger.circuit.parts()
    .any(loosest => smaller.circuit.parts().all(part => part.tolerance.is_below(loosest.tolerance)))
  if smaller.error.is_below(larger.error) and has_tighter_parts {
    errors = read(said, "a tighter part from your stock wins, with ±_ against ±_%.")
    expect shows_error(errors[0], smaller.error) and shows_error("{errors[1]}%", larger.error)
  } else if smaller.error.is_at_most(larger.error) {
    expect said == "another part doesn't help."
  } else {
    purchases = model.best_purchases(larger, bench.stock, request)
    best = purchases.first() else {
      expect said == "another part wins."
      expect lines.remove(0)
        == "      No smaller network beats it with one part tightened, even to 0.01%."
      return
    }

    errors = read(said, "a tighter part wins, with ±_ against ±_%.")
    expect shows_error(errors[0], best.figures.error) and shows_error("{errors[1]}%", larger.error)
    purchase = read(lines.remove(0), "      Replace one _ with a _ part: _")
    expect units.parse_percent(purchase[1])?.reduced() == best.grade
    replaced = bench.part_named(purchase[0])
    bought = Part { ..replaced, tolerance: best.grade }
    built = Bench { ..bench, bought }.read_formula(purchase[2])
    expect purchases.any(
      each => each.replaced == replaced
        and model.wiring_of(each.figures.circuit) == built
        and each.figures.keeps_limits(request)
    )
  }
}

fn expect_faithful(stock: Stock, request: Request, length: Length) {
  findings = search.find(stock, request, length)
  best = findings.best.map(each => model.figures_of(each.circuit, request))
  by_size = findings.best_of_each_size.map(each => model.figures_of(each.circuit, request))
  is_met = best.any(figures => expected_verdict(figures, request) == "meets")
  expect findings.meets_target(request) == is_met

  text = write(findings, stock, request)
  var sections = text.trim_suffix("\n").split_text("\n\n").map(section => section)
  expect sections.remove(0).lines().size == 2
  if best.is_empty() {
    expect sections == ["Nothing can be built from this stock within its counts and these limits."]
    return
  }

  bench = Bench { stock }
  if not is_met {
    expect sections.remove(0) == "Nothing meets the target. These come closest."
  }

  for i, figures in best {
    expect_entry(sections.remove(0), i + 1, figures, bench, request)
  }

  expect_table(sections.remove(0), by_size, bench, request)
  if by_size.size > 1 {
    var lines = sections.remove(0).lines()
    expect lines.remove(0) == "A tighter part, or another part?"
    for i in 1..by_size.size {
      expect_comparison(edit lines, model.ranked(by_size[..i])[0], by_size[i], bench, request)
    }

    expect lines.is_empty()
  }

  expect sections.is_empty()
}

test "the report says all that was found, and all that it says is true" (
  bins: [(Kind, Count); 4],
  wish: Wish,
  drive: Drive,
  max_size: PartCount,
  length: Length,
) {
  set_time_limit(120s)
  expect_faithful(stock_of(bins), request_of(wish, drive, max_size), length)
}

test "the report is true of a full drawer, where some parts look alike" {
  set_time_limit(120s)
  lines = stock_list(Kind.all.map(kind => (kind, 3)))
  drawer = stock.parse("{lines}\n100 1% 25ppm 1/3W 2\n47 20% 0ppm 2W 1")
  wish = each(Wish.ohms(47), Wish.ohms(123), Wish.ratio(128), Wish.ratio_with_total(77, 40, 200))
  drive = each(Drive.unloaded, Drive.volts(90), Drive.amps(50))
  expect_faithful(drawer, request_of(wish, drive), 12)
}

// With few kinds of part, a middle size is often the worst.
test "no smaller network does as well as one that the advice would have me build" (
  bins: [(Kind, Count); 2],
  wish: Wish,
  drive: Drive,
) {
  set_time_limit(120s)
  (drawer, request) = (stock_of(bins), request_of(wish, drive))
  best = List.filled_by(4, i => model.best_of_size(i + 1, drawer, request, 1))
  for line in write(search.find(drawer, request, 1), drawer, request).lines() {
    [_, size, said] = blanks(line, "   From _ to _: _") else continue
    if said != "another part wins." and not said.starts_with("a tighter part wins") { continue }
    at = (size.to_int() else panic("it's a size")) - 1
    expect best[..at].flat_map(each => each).all(each => best[at][0].error.is_below(each.error))
  }
}

type Nearby = Int where 90 <= it <= 110

// The part with the right value is often not the best one, because it's the loosest.
test "no tighter part wins where the report says that none does" (
  values: [Nearby; 2],
  ohms: Nearby,
) {
  drawer = stock.parse("{values[0]} 1% 0ppm 1\n{values[1]} 20% 0ppm 1\n{ohms}/2 1% 0ppm 2")
  expect_faithful(drawer, request_of(:ohms(ohms), :unloaded, 2), 1)
}

table Make | line: Str {
  cheap    | "20% 100ppm 1W"
  carbon   | "5% 250ppm 1/4W"
  weak     | "5% 10ppm 1/8W"
  film     | "1% 50ppm 1/4W"
  foil     | "0.05% 2ppm"
}

type Value = Int where 10 <= it <= 99
type Few = Int where 1 <= it <= 3

// Parts that are close in value and far apart in tolerance often make tightening pay.
test "the part to buy is the best for any smaller network that the stock and the limits allow" (
  bins: [(Value, Make, Few); 4],
  wish: Wish,
  drive: Drive,
) {
  set_time_limit(120s)
  lines = bins.map(((ohms, make, count)) => "{ohms} {make.line} {count}")
  expect_faithful(stock.parse(lines.join("\n")), request_of(wish, drive), 1)
}

test "the part to buy is the best where parts have the same bounds" (
  bins: [(Lookalike, Count); 4],
  wish: Wish,
  drive: Drive,
  is_at_25: Bool,
) {
  set_time_limit(120s)
  request = request_of(wish, drive)
  expect_faithful(stock_of(bins), if is_at_25 { at_25(request) } else { request }, 1)
}
