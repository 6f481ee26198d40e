// The stock list: which parts are in the drawers, and how many of each.
import ./fraction { Fraction, Positive }
import ./units

// A share of a part's nominal value, which is never all of it.
pub type Share = Fraction where is_share(it)

pub fn is_share(number: Fraction) -> Bool {
  Fraction(0).is_at_most(number) and number.is_below(Fraction(1))
}

// One kind of resistor. Its numbers are in lowest terms, so `==` doesn't depend on their spelling.
pub data Part {
  ohms: Positive,
  tolerance: Share,
  drift: Fraction,    // The most that it changes for each °C, up or down.
  rating: Positive?,  // In watts.
} where Fraction(0).is_at_most(drift)

// A bin may be empty, if its part is listed but has run out.
pub data Bin { part: Part, count: Int } where count >= 0

// No two bins hold the same part, and they're sorted from the lowest value to the highest.
pub type Stock { pub readonly bins: List<Bin> }
  claim has_distinct_parts(@bins)

pub spec fn has_distinct_parts(bins: [Bin]) -> Bool {
  every i, a in bins {
    every j, b in bins { i == j or a.part != b.part }
  }
}

pub table Problem | message: Str {
  columns         | "expected a value, a tolerance, a drift, a rating if it has one, and a count"
  value           | "the value has to be a resistance above zero, such as 470 or 4k7"
  tolerance       | "the tolerance has to be a percentage below 100, such as 1%"
  drift           | "the drift has to be in ppm for each °C, such as 100ppm"
  rating          | "the rating has to be a power above zero, such as 250mW or 1/4W"
  count           | "the count has to be a whole number, such as 12 or x12"
  too_many        | "there are too many of this part to count"
}

pub data BadLine { line_number: Int, problem: Problem }

fn parse_rating(word: Str) -> Positive {
  watts = units.parse_quantity(word, "W") else fail Problem.rating
  Positive.of(watts.reduced()) else fail Problem.rating
}

fn parse_part(words: [Str]) -> Part {
  [value_word, tolerance_word, drift_word, ..] = words else fail Problem.columns
  if words.size > 4 { fail Problem.columns }
  ohms = units.parse_ohms(value_word) else fail Problem.value
  tolerance = units.parse_percent(tolerance_word) else fail Problem.tolerance
  drift = units.parse_ppm(drift_word) else fail Problem.drift
  Part {
    ohms: Positive.of(ohms.reduced()) else fail Problem.value,
    tolerance: Share.of(tolerance.reduced()) else fail Problem.tolerance,
    drift: drift.reduced(),
    rating: if words.get(3) is some(word) { parse_rating(word) } else { none },
  }
}

// Lines for the same part add up, or its networks would be listed once for each line.
fn add_line(edit counts: Map<Part, Int>, line: Str) {
  var words = line.words().list()
  count_word = words.pop() else return
  part = parse_part(words)
  count = count_word.trim_prefix("x").parse_digits(10) else fail Problem.count
  edit total = counts.get_or_insert(part, 0)
  total = total.checked_add(count) else fail Problem.too_many
}

// Only parts that are equal tie, so the order of a file's lines never changes an answer.
fn Part.comes_before(self, other: Part) -> Bool {
  if @ohms != other.ohms { return @ohms.is_below(other.ohms) }
  if @tolerance != other.tolerance { return @tolerance.is_below(other.tolerance) }
  if @drift != other.drift { return @drift.is_below(other.drift) }
  rating = @rating else return false
  other_rating = other.rating else return true
  other_rating.is_below(rating)
}

// Returns every line, up to any # that starts a comment. A board's lines are split by this too.
pub fn uncommented_lines(text: Str) -> List<Text> {
  text.replace("\r\n", "\n").replace("\r", "\n").lines().map(line => "{line.cut('#').0}")
}

// Reads lines such as "4k7 1% 100ppm 250mW x12".
pub fn parse(text: Str) -> Stock {
  var counts = Map<Part, Int>()
  for index, line in uncommented_lines(text) {
    add_line(edit counts, line) catch problem { fail BadLine { line_number: index + 1, problem } }
  }

  var bins = List<Bin>()
  for part, count in counts {
    invariant has_distinct_parts(bins)

    bins.push(Bin { part, count })
  }

  bins.sort_with((a, b) => a.part.comes_before(b.part))
  Stock { bins }
}

pub spec fn Stock.lists(self, part: Part) -> Bool {
  any bin in @bins { bin.part == part }
}

pub fn Stock.count_of(self, part: Part) -> Int {
  claim result == 0 or any bin in @bins { bin.part == part and bin.count == result }
  claim every bin in @bins {
    if bin.part == part { result == bin.count }
  }

  @bins.first_where(bin => bin.part == part)?.count else 0
}

pub fn Stock.recounted(self, new_count: pure fn(Bin) -> Int) -> Stock {
  claim every bin in @bins { result.count_of(bin.part) == new_count(bin) }
  claim every part: Part {
    if not @lists(part) { result.count_of(part) == 0 }
  }

  Stock { bins: @bins.map(bin => Bin { part: bin.part, count: new_count(bin) }) }
}

pub fn Stock.without_empty_bins(take self) -> Stock {
  claim every part: Part { result.count_of(part) == (old self).count_of(part) }
  claim every bin in result.bins { bin.count > 0 }

  var bins = take @bins
  bins.retain(bin => bin.count > 0)
  Stock { bins }
}

// Names a part by its value and tolerance. Where another bin has the same ones, it adds the drift
// and the rating, so that a name always says which drawer to open.
pub fn Stock.name(self, part: Part) -> Text {
  short = "{units.quantity(part.ohms, "", :as_given)} {units.percent(part.tolerance, :as_given)}"
  has_twin = @bins.any(
    bin => bin.part != part and bin.part.ohms == part.ohms and bin.part.tolerance == part.tolerance
  )
  if not has_twin { return short }
  rating = part.rating.map(watts => units.quantity(watts, "W", :as_given)) else "unrated"
  "{short} {units.ppm(part.drift)} {rating}"
}
