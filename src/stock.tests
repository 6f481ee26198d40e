import ./helpers { Count, Kind, part, stock_list }

fn listing(text: Str) -> List<Text> {
  stock = parse(text)
  stock.bins.map(bin => "{stock.name(bin.part)} x{bin.count}")
}

test "a list may have comments, blank lines and parts with no rating" {
  text = "\u{feff}# Top drawer\r\n10k\t1% 100ppm 1/4W x12 # metal film\r\n\r\n 470 5% 250ppm 3"
  expect listing(text) == ["470 5% x3", "10k 1% x12"]
}

test "a comment ends at a carriage return" {
  expect listing("# Top drawer\r1k 1% 50ppm 1 # film\r2k 1% 50ppm 2\r") == ["1k 1% x1", "2k 1% x2"]
}

test "lines for the same part add up, however they're spelled" {
  expect listing("4k7 1% 50ppm 1/4W 2\n4700 1.0% 50.0ppm 250mW 3") == ["4.7k 1% x5"]
}

test "a stock holds what its lines add up to, in the same order however they come" (
  lines: List<(Kind, Count)>,
) {
  stock = parse(stock_list(lines))
  counts = Kind.all.map(kind => lines.sum(((own, count)) => if own == kind { count } else { 0 }))
  expect Kind.all.map(kind => stock.count_of(part(kind.line))) == counts
  expect stock.bins.size == Set.of(lines.map(line => line.0)).size
  expect stock.without_empty_bins().bins.size == counts.count(count => count > 0)
  expect parse(stock_list(lines.reversed())) == stock
}

table Ending | text: Str {
  lf         | "\n"
  cr_lf      | "\r\n"
  cr         | "\r"
}

test "every line is read and counted, whatever it ends with" (
  lines: List<(Kind, Count, Bool, Ending)>,
) {
  var text = ""
  for (kind, count, has_comment, ending) in lines {
    text.add("{kind.line} {count}{if has_comment { " # spare" } else { "" }}{ending.text}")
  }

  expect parse(text) == parse(stock_list(lines.map(line => (line.0, line.1))))
  expect parse("{text}oops") fails BadLine(bad) and bad.line_number == lines.size + 1
}

test "each column is read into its own figure" {
  expect part("4k7 0.5% 25ppm 1/8W") == Part {
    ohms: Fraction(4700),
    tolerance: Fraction(1, 200),
    drift: Fraction(1, 40_000),
    rating: Fraction(1, 8),
  }
}

test "a part that has run out is listed, but isn't in stock" {
  expect listing("1k 1% 50ppm 1W 0") == ["1k 1% x0"]
  expect parse("1k 1% 50ppm 1W 0").without_empty_bins().bins.is_empty()
}

test "recounting keeps every bin, even one that it empties" {
  recounted = parse("1k 1% 50ppm 1\n2k 1% 50ppm 5").recounted(bin => bin.count / 2)
  expect recounted == parse("1k 1% 50ppm 0\n2k 1% 50ppm 2")
}

test "parts that look alike get longer names, in an order that doesn't depend on the file's" {
  lines = ["1k 1% 50ppm 1W 1", "1k 1% 50ppm 2W 1", "1k 1% 50ppm 1", "1k 1% 25ppm 1W 1"]
  first = each(0..4)
  expect listing((lines[first..] + lines[..first]).join("\n"))
    == ["1k 1% 25ppm 1W x1", "1k 1% 50ppm 2W x1", "1k 1% 50ppm 1W x1", "1k 1% 50ppm unrated x1"]
}

test "parts get different names, however little they differ" {
  third = ".{"3".repeat(30)}"
  (a, b) = each(
    ("1k 1% 50ppm 1/3W", "1k 1% 50ppm 333.333mW"),
    ("1k 1% 50ppm 1.0000001W", "1k 1% 50ppm 1.0000002W"),
    ("1/3 1% 50ppm", "{third} 1% 50ppm"),
    ("1k 1/3% 50ppm", "1k {third}% 50ppm"),
    ("1k 1% 1/3ppm", "1k 1% {third}ppm"),
  )
  stock = parse("{a} 1\n{b} 1")
  expect stock.bins is [first, second] and stock.name(first.part) != stock.name(second.part)
}

test "a bad line is refused with its number" {
  (line, problem) = each(
    ("1k 1% 50ppm", Problem.columns),
    ("1k 1% 50ppm 1W 2 spare", Problem.columns),
    ("0 1% 50ppm 1W 2", Problem.value),
    ("red 1% 50ppm 1W 2", Problem.value),
    ("1k 100% 50ppm 1W 2", Problem.tolerance),
    ("1k 1 50ppm 1W 2", Problem.tolerance),
    ("1k 1% -50ppm 1W 2", Problem.drift),
    ("1k 1% 50ppm 0W 2", Problem.rating),
    ("1k 1% 50ppm 0.25 2", Problem.rating),
    ("1k 1% 50ppm 1W", Problem.count),
    ("1k 1% 50ppm 1W -2", Problem.count),
    ("2k 1% 50ppm 1W 9223372036854775807", Problem.too_many),
  )
  expect parse("2k 1% 50ppm 1W 1\n\n{line}") fails BadLine(bad)
    and bad == BadLine { line_number: 3, problem }
}

test "damaged input is read or refused, and never panics" (position: u8, byte: u8) {
  var input = copy "4k7 0.1% 25ppm 1/4W x12 # film\nR22 5% 0ppm 3".bytes
  input[Int(position) % input.size] = byte
  _ = parse(input.utf8_lossy()) catch BadLine(_) { return }
}
