import ./bounds { Bounds, Temperatures }
import ./fraction { Fraction }
import ./helpers { request_for, room }
import ./options { Mistake }

// The stock's one part drifts by 100% at 125 °C.
fn read(text: Str, temperatures: Temperatures = room, parts: PartCount = 4) -> List<Entry> {
  parse(
    text,
    Defaults { within: Fraction(1, 100), temperatures, parts },
    stock.parse("1k 1% 10000ppm 2"),
  )
}

test "each option is read into its own place, and outranks its default" {
  line = "Fb_2 --parts 3 --ratio 1/3 --total 1..2 --load=5V --within 7% --temp -40..85"
  request = Request {
    target: :ratio(Fraction(1, 3), Bounds { low: Fraction(1), high: Fraction(2) }),
    within: Fraction(7, 100),
    temperatures: Temperatures { coldest: -40, hottest: 85 },
    load: :volts(Fraction(5)),
    max_parts: 3,
  }

  expect read(line) == [Entry { name: "Fb_2", request }]
}

test "a line takes the defaults, and nothing from the line before" {
  entries = read("A --ohms 1 --within 5% --temp 0 --parts 1 --load 1V\na --ohms 7")
  expect entries[1] == Entry { name: "a", request: request_for(:resistance(Fraction(7))) }
}

test "comments, blank lines and line ends are as in a stock list" {
  lines = ["\u{feff}# Power", " \t", "A\t--ohms 1k# --ohms 2k", "", "  7 --ohms 2k ", ""]
  text = lines.join(each("\n", "\r\n", "\r"))
  expect read(text).map(entry => entry.name) == ["A", "7"]
  expect read("{text}oops") fails BadLine(bad) and bad.line_number == 6
}

test "the first bad line is refused, with its number and the reason" {
  (line, reason) = each(
    ("--ohms 1k", "a line has to begin with a name of ASCII letters, digits and _"),
    ("Ré --ohms 1k", "a line has to begin with a name of ASCII letters, digits and _"),
    ("A --ohms 1k", "the name A is already used"),
    ("B", "give either --ohms or --ratio"),
    ("B --ohms 1k --ratio 0.5", "give either --ohms or --ratio"),
    ("B --ohms 1k --total 1k..2k", "--total only goes with --ratio"),
    ("B --ohms 1k --within 1", "--within has to be a percentage, such as 0.5%"),
    ("B --ohms 1k --parts 5", "--parts must be 1 to 4"),
    ("B --ohms", "--ohms needs a value after it: OHMS"),
    ("B --ohms 1k --top 1", "unknown option --top"),
    ("B --ohms 1k --copies 2", "unknown option --copies"),
    ("B --ohms 1k --spares 10%", "unknown option --spares"),
    ("B --ohms 1k 2k", "only a target's options and their values may follow its name"),
    ("B --ohms 1k --help", "only a target's options and their values may follow its name"),
    ("B --ohms 1k --temp 125", "1k 1% would drift by 100% or more at these temperatures"),
  )
  expect read("A --ohms 1k\n\n{line}\n? --ohms") fails BadLine(bad)
    and bad == BadLine { line_number: 3, reason }
}

test "no option may be repeated, even with the same value" {
  option = each("--ohms", "--ratio", "--total", "--load", "--within", "--temp", "--parts")
  expect read("A {option} 1 {option}=1") fails BadLine(bad)
    and bad.reason == "{option} was given twice"
}

test "a default that can't be used only matters on a line that takes it" {
  too_hot = Temperatures { coldest: 125, hottest: 125 }
  expect read("A --ohms 1k --temp 124\nB --ohms 1k", too_hot) fails BadLine(hot)
    and hot.line_number == 2
  expect read("A --ratio 0.5 --parts 2\nB --ratio 0.5", parts: 1) fails BadLine(small)
    and small == BadLine { line_number: 2, reason: "{Mistake.parts.message}" }
}

test "a damaged board is read or refused, and never panics" (position: u8, byte: u8) {
  var input = copy "A --ohms 4k7 --parts=2 # gain\nB --ratio 1/3 --total 1k..2k --temp -4..8".bytes
  input[Int(position) % input.size] = byte
  _ = read(input.utf8_lossy()) catch BadLine(_) { return }
}
