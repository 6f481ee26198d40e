// Reads a board: a list of named targets, with a line such as "PULLUP --ohms 10k" for each.
import cli
import ./options { Defaults, Given, Terms }
import ./request { PartCount, Request }
import ./stock { Stock, uncommented_lines }
import ./wording

const name_chars = ascii_set_where(c => c is 'a'..='z' | 'A'..='Z' | '0'..='9' | '_')

pub data Entry { name: Text, request: Request }

pub data BadLine { line_number: Int, reason: Text }

type Problem { reason: Text }

// What follows a line's name. Each option is a list, so that a repeat is noticed.
data Line {
  ohms: List<Text>,
  ratio: List<Text>,
  total: List<Text>,
  load: List<Text>,
  within: List<Text>,
  temp: List<Text>,
  parts: List<PartCount>,
}

Line is cli.Cli {
  ohms as "--ohms OHMS",
  ratio as "--ratio RATIO",
  total as "--total LOW..HIGH",
  load as "--load LOAD",
  within as "--within PERCENT",
  temp as "--temp LOW..HIGH"
}

fn at_most_one<T: Copy>(values: [T], option: Str) -> T? {
  if values.size > 1 { fail Problem { reason: "{option} was given twice" } }
  values.first()
}

fn parse_terms(words: [Str], defaults: Defaults) -> Terms {
  line = cli.parse<Line>("respick", words) catch e {
    if e.reason is :no_operands | :help {
      fail Problem { reason: "only a target's options and their values may follow its name" }
    }

    fail Problem { reason: "{e}" }
  }

  Terms {
    ohms: at_most_one(line.ohms, "--ohms"),
    ratio: at_most_one(line.ratio, "--ratio"),
    total: at_most_one(line.total, "--total"),
    load: at_most_one(line.load, "--load"),
    within: Given.of(at_most_one(line.within, "--within"), defaults.within),
    temp: Given.of(at_most_one(line.temp, "--temp"), defaults.temperatures),
    parts: at_most_one(line.parts, "--parts") else defaults.parts,
  }
}

fn add_line(edit entries: List<Entry>, line: Str, defaults: Defaults, stock: Stock) {
  words = line.words().list()
  name = words.first() else return
  if not name.bytes.all(byte => name_chars.has(byte)) {
    fail Problem { reason: "a line has to begin with a name of ASCII letters, digits and _" }
  }

  if entries.any(entry => entry.name == name) {
    fail Problem { reason: "the name {name} is already used" }
  }

  terms = parse_terms(words[1..], defaults)
  request = terms.request() catch mistake { fail Problem { reason: "{mistake.message}" } }
  if wording.drift_problem(stock, request.temperatures) is some(reason) { fail Problem { reason } }
  entries.push(Entry { name, request })
}

// A line takes its --within, --temp and --parts from `defaults`, unless it has its own.
pub fn parse(text: Str, defaults: Defaults, stock: Stock) -> List<Entry> {
  var entries = List<Entry>()
  for index, line in uncommented_lines(text) {
    add_line(edit entries, line, defaults, stock) catch problem {
      fail BadLine { line_number: index + 1, reason: problem.reason }
    }
  }

  entries
}
