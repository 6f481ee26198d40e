// Short ways for tests to write parts, networks and requests.
import ./board { Entry }
import ./bounds { Bounds, Temperatures }
import ./fraction { Fraction }
import ./network { Circuit, Join, Network }
import ./options { Defaults }
import ./power { Load }
import ./request { PartCount, Request, Target }
import ./stock { Part, Stock }

// No part drifts here.
pub const room = Temperatures { coldest: 25, hottest: 25 }

// Takes a line of a stock list without its count.
pub fn part(line: Str) -> Part { stock.parse("{line} 1").bins[0].part }

pub fn one(line: Str) -> Network { :part(part(line)) }
pub fn ideal(ohms: Str) -> Network { one("{ohms} 0% 0ppm") }
pub fn series(a: Network, b: Network) -> Network { :joined(:series, a, b) }
pub fn parallel(a: Network, b: Network) -> Network { :joined(:parallel, a, b) }

// Asks for `target` within 1%, at 25 °C, with no load and up to four parts.
pub fn request_for(target: Target) -> Request {
  Request { target, within: Fraction(1, 100), temperatures: room, load: none, max_parts: 4 }
}

// Returns every way to bracket and join `size` parts, each of which may be any of `parts`.
pub fn every_network(parts: [Part], size: Int) -> List<Network> {
  if size == 1 { return parts.map(part => Network.part(part)) }
  var networks = List<Network>()
  for first_size in 1..size {
    seconds = every_network(parts, size - first_size)
    for first in every_network(parts, first_size) {
      for second in seconds {
        for join in Join.all { networks.push(:joined(join, first, second)) }
      }
    }
  }

  networks
}

pub fn every_resistor(parts: [Part], size: Int) -> List<Circuit> {
  every_network(parts, size).map(each => Circuit.resistor(each))
}

pub fn every_divider(parts: [Part], size: Int) -> List<Circuit> {
  var circuits = List<Circuit>()
  for top_size in 1..size {
    bottoms = every_network(parts, size - top_size)
    for top in every_network(parts, top_size) {
      for bottom in bottoms { circuits.push(:divider(top, bottom)) }
    }
  }

  circuits
}

// Tests generate stocks and requests from these.
pub table Kind | line: Str {
  small        | "10 5% 200ppm 1W"
  precise      | "22 0.1% 10ppm 1/8W"
  ideal        | "20 0% 0ppm 1/4W"
  unrated      | "47 20% 0ppm"
  film         | "100 1% 50ppm 1/4W"
  wirewound    | "100 10% 50ppm 5W"
  trimmer      | "10M 1% 100ppm 1/10W"
}

pub type Count = Int where 0 <= it <= 4
pub type Level = Int where 1 <= it <= 255
pub type Wish = ohms(Level) | ratio(Level) | ratio_with_total(Level, Level, Level)
pub type Drive = unloaded | volts(Level) | amps(Level)

// These parts share their bounds with others of the same value. The last two drift less than the
// rest, so they only share them at 25 °C.
pub table Lookalike | line: Str {
  weak              | "30 5% 100ppm 1/16W"
  middling          | "30 5% 100ppm 1/4W"
  strong            | "30 5% 100ppm 2W"
  large_weak        | "60 5% 100ppm 1/8W"
  large_unrated     | "60 5% 100ppm"
  steady            | "30 5% 10ppm 1/8W"
  large_steady      | "60 5% 10ppm 1/2W"
}

// A table of parts, each of which is a line of a stock list without its count.
pub trait Listed { listing(self) -> Str }

pub Kind is Listed {
  fn listing(self) -> Str { @line }
}

pub Lookalike is Listed {
  fn listing(self) -> Str { @line }
}

// Takes a part and a count for each line.
pub fn stock_list<K: Listed, N: Shown>(rows: [(K, N)]) -> Text {
  rows.map(((kind, count)) => "{kind.listing()} {count}").join("\n")
}

pub fn stock_of<K: Listed, N: Shown>(rows: [(K, N)]) -> Stock { stock.parse(stock_list(rows)) }

pub fn at_25(request: Request) -> Request { Request { ..request, temperatures: room } }

pub fn request_of(wish: Wish, drive: Drive, max_parts: PartCount = 4) -> Request {
  target: Target = match wish {
    :ohms(ohms) => :resistance(Fraction(ohms))
    :ratio(share) => :ratio(Fraction(share, 256), none)
    :ratio_with_total(share, low, width) =>
      :ratio(Fraction(share, 256), Bounds { low: Fraction(low), high: Fraction(low + width) })
  }

  load: Load? = match drive {
    :unloaded => none
    :volts(level) => Load.volts(Fraction(level, 10))
    :amps(level) => Load.amps(Fraction(level, 500))
  }

  Request {
    ..request_for(target),
    load,
    max_parts,
    temperatures: Temperatures { coldest: 0, hottest: 70 },
  }
}

// These are loose enough that most targets can be met, and few enough that they often tie.
pub table Within | percent: Int {
  close          | 6
  near           | 25
  far            | 60
  anywhere       | 300
}

pub type Percent = Int where 0 <= it <= 100
pub type Need = (Wish, Drive, Within, PartCount)

// Names the targets T0, T1 and so on.
pub fn board_of(needs: [Need]) -> List<Entry> {
  List.filled_by(needs.size, at => {
    (wish, drive, within, max_parts) = needs[at]
    request = Request {
      ..request_of(wish, drive, max_parts),
      within: Fraction(within.percent, 100),
    }

    Entry { name: "T{at}", request }
  })
}

pub fn read_board(text: Str, stock: Stock) -> List<Entry> {
  board.parse(text, Defaults { within: Fraction(2, 100), temperatures: room, parts: 4 }, stock)
}
