// Reads the command line's values into a request.
import cli
import ./bounds { Bounds, Celsius, Temperatures }
import ./fraction { Fraction, Positive }
import ./plan { Copies }
import ./power { Load }
import ./request { PartCount, Request, Target }
import ./shortlist { Length }
import ./spares { SpareShare }
import ./units

// What an option is if it's left out. The last three are optional in `Options`, so that one that's
// given in the wrong mode is noticed. Their help has to repeat them, and a test holds it to these.
const default_within = "2%"
const default_temp = "0..70"
const default_parts = 4
const default_top = 5
const default_copies = 1
const default_spares = "0%"

// Finds the series and parallel networks of your stocked resistors that come closest to a
// resistance or a divider ratio, ranked by their worst-case error.
pub data Options {
  stock: cli.FileOrDash,  // the stock list, with lines such as "4k7 1% 100ppm 250mW x12"
  ohms: Text?,  // the resistance to aim for, such as 3k14
  ratio: Text?,  // or the divider's output over its input, such as 0.66 or 3.3/5
  total: Text?,  // the range of a divider's total resistance, such as 10k..100k
  within: Text = default_within,  // the error that still meets the target
  temp: Text = default_temp,  // the parts' temperature in °C, or its range
  load: Text?,  // the voltage across it all or the current through it, such as 12V or 20mA
  parts: PartCount = default_parts,  // the most parts to use
  top: Length?,  // how many networks to draw, 5 by default
  board: cli.FileOrDash?,  // or a list of targets, with lines such as "PULLUP --ohms 10k"
  copies: Copies?,  // how many of the board to build, 1 by default
  spares: Text?,  // the share to add to a board's lists as spares, 0% by default
}

pub Options is cli.Cli {
  stock as "STOCK",
  ohms as "--ohms OHMS",
  ratio as "--ratio RATIO",
  total as "--total LOW..HIGH",
  within as "--within PERCENT",
  temp as "--temp LOW..HIGH",
  load as "--load LOAD",
  board as "--board BOARD",
  spares as "--spares PERCENT"
}

// What a board's lines take from the command line, unless they have their own.
pub data Defaults { within: Fraction, temperatures: Temperatures, parts: PartCount }

// An option's text, or else the default that it takes, which has been read already.
pub type Given<T> = written(Text) | by_default(T)

// One target's options, as they're written on the command line or on a line of a board.
pub data Terms {
  ohms: Text?,
  ratio: Text?,
  total: Text?,
  load: Text?,
  within: Given<Fraction>,
  temp: Given<Temperatures>,
  parts: PartCount,
}

pub table Mistake | message: LogLine {
  target          | "give either --ohms or --ratio"
  ohms            | "--ohms has to be a resistance above zero, such as 470 or 3k14"
  ratio           | "--ratio has to be between 0 and 1, such as 0.66 or 3.3/5"
  total           | "--total has to be a range of resistances above zero, such as 10k..100k"
  stray_total     | "--total only goes with --ratio"
  within          | "--within has to be a percentage, such as 0.5%"
  temp            | "--temp has to be whole degrees from -273 to 1000, such as 25 or -40..85"
  load            | "--load has to be a voltage or a current above zero, such as 12V or 20mA"
  parts           | "a divider needs --parts to be at least 2"
  spares          | "--spares has to be a percentage from 0% to 100%, such as 10%"
  stray_spares    | "--spares only goes with --board"
  stray_copies    | "--copies only goes with --board"
  beside_board    | "--ohms, --ratio, --total, --load and --top don't go with --board"
  shared_input    | "the stock list and --board can't both be -"
}

fn parse_resistance(text: Str) -> Positive? { Positive.of(try units.parse_ohms(text)) }

fn parse_ratio(text: Str) -> Positive? {
  share = try units.parse_number(text)
  if share.is_below(Fraction(1)) { Positive.of(share) } else { none }
}

fn parse_total(text: Str) -> Bounds? {
  (low, high) = text.cut_text("..")
  total = Bounds { low: try parse_resistance(low), high: try parse_resistance(try high) }
  if total.low.is_at_most(total.high) { total } else { none }
}

fn parse_temperatures(text: Str) -> Temperatures? {
  (low, high) = text.cut_text("..")
  coldest = try Celsius.of(try low.to_int())
  hottest = try Celsius.of(try (high else low).to_int())
  if coldest <= hottest { Temperatures { coldest, hottest } } else { none }
}

fn parse_load(text: Str) -> Load? {
  if units.parse_quantity(text, "V") is some(volts) { return Load.volts(try Positive.of(volts)) }
  Load.amps(try Positive.of(try units.parse_quantity(text, "A")))
}

fn read_within(text: Str) -> Fraction { units.parse_percent(text) else fail Mistake.within }
fn read_temp(text: Str) -> Temperatures { parse_temperatures(text) else fail Mistake.temp }

pub fn Given.of<T>(take text: Text?, take default: T) -> Given<T> {
  if text is some(own) { :written(own) } else { :by_default(default) }
}

fn Given.value<T: Copy + Owned>(self, read_text: fn(Str) -> T fails Mistake) -> T {
  match self {
    :written(text) => read_text(text)
    :by_default(value) => value
  }
}

fn Terms.target(self) -> Target {
  match (@ohms, @ratio) {
    (some(text), none) => {
      if @total is not none { fail Mistake.stray_total }
      :resistance(parse_resistance(text) else fail Mistake.ohms)
    }
    (none, some(text)) => {
      if @parts < 2 { fail Mistake.parts }
      share = parse_ratio(text) else fail Mistake.ratio
      total = @total else return :ratio(share, none)
      :ratio(share, parse_total(total) else fail Mistake.total)
    }
    (none, none) | (some(_), some(_)) => fail Mistake.target
  }
}

pub fn Terms.request(self) -> Request {
  claim if succeeds { result.max_parts == @parts }

  Request {
    target: @target(),
    within: @within.value(read_within),
    temperatures: @temp.value(read_temp),
    load: if @load is some(text) { parse_load(text) else fail Mistake.load } else { none },
    max_parts: @parts,
  }
}

pub fn Options.request(self) -> Request {
  claim if succeeds { result.max_parts == @parts }

  if @spares is not none { fail Mistake.stray_spares }
  if @copies is not none { fail Mistake.stray_copies }
  Terms {
    ohms: @ohms,
    ratio: @ratio,
    total: @total,
    load: @load,
    within: :written(@within),
    temp: :written(@temp),
    parts: @parts,
  }.request()
}

// The defaults are read here, since a mistake in one isn't any line's fault.
pub fn Options.board_defaults(self) -> Defaults {
  if (@ohms else @ratio else @total else @load) is not none or @top is not none {
    fail Mistake.beside_board
  }

  if @stock.text() == "-" and @board?.text() == "-" { fail Mistake.shared_input }
  Defaults { within: read_within(@within), temperatures: read_temp(@temp), parts: @parts }
}

pub fn Options.list_length(self) -> Length { @top else default_top }
pub fn Options.board_copies(self) -> Copies { @copies else default_copies }

pub fn Options.spare_share(self) -> SpareShare {
  share = units.parse_percent(@spares else default_spares) else fail Mistake.spares
  SpareShare.of(share) else fail Mistake.spares
}
