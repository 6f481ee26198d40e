// Reads names, diagrams and formulas as someone at the bench would, so that tests can check what
// would get built. Anything that can't be read is a panic, which fails the test.
import big { Integer }
import ./fraction { Fraction }
import ./model { Wiring }
import ./network { Join }
import ./stock { Part, Stock }
import ./units

// Reads a decimal and its prefix, if it has one. Unlike the program's own reader, this takes any
// number of digits.
pub fn read_number(text: Str) -> Fraction {
  for (prefix, exponent) in [("G", 9), ("M", 6), ("k", 3), ("m", -3), ("µ", -6)] {
    if text.strip_suffix(prefix) is some(rest) {
      return read_number(rest).times(Fraction.power_of_ten(exponent))
    }
  }

  (whole, after_point) = text.cut('.')
  places = after_point else ""
  digits = Integer.parse_decimal("{whole}{places}") else panic("{text} isn't a decimal")
  Fraction.whole(digits).times(Fraction.power_of_ten(-places.size))
}

fn is_same(a: Fraction?, b: Fraction?) -> Bool { a?.reduced() == b?.reduced() }

fn describes(name: Str, part: Part) -> Bool {
  words = name.words().list()
  is_same(units.parse_ohms(words[0]), part.ohms)
    and is_same(units.parse_percent(words[1]), part.tolerance)
    and (words.size == 2 or is_same(units.parse_ppm(words[2]), part.drift))
    and (words.size == 2 or is_same(units.parse_quantity(words[3], "W"), part.rating))
}

// The parts at hand, which may include one that was bought on the report's advice.
pub data Bench { stock: Stock, bought: Part? = none }

pub fn Bench.part_named(self, name: Str) -> Part {
  matches = @stock.bins.filter(bin => describes(name, bin.part))
  if matches is [bin] { return bin.part }
  if matches.is_empty() and @bought is some(part) and describes(name, part) { return part }
  panic("{name} fits {matches.size} drawers")
}

// Splits a formula at each `symbol` that's outside all brackets.
fn operands(formula: Str, symbol: Str) -> List<Text> {
  var found = List<Text>(), open = ""
  for piece in formula.split_text(symbol) {
    open.add(piece)
    if open.count("(") == open.count(")") {
      found.push(replace(edit open, ""))
    } else {
      open.add(symbol)
    }
  }

  found
}

// Neither join binds tighter than the other, so a formula that mixes them needs brackets.
fn Bench.read_expression(self, formula: Str) -> Wiring {
  (join, branches) = match (operands(formula, " + "), operands(formula, " || ")) {
    ([_], [_]) => {
      if formula.starts_with("(") { return @read_operand(formula) }
      return Wiring.of_part(@part_named(formula))
    }
    (several, [_]) => (Join.series, several)
    ([_], several) => (Join.parallel, several)
    else => panic("{formula} is ambiguous")
  }

  var wiring = @read_operand(branches[0])
  for branch in branches[1..] { wiring = wiring.joined(join, @read_operand(branch)) }
  wiring
}

fn Bench.read_operand(self, operand: Str) -> Wiring {
  if operand.strip_prefix("(")?.strip_suffix(")") is some(inside) {
    return @read_expression(inside)
  }

  if operand.contains("+") or operand.contains("||") { panic("{operand} needs brackets") }
  Wiring.of_part(@part_named(operand))
}

// Returns the same as `model.wiring_of`.
pub fn Bench.read_formula(self, formula: Str) -> List<Text> {
  legs = operands(formula, " over ")
  if legs.size == 1 { return [@read_expression(formula).text()] }
  legs.map(leg => @read_operand(leg).text())
}

data Cell { row: Int, column: Int }

table Side | rows: Int | columns: Int | wires: Str {
  left     | 0         | -1           | "─┬┴┤┘["
  right    | 0         | 1            | "─┬┴├└]"
  up       | -1        | 0            | "│┴├┤└┘"
  down     | 1         | 0            | "│┬├┤"
}

fn Cell.next(self, side: Side) -> Cell {
  Cell { row: @row + side.rows, column: @column + side.columns }
}

data Grid { rows: List<List<Char>> }

fn Grid.at(self, cell: Cell) -> Char { @rows.get(cell.row)?.get(cell.column) else ' ' }

fn Grid.cells_with(self, symbol: Char) -> List<Cell> {
  var cells = List<Cell>()
  for row, symbols in @rows {
    for column, own in symbols {
      if own == symbol { cells.push(Cell { row, column }) }
    }
  }

  cells
}

// Follows the wires from `start`, and names their net by its first cell. Only the diagram's
// `terminals` may have an open end.
fn Grid.net_of(self, start: Cell, terminals: [Cell]) -> (Int, Int) {
  var net: List<Cell> = [start], done = 0
  while done < net.size {
    cell = net[done]
    done += 1
    var open_ends = Int(terminals.has(cell))
    for (side, opposite) in [(Side.left, Side.right), (:right, :left), (:up, :down), (:down, :up)] {
      if not side.wires.char_list().has(@at(cell)) { continue }
      if opposite.wires.char_list().has(@at(cell.next(side))) {
        net.push_unique(cell.next(side))
      } else {
        open_ends -= 1
      }
    }

    if open_ends != 0 { panic("a wire is loose at {cell}") }
  }

  net.map(cell => (cell.row, cell.column)).sorted()[0]
}

// Returns the cells where the circuit begins, where its output is if it has one, and where it ends.
fn Grid.terminals(self, lines: [Str]) -> List<Cell> {
  if lines[0].starts_with("o─") and lines[0].ends_with("─o") {
    return [Cell { row: 0, column: 1 }, Cell { row: 0, column: @rows[0].size - 2 }]
  }

  if lines[0].trim() != "out" or not lines[1].starts_with("in ") or not lines[1].ends_with(" gnd") {
    panic("the diagram's ends aren't labeled")
  }

  [3, @rows[0].size - 2, @rows[1].size - 5].map(column => Cell { row: 1, column })
}

// What's connected between two nets.
data Link { ends: List<(Int, Int)>, wiring: Wiring }

// Merges two links that are in parallel, or in series with nothing else between them.
fn merge_two(edit links: List<Link>, terminals: [(Int, Int)]) -> Bool {
  for j in 0..links.size {
    for i in 0..j {
      (a, b) = (links[i], links[j])
      shared_ends = a.ends.filter(net => b.ends.has(net))
      if shared_ends.size == 2 {
        links[i].wiring = a.wiring.joined(:parallel, b.wiring)
      } else if shared_ends is [net]
          and not terminals.has(net)
          and links.count(link => link.ends.has(net)) == 2 {
        ends = (a.ends + b.ends).filter(end => end != net)
        links[i] = Link { ends, wiring: a.wiring.joined(:series, b.wiring) }
      } else {
        continue
      }

      _ = links.remove(j)
      return true
    }
  }

  false
}

// Traces the diagram's wires, and returns the same as `model.wiring_of`.
pub fn Bench.read_diagram(self, lines: [Str]) -> List<Text> {
  grid = Grid { rows: lines.map(line => line.char_list()) }
  terminals = grid.terminals(lines)
  closings = grid.cells_with(']')
  var links = List<Link>()
  for i, opening in grid.cells_with('[') {
    name = grid.rows[opening.row][opening.column + 1..closings[i].column].map(c => "{c}").join("")
    ends = [opening, closings[i]].map(cell => grid.net_of(cell, terminals))
    if ends[0] == ends[1] { panic("{name} is shorted") }
    links.push(Link { ends, wiring: Wiring.of_part(@part_named(name)) })
  }

  nets = terminals.map(cell => grid.net_of(cell, terminals))
  while merge_two(edit links, nets) {}
  if links.size != nets.size - 1 { panic("the parts don't make one network for each leg") }
  List.filled_by(links.size, leg => {
    link = links.first_where(each => each.ends.has(nets[leg]) and each.ends.has(nets[leg + 1]))
    (link else panic("a leg is open")).wiring.text()
  })
}
