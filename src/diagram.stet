// Draws a circuit as a small diagram, or writes it on one line.
import ./network { Circuit, Join, Network }
import ./stock { Stock }

// Rows of equal width. The wire comes in and goes out along the first one.
type Picture { rows: List<Text> } where rows.size > 0

fn Picture.of(take row: Text) -> Picture { Picture { rows: [row] } }
fn Picture.width(self) -> Int { @rows[0].char_count() }
fn Picture.row(self, index: Int) -> Text { @rows.get(index) else " ".repeat(@width()) }

fn side_by_side(pictures: [Picture]) -> Picture {
  height = pictures.map(picture => picture.rows.size).max() else panic("there's always a picture")
  Picture { rows: List.filled_by(height, i => pictures.map(picture => picture.row(i)).join("")) }
}

// How a row of a parallel branch meets the two rails.
table Rail | left: Str | right: Str | fill: Str {
  first    | "─┬"      | "┬─"       | "─"
  middle   | " ├"      | "┤ "       | "─"
  last     | " └"      | "┘ "       | "─"
  passing  | " │"      | "│ "       | " "
  ended    | "  "      | "  "       | " "
}

table rail(is_wire: Bool, is_first_branch: Bool, is_last_branch: Bool) -> Rail {
  true  | true | _     => :first
  true  | _    | false => :middle
  true  | _    | true  => :last
  false | _    | false => :passing
  false | _    | true  => :ended
}

fn stacked(branches: [Picture]) -> Picture {
  width = branches.map(branch => branch.width()).max() else panic("a join has branches")
  var rows = List<Text>()
  for index, branch in branches {
    for depth, row in branch.rows {
      ends = rail(depth == 0, index == 0, index == branches.size - 1)
      rows.push("{ends.left}{row}{ends.fill.repeat(width - branch.width())}{ends.right}")
    }
  }

  Picture { rows }
}

fn picture_of(network: Network, stock: Stock) -> Picture {
  match network {
    :part(part) => Picture.of("─[{stock.name(part)}]─")
    :joined(join, _, _) => {
      branches = network.branches(join).map(branch => picture_of(branch, stock))
      match join {
        :series => side_by_side(branches)
        :parallel => stacked(branches)
      }
    }
  }
}

// Returns the diagram's lines.
pub fn draw(circuit: Circuit, stock: Stock) -> List<Text> {
  rows = match circuit {
    :resistor(network) =>
      side_by_side([Picture.of("o─"), picture_of(network, stock), Picture.of("─o")]).rows
    :divider(top, bottom) => {
      left = side_by_side([Picture.of("in ─"), picture_of(top, stock)])
      whole =
        side_by_side([left, Picture.of("─┴─"), picture_of(bottom, stock), Picture.of("─ gnd")])
      ["{" ".repeat(left.width())}out"] + whole.rows
    }
  }

  rows.map(row => "{row.trim_end()}")
}

table symbol(join: Join) -> Str {
  :series   => " + "
  :parallel => " || "
}

fn expression(network: Network, stock: Stock) -> Text {
  match network {
    :part(part) => stock.name(part)
    :joined(join, _, _) =>
      network.branches(join).map(branch => operand(branch, stock)).join(symbol(join))
  }
}

fn operand(network: Network, stock: Stock) -> Text {
  if network is :part(_) { expression(network, stock) } else { "({expression(network, stock)})" }
}

// Writes a circuit on one line, as in "1k 1% + (2k 1% || 3k 1%)".
pub fn formula(circuit: Circuit, stock: Stock) -> Text {
  match circuit {
    :resistor(network) => expression(network, stock)
    :divider(top, bottom) => "{operand(top, stock)} over {operand(bottom, stock)}"
  }
}
