// respick STOCK --ohms OHMS, respick STOCK --ratio RATIO, or respick STOCK --board BOARD
//
// Exits with 0 if a network meets the target, or if each of a board's targets gets its parts, and
// otherwise with 1. It's 2 for a mistake in the command line, the stock list or the board, and 3 if
// the output was lost.
import cli
import io
import system
import ./board { Entry }
import ./board_report
import ./options { Defaults, Mistake, Options }
import ./plan
import ./report
import ./search
import ./stock { Stock }
import ./wording

// It holds the message for the user.
type BadInput { message: Text }

data Answer { report: Text, is_met: Bool }

fn read_text(path: Path?, name: Str) -> Text {
  bytes = io.reader_or_stdin(path).read_all() catch e { fail BadInput { message: "{e}" } }
  bytes.into_text() else fail BadInput { message: "{name} isn't UTF-8 text" }
}

fn read_stock(path: Path?) -> Stock {
  text = read_text(path, "the stock list")
  stock.parse(text) catch e {
    fail BadInput { message: "line {e.line_number} of the stock list: {e.problem.message}" }
  }
}

fn read_board(path: Path?, defaults: Defaults, stock: Stock) -> List<Entry> {
  text = read_text(path, "the board")
  entries = board.parse(text, defaults, stock) catch e {
    fail BadInput { message: "line {e.line_number} of the board: {e.reason}" }
  }

  if entries.is_empty() { fail BadInput { message: "the board has no targets" } }
  entries
}

fn answer_target(options: Options) -> Answer {
  request = options.request()

  // One target never buys more of a listed part, as a board may. So a part that has run out mustn't
  // lengthen another's name, or be refused for its drift.
  stock = read_stock(options.stock.path()).without_empty_bins()
  if wording.drift_problem(stock, request.temperatures) is some(message) {
    fail BadInput { message }
  }

  findings = search.find(stock, request, options.list_length())
  Answer { report: report.write(findings, stock, request), is_met: findings.meets_target(request) }
}

fn answer_board(options: Options) -> Answer {
  defaults = options.board_defaults()
  share = options.spare_share()
  stock = read_stock(options.stock.path())
  entries = read_board(options.board?.path(), defaults, stock)
  copies = options.board_copies()
  made = plan.make(entries, stock, copies, share)
  Answer { report: board_report.write(made, entries, stock, copies), is_met: made.is_complete() }
}

fn main() -> u8 {
  options = cli.read<Options>("respick", reject_repeats: true) catch e { return cli.report(e) }
  answer = (if options.board is none {
    answer_target(options)
  } else {
    answer_board(options)
  }) catch e {
    return match e {
      Mistake(mistake) => cli.report(cli.invalid("respick", mistake.message))
      BadInput(bad) => io.report(2, "respick: {system.unquoted_line(bad.message)}")
    }
  }

  io.with_stdout(print => print(answer.report)) catch e {
    return io.report(3, "respick: the output is incomplete: {e}")
  }

  if answer.is_met { 0 } else { 1 }
}
