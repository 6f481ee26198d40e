// respick STOCK --ohms OHMS, or respick STOCK --ratio RATIO
//
// Exits with 0 if a network meets the target, 1 if none does, 2 for a mistake in the command line
// or the stock list, and 3 if the output was lost.
import cli
import io
import system
import ./bounds { Temperatures }
import ./options { Options }
import ./report
import ./search
import ./stock { Stock }

// It holds the message for the user.
type BadStock { message: Text }

fn read_stock(file: cli.FileOrDash, temperatures: Temperatures) -> Stock {
  bytes = io.reader_or_stdin(file.path()).read_all() catch e { fail BadStock { message: "{e}" } }
  text = bytes.utf8() else fail BadStock { message: "the stock list isn't UTF-8 text" }
  stock = stock.parse(text) catch e {
    fail BadStock { message: "line {e.line_number} of the stock list: {e.problem.message}" }
  }

  if bounds.drift_problem(stock, temperatures) is some(message) { fail BadStock { message } }
  stock
}

fn main() -> u8 {
  options = cli.read<Options>("respick") catch e { return cli.report(e) }
  request = options.request() catch e { return cli.report(cli.invalid("respick", e.message)) }
  stock = read_stock(options.stock, request.temperatures) catch e {
    return io.report(2, "respick: {system.unquoted_line(e.message)}")
  }

  findings = search.find(stock, request, options.top)
  io.with_stdout(print => print(report.write(findings, stock, request))) catch e {
    return io.report(3, "respick: the output is incomplete: {e}")
  }

  if report.meets_target(findings, request) { 0 } else { 1 }
}
