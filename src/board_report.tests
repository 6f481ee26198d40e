// This test reads every line of the report, and holds it against the plan and the model.
import ./fraction { Fraction }
import ./helpers { Count, Kind, Need, Percent, board_of, stock_of }
import ./model
import ./reader { Bench }
import ./report { expect_entry, read, shows_error }

test "a board's report shows each target's outcome, and every row of its lists" (
  bins: [(Kind, Count); 4],
  needs: [Need; 3],
  is_doubled: Bool,
  percent: Percent,
) {
  set_time_limit(120s)
  (drawer, board) = (stock_of(bins), board_of(needs))
  (bench, copies) = (Bench { stock: drawer }, 1 + Int(is_doubled))
  made = plan.make(board, drawer, copies, Fraction(percent, 100))
  sections = write(made, board, drawer, copies).split_text("\n\n").list()
  expect sections[0] == "Board: 3 targets, {if is_doubled { "2 copies" } else { "1 copy" }}"
  for at, target in board {
    (request, section) = (target.request, "{sections[at + 1].trim_end()}")
    body =
      section.strip_prefix(heading(request).replace("Target", "T{at}")) else panic("no heading")
    match made.outcomes[at] {
      :drawn(found) =>
        expect_entry("1. {body}", 1, model.figures_of(found.circuit, request), bench, request)
      :short(found) => {
        said = read(body, "Short of parts. With more, this would give ±_: _")
        expect shows_error(said[0], model.figures_of(found.circuit, request).error)
        expect bench.read_formula(said[1]) == model.wiring_of(found.circuit)
      }
      :unmet => expect body == "Nothing meets the target, even with more of these parts."
    }
  }

  var lines = sections[4..].flat_map(section => section.lines())
  if not made.picks.is_empty() { expect lines.remove(0) == "Pick list:" }
  for row in made.picks {
    spares: Text = match row.spares {
      0 => ""
      1 => " and 1 spare"
      else => " and {row.spares} spares"
    }

    // What the row says that it gets and lacks has to add up to its share.
    lack = (row.count * percent).ceil_div(100) - row.spares
    lacking = if lack == 0 { "" } else { " and lacking {lack.with_noun("spare", "spares")}" }
    pattern = "   {row.count} of _{spares}, leaving {row.left}{lacking}: {row.users.join(", ")}"
    said = read(lines.remove(0), pattern)
    expect bench.part_named(said[0]) == row.part
  }

  if not made.purchases.is_empty() { expect lines.remove(0) == "To buy:" }
  for row in made.purchases {
    said = read(lines.remove(0), "   {row.count} of _: {row.users.join(", ")}")
    expect bench.part_named(said[0]) == row.part
  }

  expect lines.is_empty()
}
