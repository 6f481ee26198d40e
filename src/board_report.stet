// The report for a board.
import ./board { Entry }
import ./diagram
import ./plan { Copies, Outcome, Pick, Plan }
import ./request { Request }
import ./stock { Stock }
import ./wording { counted, entry, error_text, heading, indented }

fn outcome_text(outcome: Outcome, stock: Stock, request: Request) -> Text {
  match outcome {
    :drawn(found) => entry(found, stock, request)
    :short(found) => {
      formula = diagram.formula(found.circuit, stock)
      "Short of parts. With more, this would give {error_text(found.error)}: {formula}\n"
    }
    :unmet => "Nothing meets the target, even with more of these parts.\n"
  }
}

fn pick_text(row: Pick, stock: Stock) -> Text {
  spares = if row.spares == 0 { "" } else { " and {counted(row.spares, "spare", "spares")}" }
  lack = if row.lacking == 0 {
    ""
  } else {
    " and lacking {counted(row.lacking, "spare", "spares")}"
  }

  users = row.users.join(", ")
  "{row.count} of {stock.name(row.part)}{spares}, leaving {row.left}{lack}: {users}"
}

// Takes the whole stock, and not what's left of it, so that each part keeps its name.
pub fn write(plan: Plan, board: [Entry], stock: Stock, copies: Copies) -> Text {
  targets = counted(board.size, "target", "targets")
  var sections: List<Text> = ["Board: {targets}, {counted(copies, "copy", "copies")}\n"]
  for at, target in board {
    outcome = outcome_text(plan.outcomes[at], stock, target.request)
    sections.push("{heading(target.request, target.name)}{outcome}")
  }

  picks = plan.picks.map(row => pick_text(row, stock))
  purchases =
    plan.purchases.map(row => "{row.count} of {stock.name(row.part)}: {row.users.join(", ")}")
  if not picks.is_empty() { sections.push("Pick list:\n{indented(picks)}") }
  if not purchases.is_empty() { sections.push("To buy:\n{indented(purchases)}") }
  sections.join("\n")
}
