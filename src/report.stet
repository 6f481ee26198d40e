// The report for one target.
import unicode
import ./advice
import ./diagram
import ./network { Circuit }
import ./request { Request }
import ./search { Comparison, Findings }
import ./shortlist { Suggestion }
import ./stock { Stock }
import ./units
import ./wording { counted, entry, error_text, heading, indented, verdict }

fn size_text(circuit: Circuit) -> Text { counted(circuit.parts().size, "part", "parts") }

fn table_of_sizes(best_of_each_size: [Suggestion], stock: Stock, request: Request) -> Text {
  rows: List<List<Text>> = best_of_each_size.map(best => [
    size_text(best.circuit),
    error_text(best.error),
    "{verdict(best.circuit, request)}",
    diagram.formula(best.circuit, stock),
  ])
  lines = unicode.format_table(rows, []).lines().map(line => "{line}")
  "The best of each size:\n{indented(lines)}"
}

fn comparison_lines(comparison: Comparison, stock: Stock) -> List<Text> {
  (smaller, larger) = (comparison.smaller, comparison.larger)
  step = "From {size_text(smaller.circuit)} to {larger.circuit.parts().size}"
  (before, after) = (error_text(smaller.error), error_text(larger.error))
  match comparison.advice {
    :use_tighter_stock => [
      "{step}: a tighter part from your stock wins, with {before} against {after}.",
    ]
    :keep_as_is => ["{step}: another part doesn't help."]
    :add_part => {
      grade = units.percent(advice.tightest_grade, :as_given)
      [
        "{step}: another part wins.",
        "   No smaller network beats it with one part tightened, even to {grade}.",
      ]
    }
    :buy_tighter(upgrade) => {
      grade = units.percent(upgrade.tolerance, :as_given)
      upgraded = diagram.formula(upgrade.circuit, stock)
      [
        "{step}: a tighter part wins, with {error_text(upgrade.error)} against {after}.",
        "   Replace one {stock.name(upgrade.replaced)} with a {grade} part: {upgraded}",
      ]
    }
  }
}

pub fn write(findings: Findings, stock: Stock, request: Request) -> Text {
  var sections: List<Text> = [heading(request)]
  if findings.best.is_empty() {
    sections.push("Nothing can be built from this stock within its counts and these limits.\n")
    return sections.join("\n")
  }

  if not findings.meets_target(request) {
    sections.push("Nothing meets the target. These come closest.\n")
  }

  for index, suggestion in findings.best {
    sections.push("{index + 1}. {entry(suggestion, stock, request)}")
  }

  sections.push(table_of_sizes(findings.best_of_each_size, stock, request))
  compared = findings.comparisons.flat_map(comparison => comparison_lines(comparison, stock))
  if not compared.is_empty() {
    sections.push("A tighter part, or another part?\n{indented(compared)}")
  }

  sections.join("\n")
}
