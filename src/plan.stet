// Shares one stock among a board's targets, for every copy of the board.
import ./board { Entry }
import ./search
import ./shortlist { Suggestion }
import ./stock { Stock }

pub type Copies = Int where 1 <= it <= 1_000_000

pub type Outcome =
  | drawn(Suggestion)  // Its parts come out of the stock.
  | short(Suggestion)  // It takes nothing, but this would do if there were more of the same parts.
  | unmet

// Returns the targets' positions, from the tightest --within to the loosest. The sort is stable.
fn serving_order(board: [Entry]) -> List<Int> {
  var order = List.filled_by(board.size, at => at)
  order.sort_with((a, b) => board[a].request.within.is_below(board[b].request.within))
  order
}

// Returns what each target gets, in the board's order.
pub fn serve(board: [Entry], stock: Stock, copies: Copies) -> List<Outcome> {
  unlimited = stock.recounted(_ => Int.max_value())
  var left_per_copy = stock.recounted(bin => bin.count / copies)
  var outcomes = List.filled(board.size, Outcome.unmet)
  for at in serving_order(board) {
    request = board[at].request
    if search.find_smallest(left_per_copy, request) is some(found) {
      left_per_copy = left_per_copy.recounted(bin => bin.count - found.circuit.count_of(bin.part))
      outcomes[at] = :drawn(found)
    } else if search.find_smallest(unlimited, request) is some(found) {
      outcomes[at] = :short(found)
    }
  }

  outcomes
}
