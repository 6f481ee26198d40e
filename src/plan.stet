// Shares one stock among a board's targets, for every copy of the board.
import ./board { Entry }
import ./search
import ./shortlist { Suggestion }
import ./stock { Part, Stock }

pub type Copies = Int where 1 <= it <= 1_000_000

pub type Outcome =
  | drawn(Suggestion)  // Its parts come out of the stock.
  | short(Suggestion)  // It takes nothing, but this would do if there were more of the same parts.
  | unmet

// The rows of the two lists. A count is for all copies, and `users` are targets' names.
pub data Pick { part: Part, count: Int, left: Int, users: List<Text> }
pub data Purchase { part: Part, count: Int, users: List<Text> }

// The outcomes are in the board's order, and the rows are in the stock's.
pub data Plan { outcomes: List<Outcome>, picks: List<Pick>, purchases: List<Purchase> }

fn Outcome.takes(self, part: Part) -> Int {
  if self is :drawn(found) { found.circuit.count_of(part) } else { 0 }
}

fn Outcome.wants(self, part: Part) -> Int {
  if self is :short(found) { found.circuit.count_of(part) } else { 0 }
}

// Returns the targets' positions, from the tightest --within to the loosest. The sort is stable.
fn serving_order(board: [Entry]) -> List<Int> {
  var order = List.filled_by(board.size, at => at)
  order.sort_with((a, b) => board[a].request.within.is_below(board[b].request.within))
  order
}

// Returns what each target gets, in the board's order.
fn serve(board: [Entry], stock: Stock, copies: Copies) -> List<Outcome> {
  unlimited = stock.recounted(_ => Int.max_value())
  var left_per_copy = stock.recounted(bin => bin.count / copies)
  var outcomes = List.filled(board.size, Outcome.unmet)
  for at in serving_order(board) {
    request = board[at].request
    if search.find_smallest(left_per_copy, request) is some(found) {
      left_per_copy = left_per_copy.recounted(bin => bin.count - found.circuit.count_of(bin.part))
      outcomes[at] = :drawn(found)
    } else if search.find_smallest(unlimited, request) is some(found) {
      outcomes[at] = :short(found)
    }
  }

  outcomes
}

// Takes how many of a part each target uses.
fn users(board: [Entry], uses: [Int]) -> List<Text> {
  var names = List<Text>()
  for at, entry in board {
    if uses[at] > 0 { names.push(entry.name) }
  }

  names
}

pub fn make(board: [Entry], stock: Stock, copies: Copies) -> Plan {
  outcomes = serve(board, stock, copies)
  var picks = List<Pick>(), purchases = List<Purchase>()
  for bin in stock.bins {
    part = bin.part
    taken = outcomes.map(outcome => outcome.takes(part))
    count = copies * taken.sum()
    left = bin.count - count
    if count > 0 {
      picks.push(Pick { part, count, left, users: users(board, taken) })
    }

    wanted = outcomes.map(outcome => outcome.wants(part))
    missing = copies * wanted.sum() - left
    if missing > 0 {
      purchases.push(Purchase { part, count: missing, users: users(board, wanted) })
    }
  }

  Plan { outcomes, picks, purchases }
}

pub fn Plan.is_complete(self) -> Bool { @outcomes.all(outcome => outcome is :drawn(_)) }
