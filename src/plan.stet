// Shares one stock among a board's targets, for every copy of the board.
part proofs/plan

import ./board { Entry }
import ./request { Request }
import ./search
import ./shortlist { Suggestion }
import ./spares { SpareShare, spares_due, spares_for }
import ./stock { Bin, Part, Stock }

pub type Copies = Int where 1 <= it <= 1_000_000

pub type Outcome =
  | drawn(Suggestion)  // Its parts come out of the stock.
  | short(Suggestion)  // It takes nothing, but this would do with more of the listed parts.
  | unmet

// The rows of the two lists. A count is for all copies, and `users` are targets' names.
// `lacking` is how many more spares a row would have had, if there were enough.
pub data Pick { part: Part, count: Int, spares: Int, lacking: Int, left: Int, users: List<Text> }
pub data Purchase { part: Part, count: Int, users: List<Text> }

// The outcomes are in the board's order, and the rows are in the stock's.
pub data Plan { outcomes: List<Outcome>, picks: List<Pick>, purchases: List<Purchase> }

// Whether its network, if it has one, meets the target, keeps its limits and has its true error.
pub spec fn Outcome.suits(self, request: Request) -> Bool {
  :drawn(found) | :short(found) = self else return true
  request.guarantees(found.circuit, request.within)
    and request.keeps_limits(found.circuit)
    and request.is_worst_error(found.circuit, found.error)
}

pub spec fn Outcome.drawn_uses(self, part: Part) -> Int {
  if self is :drawn(found) { found.circuit.whole().uses_of(part) } else { 0 }
}

pub spec fn Outcome.short_uses(self, part: Part) -> Int {
  if self is :short(found) { found.circuit.whole().uses_of(part) } else { 0 }
}

// How many of a part the drawn networks use in one copy of the board.
pub spec fn drawn_uses(outcomes: [Outcome], part: Part) -> Int {
  outcomes.sum(outcome => outcome.drawn_uses(part))
}

pub spec fn short_uses(outcomes: [Outcome], part: Part) -> Int {
  outcomes.sum(outcome => outcome.short_uses(part))
}

pub spec fn picked(picks: [Pick], part: Part) -> Int {
  picks.sum(row => if row.part == part { row.count } else { 0 })
}

pub spec fn picked_spares(picks: [Pick], part: Part) -> Int {
  picks.sum(row => if row.part == part { row.spares } else { 0 })
}

// All that a row promises, given how many of its part the drawn networks need and the stock holds.
pub spec fn Pick.accounts_for(self, needed: Int, held: Int, share: SpareShare) -> Bool {
  @count == needed
    and @spares >= 0
    and @left >= 0
    and @count + @spares + @left == held
    // No spare goes missing unreported, and none is said to be lacking while one is left.
    and @spares + @lacking == spares_due(@count, share)
    and @lacking >= 0
    and (@lacking == 0 or @left == 0)
}

pub spec fn bought(purchases: [Purchase], part: Part) -> Int {
  purchases.sum(row => if row.part == part { row.count } else { 0 })
}

fn Outcome.takes(self, part: Part) -> Int {
  claim result == @drawn_uses(part)

  if self is :drawn(found) { found.circuit.count_of(part) } else { 0 }
}

fn Outcome.wants(self, part: Part) -> Int {
  claim result == @short_uses(part)

  if self is :short(found) { found.circuit.count_of(part) } else { 0 }
}

// Returns the targets' positions, from the tightest --within to the loosest. The sort is stable.
fn serving_order(board: [Entry]) -> List<Int> {
  var order = List.filled_by(board.size, at => at)
  order.sort_with((a, b) => board[a].request.within.is_below(board[b].request.within))
  order
}

// Returns what each target gets, in the board's order.
fn serve(board: [Entry], stock: Stock, copies: Copies) -> List<Outcome> {
  claim result.size == board.size
  claim every at, outcome in result { outcome.suits(board[at].request) }
  claim every part: Part {
    0 <= copies * drawn_uses(result, part) <= stock.count_of(part)
  }

  claim every part: Part {
    if not stock.lists(part) { short_uses(result, part) == 0 }
  }

  unlimited = stock.recounted(_ => Int.max_value())

  // The search would spend time on a part that has run out, so its bin is dropped.
  var left_per_copy = stock.recounted(bin => bin.count / copies).without_empty_bins()
  var outcomes = List.filled(board.size, Outcome.unmet)
  for at in serving_order(board) {
    invariant outcomes.size == board.size
    invariant every i, outcome in outcomes { outcome.suits(board[i].request) }
    invariant every part: Part {
      drawn_uses(outcomes, part) + left_per_copy.count_of(part) <= stock.count_of(part) / copies
    }

    invariant every part: Part {
      if not stock.lists(part) { short_uses(outcomes, part) == 0 }
    }

    request = board[at].request
    if search.find_smallest(left_per_copy, request) is some(found) {
      left_per_copy = left_per_copy
        .recounted(bin => bin.count - found.circuit.count_of(bin.part))
        .without_empty_bins()
      outcomes[at] = :drawn(found)
    } else if search.find_smallest(unlimited, request) is some(found) {
      outcomes[at] = :short(found)
    }
  }

  outcomes
}

// How many of a part some targets need for all copies, and those targets' names.
data Demand { count: Int, users: List<Text> }

// Takes how many of the part each target uses in one copy.
fn Demand.of(uses: [Int], board: [Entry], copies: Copies) -> Demand {
  claim result.count == copies * uses.sum()

  var users = List<Text>()
  for at, entry in board {
    if uses[at] > 0 { users.push(entry.name) }
  }

  Demand { count: copies * uses.sum(), users }
}

// Spares come only from what no target took, so a row may get less than its share.
fn pick_from(bin: Bin, take drawn: Demand, share: SpareShare) -> Pick {
  due = spares_for(drawn.count, share)
  spares = min(due, bin.count - drawn.count)
  left = bin.count - drawn.count - spares
  Pick {
    part: bin.part,
    count: drawn.count,
    spares,
    lacking: due - spares,
    left,
    users: drawn.users,
  }
}

// The short targets need their parts and spares of their own, and can have what the pick leaves.
fn purchase_after(pick: Pick, take short: Demand, share: SpareShare) -> Purchase {
  missing = short.count + spares_for(short.count, share) - pick.left
  Purchase { part: pick.part, count: max(missing, 0), users: short.users }
}

// A bin's row on each list. One whose count is zero is left off its list.
data Rows { pick: Pick, purchase: Purchase }

fn rows_for(
  bin: Bin,
  board: [Entry],
  outcomes: [Outcome],
  copies: Copies,
  share: SpareShare,
) -> Rows {
  proved require copies * drawn_uses(outcomes, bin.part) <= bin.count
  claim result.are_for(bin, outcomes, copies, share)

  taken = outcomes.map(outcome => outcome.takes(bin.part))
  wanted = outcomes.map(outcome => outcome.wants(bin.part))
  prove taken.sum() == drawn_uses(outcomes, bin.part)
  prove wanted.sum() == short_uses(outcomes, bin.part)
  pick = pick_from(bin, Demand.of(taken, board, copies), share)
  Rows { purchase: purchase_after(pick, Demand.of(wanted, board, copies), share), pick }
}

pub fn make(board: [Entry], stock: Stock, copies: Copies, share: SpareShare) -> Plan {
  // Spares never change what a target gets, since `serve` isn't told of them.
  claim result.outcomes == serve(board, stock, copies)
  claim result.outcomes.size == board.size
  claim every at, outcome in result.outcomes { outcome.suits(board[at].request) }
  claim every part: Part {
    picked(result.picks, part) == copies * drawn_uses(result.outcomes, part)
  }

  // A part gets its share of spares, or all that there are.
  claim every part: Part {
    picked_spares(result.picks, part) == min(
      spares_due(copies * drawn_uses(result.outcomes, part), share),
      stock.count_of(part) - copies * drawn_uses(result.outcomes, part),
    )
  }

  // Nobody is sent to pull more than the drawer holds.
  claim every part: Part {
    picked(result.picks, part) + picked_spares(result.picks, part) <= stock.count_of(part)
  }

  claim every row in result.picks {
    row.accounts_for(
      copies * drawn_uses(result.outcomes, row.part),
      stock.count_of(row.part),
      share,
    )
  }

  // The parts to buy are enough for the whole board and both lists' spares, and no more.
  claim every part: Part {
    stock.count_of(part) + bought(result.purchases, part) == max(
      stock.count_of(part),
      copies * (drawn_uses(result.outcomes, part) + short_uses(result.outcomes, part))
        + picked_spares(result.picks, part)
        + spares_due(copies * short_uses(result.outcomes, part), share),
    )
  }

  outcomes = serve(board, stock, copies)
  var rows = List<Rows>()
  for done, bin in stock.bins {
    invariant are_rows_for(rows, stock.bins[..done], outcomes, copies, share)

    rows.push(rows_for(bin, board, outcomes, copies, share))
  }

  proof each_part_has_one_row(rows)
  Plan {
    picks: rows.map(row => row.pick).filter(pick => pick.count > 0),
    purchases: rows.map(row => row.purchase).filter(purchase => purchase.count > 0),
    outcomes,
  }
}

pub fn Plan.is_complete(self) -> Bool { @outcomes.all(outcome => outcome is :drawn(_)) }
