// Why the two lists add up, if each bin's rows are right.
part of plan

spec fn Rows.are_for(
  self,
  bin: Bin,
  outcomes: [Outcome],
  copies: Copies,
  share: SpareShare,
) -> Bool {
  wanted = copies * short_uses(outcomes, bin.part)
  @pick.part == bin.part
    and @pick.accounts_for(copies * drawn_uses(outcomes, bin.part), bin.count, share)
    and @purchase.part == bin.part
    and @purchase.count == max(wanted + spares_due(wanted, share) - @pick.left, 0)
}

spec fn are_rows_for(
  rows: [Rows],
  bins: [Bin],
  outcomes: [Outcome],
  copies: Copies,
  share: SpareShare,
) -> Bool {
  rows.size == bins.size
    and every at, row in rows { row.are_for(bins[at], outcomes, copies, share) }
}

// No two bins hold the same part, so a list's total for a part is just what its bin's row has.
proof fn each_part_has_one_row(rows: [Rows]) {
  require every row in rows { row.purchase.part == row.pick.part }
  require every row in rows { row.purchase.count >= 0 and row.pick.count >= 0 }
  require every row in rows { row.pick.count > 0 or row.pick.spares == 0 }
  require every i, a in rows {
    every j, b in rows { i == j or a.pick.part != b.pick.part }
  }

  spec picks = rows.map(row => row.pick).filter(pick => pick.count > 0)
  spec purchases = rows.map(row => row.purchase).filter(purchase => purchase.count > 0)
  claim every row in rows {
    picked(picks, row.pick.part) == row.pick.count
      and picked_spares(picks, row.pick.part) == row.pick.spares
      and bought(purchases, row.pick.part) == row.purchase.count
  }

  claim every part: Part {
    if not rows.any(row => row.pick.part == part) {
      picked(picks, part) == 0 and picked_spares(picks, part) == 0 and bought(purchases, part) == 0
    }
  }

  if rows.size > 0 { each_part_has_one_row(rows[..rows.size - 1]) }
}
