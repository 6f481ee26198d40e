import ./diagram
import ./fraction { Fraction }
import ./helpers { Kind, Need, Percent, board_of, read_board, stock_of }
import ./model
import ./request { Request }

fn outline(stock_list: Str, board: Str, copies: Copies = 1) -> List<Text> {
  drawer = stock.parse(stock_list)
  serve(read_board(board, drawer), drawer, copies).map(outcome => match outcome {
    :drawn(found) => diagram.formula(found.circuit, drawer)
    :short(found) => "short of {diagram.formula(found.circuit, drawer)}"
    :unmet => "unmet"
  })
}

test "the tightest target is served first, and a tie goes to the earlier line" {
  board = "A --ohms 1k --within 9%\nB --ohms 1k --within 6/2%\nC --ohms 1k --within 3%"
  expect outline("1k 1% 0ppm 1\n1k 2% 0ppm 1\n1k 3% 0ppm 1", board) == ["1k 3%", "1k 1%", "1k 2%"]
}

test "ties keep the board's order on a long board" {
  board = List.filled_by(60, at => "T{at} --ohms 1k --within {2 - at % 2}%").join("\n")
  expect outline("1k 1% 0ppm 45", board)
    == List<Text>.filled_by(60, at => if at % 2 == 1 or at < 30 {
      "1k 1%"
    } else {
      "short of 1k 1%"
    })
}

test "fewer parts beat less error, and less error beats a higher total" {
  expect outline("1k 2% 0ppm 1\n500 0% 0ppm 2", "A --ohms 1k") == ["1k 2%"]
  board = "A --ratio 0.5\nB --ratio 0.5\nC --ratio 0.5"
  expect outline("1 0% 0ppm 2\n2 1% 0ppm 2\n3 1% 0ppm 2", board)
    == ["1 0% over 1 0%", "3 1% over 3 1%", "2 1% over 2 1%"]
}

test "a choice isn't revisited, even if that would serve another target" {
  board = "A --ohms 1k\nB --ohms 1k --parts 1"
  expect outline("1k 1% 0ppm 1\n500 1% 0ppm 2", board) == ["1k 1%", "short of 1k 1%"]
}

test "a network needs its parts for every copy, and a short target takes none" {
  (count, first, second) = each(
    (2, "short of 1k 1% + 1k 1%", "short of 1k 1%"),
    (5, "short of 1k 1% + 1k 1%", "1k 1%"),
    (8, "1k 1% + 1k 1%", "short of 1k 1%"),
    (9, "1k 1% + 1k 1%", "1k 1%"),
  )
  expect outline("1k 1% 0ppm {count}", "A --ohms 2k\nB --ohms 1k", 3) == [first, second]
}

test "any listed part may be bought, with no preference for those in stock" {
  expect outline("1k 1% 0ppm 1\n4k 1% 0ppm 0", "A --ohms 4k\nB --ohms 4k --parts 3")
    == ["short of 4k 1%", "short of 4k 1%"]
  expect outline("", "A --ohms 1k") == ["unmet"]
}

type FewCopies = Int where 1 <= it <= 3
type Supply = Int where 0 <= it <= 9

fn expect_best(found: Suggestion, stock: Stock, request: Request) {
  figures = model.figures_of(found.circuit, request)
  expect model.smallest(stock, request)?.rank() == figures.rank()
  expect model.is_in_stock(found.circuit, stock) and figures.keeps_limits(request)
}

// Circuits may tie on all that they're ranked by, so this follows the plan's own choices, and has
// the model judge each against what was left for it.
test "each target gets what trying every circuit finds, in its turn" (
  bins: [(Kind, Supply); 3],
  needs: [Need; 4],
  copies: FewCopies,
) {
  set_time_limit(120s)
  var left = Map.of(bins, ((kind, count)) => (kind, Int(count)))
  (drawer, board) = (stock_of(left.map((kind, count) => (kind, count))), board_of(needs))
  plenty = stock_of(left.keys().map(kind => (kind, 4)))
  outcomes = serve(board, drawer, copies)
  for at in [0, 1, 2, 3].sorted_by(at => (needs[at].2.percent, at)) {
    request = board[at].request
    at_hand =
      stock_of(left.map((kind, count) => (kind, [1, 2, 3, 4].count(n => n * copies <= count))))
    match outcomes[at] {
      :drawn(found) => {
        expect_best(found, at_hand, request)
        for kind in left.keys() {
          left[kind] -= copies
            * found.circuit.parts().count(part => part == helpers.part(kind.line))
        }
      }
      :short(found) => {
        expect model.smallest(at_hand, request) is none
        expect_best(found, plenty, request)
      }
      :unmet => expect model.smallest(plenty, request) is none
    }
  }

  expect left.all((_, count) => count >= 0)
}

test "the counts never decide whether anything meets a target" (
  bins: [(Kind, Supply); 3],
  needs: [Need; 4],
  copies: FewCopies,
) {
  set_time_limit(120s)
  (board, full) = (board_of(needs), stock_of(bins.map(((kind, _)) => (kind, 1000))))
  drawer = stock_of(bins.map(((kind, count)) => (kind, each(0, Int(count)))))
  expect serve(board, drawer, copies).map(outcome => outcome is :unmet)
    == serve(board, full, copies).map(outcome => outcome is not :drawn(_))
}

pub fn plan_of(stock_list: Str, board: Str, copies: Copies, percent: Percent = 0) -> Plan {
  drawer = stock.parse(stock_list)
  make(read_board(board, drawer), drawer, copies, Fraction(percent, 100))
}

test "short targets share what's left, and a part that has enough left isn't bought" {
  plan = plan_of("1k 0% 0ppm 9\n4k7 0% 0ppm 3", "B --ohms 5k7\nA --ohms 1k\nC --ohms 9k4", 4)
  (small, large) = (helpers.part("1k 0% 0ppm"), helpers.part("4k7 0% 0ppm"))
  expect plan.picks
    == [Pick { part: small, count: 4, spares: 0, lacking: 0, left: 5, users: ["A"] }]
  expect plan.purchases == [Purchase { part: large, count: 9, users: ["B", "C"] }]
}

test "the largest count and the most copies don't overflow" {
  (percent, spares) = each((0, 0), (100, 4_000_000))
  plan = plan_of("1k 0% 0ppm {Int.max_value()}", "A --ohms 4k", 1_000_000, percent)
  expect plan.picks is [pick] and pick.count == 4_000_000 and pick.spares == spares
  expect plan.is_complete()
}

// Counts out spares one at a time, until they make up the share.
fn spares_by_hand(count: Int, percent: Percent) -> Int {
  var spares = 0
  while 100 * spares < count * percent { spares += 1 }
  spares
}

test "the lists are what building each copy by hand would take, and would lack" (
  bins: [(Kind, Supply); 4],
  needs: List<Need>,
  copies: FewCopies,
  some_percent: Percent,
) {
  set_time_limit(120s)
  percent = each(0, some_percent)
  (drawer, board) = (stock_of(bins), board_of(needs))
  plan = make(board, drawer, copies, Fraction(percent, 100))
  expect plan.outcomes == serve(board, drawer, copies)
  var picked = List<(Part, Text)>(), needed = List<(Part, Text)>()
  for at, outcome in plan.outcomes {
    for _ in 0..copies {
      match outcome {
        :drawn(found) => picked.append(found.circuit.parts().map(part => (part, board[at].name)))
        :short(found) => needed.append(found.circuit.parts().map(part => (part, board[at].name)))
        :unmet => {}
      }
    }
  }

  var picks = List<Pick>(), purchases = List<Purchase>()
  for bin in drawer.bins {
    part = bin.part
    var takers = picked.filter(each => each.0 == part).map(each => each.1)
    var waiting = needed.filter(each => each.0 == part).map(each => each.1)
    count = takers.size
    expect count <= bin.count
    var spares = 0, left = bin.count - count
    while left > 0 and spares < spares_by_hand(count, percent) {
      spares += 1
      left -= 1
    }

    lack = waiting.size + spares_by_hand(waiting.size, percent) - left
    takers.dedup()
    waiting.dedup()
    if count > 0 {
      lacking = spares_by_hand(count, percent) - spares
      picks.push(Pick { part, count, spares, lacking, left, users: takers })
    }

    if lack > 0 {
      purchases.push(Purchase { part, count: lack, users: waiting })
    }
  }

  expect plan.picks == picks and plan.purchases == purchases
}
