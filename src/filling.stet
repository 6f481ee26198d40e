// A block only says which families its parts come from. A filling says which of the stock's bins.
import ./catalog { Block }
import ./estimate { Supply }
import ./family { Families, Member }
import ./network { Join, Network }
import ./stock { Stock }

// In a pair, the first member's bin is never after the second's.
pub type Filling = single(Member) | pair(Join, Member, Member)

// Whether to go on to the same circuit with other members of its families.
pub type Next = try_other_members | stop

// Returns each way to fill `block` that seems to keep every rating, in the stock's order.
pub fn all_for(block: Block, supply: Supply, families: Families) -> List<Filling> {
  var ways = List<Filling>()
  match block {
    :single(family) => families.for_each_strong(family, supply, own => ways.push(:single(own)))
    :pair(join, first, second) => {
      families.for_each_strong(first, supply.shared_with(join, second.span), a => {
        families.for_each_strong(second, supply.shared_with(join, first.span), b => {
          if a.bin <= b.bin { ways.push(:pair(join, a, b)) }
        })
      })
    }
  }

  ways
}

fn Filling.count_of(self, member: Member) -> Int {
  match self {
    :single(own) => Int(own.bin == member.bin)
    :pair(_, first, second) => Int(first.bin == member.bin) + Int(second.bin == member.bin)
  }
}

// Whether there are enough of its parts, once those of `others` are taken.
fn Filling.is_in_stock_beside(self, others: [Filling]) -> Bool {
  members = match self {
    :single(member) => [member, member]
    :pair(_, first, second) => [first, second]
  }

  members.all(
    member => @count_of(member) + others.sum(other => other.count_of(member)) <= member.count
  )
}

// Visits each way to pick one filling from every list, if the stock has enough for them all.
pub fn for_each_pick(choices: [List<Filling>], visit: fn([Filling]) -> Next) {
  var picked = List<Filling>()
  _ = pick_the_rest(choices, edit picked, visit)
}

fn pick_the_rest(
  choices: [List<Filling>],
  edit picked: List<Filling>,
  visit: fn([Filling]) -> Next,
) -> Next {
  ways = choices.get(picked.size) else return visit(picked)
  for way in ways {
    if not way.is_in_stock_beside(picked) { continue }
    picked.push(way)
    if pick_the_rest(choices, edit picked, visit) is :stop { return :stop }
    _ = picked.pop()
  }

  :try_other_members
}

pub fn Filling.network(self, stock: Stock) -> Network {
  match self {
    :single(member) => :part(stock.bins[member.bin].part)
    :pair(join, first, second) =>
      :joined(join, :part(stock.bins[first.bin].part), :part(stock.bins[second.bin].part))
  }
}
