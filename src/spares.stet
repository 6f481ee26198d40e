// How many spares go with a count of parts.
import ./fraction { Fraction }

// The spares that are asked for, as a share of the parts that are needed.
pub type SpareShare = Fraction where is_spare_share(it)

pub fn is_spare_share(number: Fraction) -> Bool {
  Fraction(0).is_at_most(number) and number.is_at_most(Fraction(1))
}

// That share of `count`, rounded up to a whole part.
pub spec fn spares_due(count: Int, share: SpareShare) -> Int {
  (count * share.value().top).ceil_div(share.value().bottom)
}

pub fn spares_for(count: Int, share: SpareShare) -> Int {
  require count >= 0
  claim result == spares_due(count, share)
  claim 0 <= result <= count

  Fraction(count).times(share).rounded(:ceiling).to_int() else panic("it's at most the count")
}
