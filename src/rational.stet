// Rational numbers as mathematics has them. Claims are written in these, and no code runs on them.

pub spec data Rational { top: Int, bottom: Int = 1 } where bottom > 0

pub spec fn whole(n: Int) -> Rational { Rational { top: n } }
pub spec fn Rational.is_positive(self) -> Bool { @top > 0 }

pub spec fn Rational.is_at_most(self, other: Rational) -> Bool {
  @top * other.bottom <= other.top * @bottom
}

pub spec fn Rational.equals(self, other: Rational) -> Bool {
  @top * other.bottom == other.top * @bottom
}

pub spec fn Rational.is_between(self, low: Rational, high: Rational) -> Bool {
  low.is_at_most(self) and @is_at_most(high)
}

pub spec fn Rational.abs(self) -> Rational { Rational { top: max(@top, -@top), bottom: @bottom } }

// Whether it's at most `limit` away from zero, in either direction.
pub spec fn Rational.is_within(self, limit: Rational) -> Bool {
  @is_between(whole(0).minus(limit), limit)
}

// Whether it differs from `target` by at most `share` of that.
pub spec fn Rational.is_near(self, target: Rational, share: Rational) -> Bool {
  @is_between(target.minus(target.times(share)), target.plus(target.times(share)))
}

pub spec fn Rational.plus(self, other: Rational) -> Rational {
  Rational { top: @top * other.bottom + other.top * @bottom, bottom: @bottom * other.bottom }
}

pub spec fn Rational.minus(self, other: Rational) -> Rational {
  Rational { top: @top * other.bottom - other.top * @bottom, bottom: @bottom * other.bottom }
}

pub spec fn Rational.times(self, other: Rational) -> Rational {
  Rational { top: @top * other.top, bottom: @bottom * other.bottom }
}

pub spec fn Rational.over(self, divisor: Rational) -> Rational {
  require divisor.is_positive()

  Rational { top: @top * divisor.bottom, bottom: @bottom * divisor.top }
}

pub proof fn order_is_transitive(a: Rational, b: Rational, c: Rational) {
  require a.is_at_most(b), b.is_at_most(c)
  claim a.is_at_most(c)
}

pub proof fn equality_is_transitive(a: Rational, b: Rational, c: Rational) {
  require a.equals(b), b.equals(c)
  claim a.equals(c)
}

pub proof fn wider_limit_holds(a: Rational, limit: Rational, wider: Rational) {
  require a.is_within(limit), limit.is_at_most(wider)
  claim a.is_within(wider)
}

pub proof fn sum_grows(a: Rational, b: Rational, c: Rational, d: Rational) {
  require a.is_at_most(c), b.is_at_most(d)
  claim a.plus(b).is_at_most(c.plus(d))
}

pub proof fn product_grows(a: Rational, b: Rational, c: Rational, d: Rational) {
  require a.top >= 0, b.top >= 0, a.is_at_most(c), b.is_at_most(d)
  claim a.times(b).is_at_most(c.times(d))
}

pub proof fn quotient_grows(a: Rational, b: Rational, c: Rational, d: Rational) {
  require a.top >= 0, d.is_positive(), b.is_positive(), a.is_at_most(c), d.is_at_most(b)
  claim a.over(b).is_at_most(c.over(d))
}

pub proof fn product_is_within(a: Rational, b: Rational, a_limit: Rational, b_limit: Rational) {
  require a.is_within(a_limit), b.is_within(b_limit)
  claim a.times(b).is_within(a_limit.times(b_limit))

  product_grows(a.abs(), b.abs(), a_limit, b_limit)
}

pub proof fn factors_regroup(a: Rational, b: Rational, c: Rational, product: Rational) {
  require b.times(c).equals(product)
  claim a.times(b).times(c).equals(a.times(product))
}

pub proof fn common_factor_cancels(short: Rational, long: Rational, factor: Int) {
  require long.top == short.top * factor, long.bottom == short.bottom * factor
  claim short.equals(long)
}

pub proof fn difference_moves(a: Rational, b: Rational, limit: Rational) {
  require a.minus(b).is_at_most(limit)
  claim a.minus(limit).is_at_most(b) and a.is_at_most(b.plus(limit))
}
