// The arithmetic that claims are written in. It never runs, and shares no code with Fraction.
import big

// The number top / bottom. It needn't be in lowest terms, so compare it with `equals`.
pub spec data Rational { top: Int, bottom: Int } where bottom > 0

pub spec fn of(number: Int) -> Rational { Rational { top: number, bottom: 1 } }

pub spec fn Rational.is_at_most(self, other: Rational) -> Bool {
  opaque
  @top * other.bottom <= other.top * @bottom
}

pub spec fn Rational.equals(self, other: Rational) -> Bool {
  @is_at_most(other) and other.is_at_most(self)
}

pub spec fn Rational.is_below(self, other: Rational) -> Bool { not other.is_at_most(self) }

pub spec fn Rational.is_between(self, low: Rational, high: Rational) -> Bool {
  low.is_at_most(self) and @is_at_most(high)
}

pub spec fn Rational.is_from_0_to_1(self) -> Bool { @is_between(of(0), of(1)) }

pub spec fn Rational.negated(self) -> Rational { Rational { top: -@top, bottom: @bottom } }

pub spec fn Rational.plus(self, other: Rational) -> Rational {
  Rational { top: @top * other.bottom + other.top * @bottom, bottom: @bottom * other.bottom }
}

pub spec fn Rational.minus(self, other: Rational) -> Rational { @plus(other.negated()) }

pub spec fn Rational.times(self, other: Rational) -> Rational {
  Rational { top: @top * other.top, bottom: @bottom * other.bottom }
}

pub spec fn Rational.over(self, divisor: Rational) -> Rational {
  require divisor.top > 0

  Rational { top: @top * divisor.bottom, bottom: @bottom * divisor.top }
}

pub spec fn Rational.to_the(self, exponent: Int) -> Rational {
  Rational { top: @top.power(exponent), bottom: big.power(@bottom, exponent) }
}

// Whether this has exactly so many decimal places, and is the exact number rounded to them.
pub spec fn Rational.is_rounding_of(self, exact: Rational, places: Int, rounding: Round) -> Bool {
  @bottom == big.power(10, places)
    and big.is_rounded_quotient(@top, exact.top * @bottom, exact.bottom, rounding)
}

proof fn order_is_total(a: Rational, b: Rational) {
  about a.is_at_most(b)
  claim a.is_at_most(b) or b.is_at_most(a)
}

proof fn order_is_transitive(a: Rational, b: Rational, c: Rational) {
  about a.is_at_most(b), b.is_at_most(c)
  claim if a.is_at_most(b) and b.is_at_most(c) { a.is_at_most(c) }
}

pub proof fn negating_reverses_order(a: Rational, b: Rational) {
  claim b.negated().is_at_most(a.negated()) == a.is_at_most(b)
}

pub proof fn sums_agree(a: Rational, b: Rational, same_a: Rational, same_b: Rational) {
  require a.equals(same_a), b.equals(same_b)
  claim a.plus(b).equals(same_a.plus(same_b))
}

pub proof fn products_agree(a: Rational, b: Rational, same_a: Rational, same_b: Rational) {
  require a.equals(same_a), b.equals(same_b)
  claim a.times(b).equals(same_a.times(same_b))
}

pub proof fn quotients_agree(a: Rational, same: Rational, divisor: Rational) {
  require a.equals(same), divisor.top > 0
  claim a.over(divisor).equals(same.over(divisor))
}

pub proof fn rounding_has_a_side(rounded: Rational, exact: Rational, places: Int, rounding: Round) {
  require rounded.is_rounding_of(exact, places, rounding)
  claim if rounding is :floor { rounded.is_at_most(exact) }
  claim if rounding is :ceiling { exact.is_at_most(rounded) }
}

pub proof fn powers_agree(base: Int, exponent: Int) {
  claim big.power(base, exponent) == base.power(exponent)

  if exponent > 0 { powers_agree(base, exponent - 1) }
}

pub proof fn adding_keeps_order(a: Rational, b: Rational, c: Rational) {
  claim c.plus(a).is_at_most(c.plus(b)) == a.is_at_most(b)
  claim a.plus(c).is_at_most(b.plus(c)) == a.is_at_most(b)
}

pub proof fn scaling_keeps_order(a: Rational, b: Rational, factor: Rational) {
  require factor.top > 0
  claim factor.times(a).is_at_most(factor.times(b)) == a.is_at_most(b)
}

pub proof fn sums_keep_order(a: Rational, b: Rational, higher_a: Rational, higher_b: Rational) {
  require a.is_at_most(higher_a), b.is_at_most(higher_b)
  claim a.plus(b).is_at_most(higher_a.plus(higher_b))
  claim if a.is_below(higher_a) { a.plus(b).is_below(higher_a.plus(higher_b)) }

  adding_keeps_order(a, higher_a, b)
  adding_keeps_order(higher_a, a, b)
  adding_keeps_order(b, higher_b, higher_a)
}

pub proof fn powers_keep_order(a: Rational, b: Rational, exponent: Size) {
  require a.top >= 0, a.is_at_most(b)
  claim a.to_the(exponent).top >= 0 and a.to_the(exponent).is_at_most(b.to_the(exponent))

  powers_agree(a.bottom, exponent)
  power_of_product(a.top, b.bottom, exponent)
  power_grows_with_base(a.top * b.bottom, b.top * a.bottom, exponent)
}

// A smaller multiple of a number is nearer to 0, so it's still in any range that has 0.
pub proof fn shrinking_stays_between(
  a: Rational,
  smaller: Rational,
  factor: Rational,
  low: Rational,
  high: Rational,
) {
  require smaller.top >= 0, smaller.is_at_most(factor), low.top <= 0 <= high.top
  require a.times(factor).is_between(low, high)
  claim a.times(smaller).is_between(low, high)

  prove of(0).is_between(low, high)

  if a.top < 0 {
    scaling_keeps_order(smaller, factor, a.negated())
    prove a.times(factor).is_at_most(a.times(smaller))
  }
}
