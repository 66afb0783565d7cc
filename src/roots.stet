// Isolates the places where a polynomial changes sign, by halving and Descartes' rule of signs.
import ./fraction { Fraction, ratio, whole }
import ./polynomial { Polynomial }
import ./rational { Rational }
import ./signs
import ./squares

// One change of sign. It's strictly between `low` and `high`, unless they're equal.
pub type Crossing {
  simple: Frozen<Polynomial>,
  pub readonly low: Fraction,
  pub readonly high: Fraction,
  pub readonly sign_before: Int,
}
  claim is_inside(@low) and is_inside(@high)

spec fn is_inside(u: Fraction) -> Bool { u.value().is_from_0_to_1() }

// Every change of sign strictly between `from` and `to`, in order. It may also have one that's just
// outside, if its bracket reaches in. Each is bracketed as it would be from 0 to 1.
pub fn crossings(
  original: Polynomial,
  from: Fraction = whole(0),
  to: Fraction = whole(1),
) -> List<Crossing> {
  if variations(signs.between(original, from, to)) == 0 { return [] }

  simple = Frozen.of(squares.without_squares(original))
  var found = List<Crossing>()
  var pending: List<(Polynomial, Fraction, Fraction)> = [(copy simple, whole(0), whole(1))]
  while pending.pop() is some((part, low, high)) {
    invariant every each in pending { is_inside(each.1) and is_inside(each.2) }

    if not (from.is_below(high) and low.is_below(to)) { continue }
    count = variations(part)
    if count == 1 {
      found.push(Crossing { simple, low, high, sign_before: first_sign(part) })
    }

    if count <= 1 { continue }

    middle = halfway(low, high)
    (left, right) = signs.halves(part)
    if right.coefficients[0].is_zero() and from.is_below(middle) and middle.is_below(to) {
      found.push(Crossing { simple, low: middle, high: middle, sign_before: -first_sign(right) })
    }

    pending.push((left, low, middle))
    pending.push((right, middle, high))
  }

  found.sort_with((a, b) => a.middle().is_below(b.middle()))
  found
}

// The sign just after 0, which is 0 only if the polynomial is 0 everywhere.
pub fn first_sign(part: Polynomial) -> Int {
  part.coefficients.first_where(coefficient => not coefficient.is_zero())?.sign() else 0
}

// The number of roots strictly between 0 and 1 is this, or less by an even number.
fn variations(part: Polynomial) -> Int {
  var count = 0, previous = 0
  for weight in signs.weights(part).coefficients {
    if weight.is_zero() { continue }
    if weight.sign() == -previous { count += 1 }
    previous = weight.sign()
  }

  count
}

fn halfway(low: Fraction, high: Fraction) -> Fraction {
  claim if is_inside(low) and is_inside(high) { is_inside(result) }

  (sum, half) = (low.add(high), ratio(1, 2))
  proof if is_inside(low) and is_inside(high) {
    exact_sum = low.value().plus(high.value())
    exact_half = Rational { top: 1, bottom: 2 }
    rational.products_agree(sum.value(), half.value(), exact_sum, exact_half)
    mean_is_inside(low.value(), high.value())
  }

  sum.mul(half)
}

pub fn Crossing.middle(self) -> Fraction {
  claim is_inside(result)

  halfway(@low, @high)
}

pub fn Crossing.is_exact(self) -> Bool { @low == @high }

// Whether another polynomial, which isn't zero everywhere, is zero just at the crossing. It may
// miss that while the bracket ends on a neighboring root.
pub fn Crossing.is_root_of(self, other: Polynomial) -> Bool {
  shared = squares.common_factor(@simple, other)
  signs_at_ends = [@low, @high].map(u => shared.evaluate(u.top, u.bottom).sign())
  signs_at_ends[0] == -signs_at_ends[1] and (@is_exact() or signs_at_ends[0] != 0)
}

// Keeps the side of u that has the crossing.
pub fn Crossing.split_at(edit self, u: Fraction) {
  require @low.is_below(u), u.is_below(@high)

  sign = @simple.evaluate(u.top, u.bottom).sign()
  if sign != -@sign_before { @low = u }
  if sign != @sign_before { @high = u }
}

pub fn Crossing.narrow_to(edit self, width: Fraction) {
  require width.sign() > 0

  // allow(slow-guard): two comparisons cost less than the evaluation that follows them
  while width.is_below(@high.sub(@low)) { @split_at(@middle()) }
}

proof fn mean_is_inside(a: Rational, b: Rational) {
  require a.is_from_0_to_1(), b.is_from_0_to_1()
  claim a.plus(b).times(Rational { top: 1, bottom: 2 }).is_from_0_to_1()
}
