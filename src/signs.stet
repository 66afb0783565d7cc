// Decides a polynomial's sign from 0 to 1, exactly.
import big { Integer }
import ./fraction { Fraction, whole }
import ./polynomial { Point, Polynomial, line, scaled_value }
import ./rational { Rational }
import ./squares

spec fn is_from_0_to_1(point: Point) -> Bool { 0 <= point.top <= point.bottom and point.bottom > 0 }

pub spec fn never_negative(given: Polynomial) -> Bool {
  every point: Point {
    if is_from_0_to_1(point) { given.at(point) >= 0 }
  }
}

fn is_never_negative(given: Polynomial) -> Bool {
  claim if result { never_negative(given) }

  if has_no_negative_weight(given) { return true }

  // With no repeated root, a short enough part either has no negative weight or a negative end.
  var pending: List<Polynomial> = [squares.without_squares(given)]
  while not pending.is_empty() {
    invariant if every part in pending { never_negative(part) } { never_negative(given) }

    part = pending.pop() else panic("it isn't empty")
    if has_no_negative_weight(part) { continue }
    if has_negative_end(part) { return false }
    (left, right) = halves(part)
    pending.push(left)
    pending.push(right)
  }

  true
}

pub fn is_never_negative_between(given: Polynomial, from: Fraction, to: Fraction) -> Bool {
  claim if result {
    every u: Rational {
      if u.is_between(from.value(), to.value()) {
        given.at(Point { top: u.top, bottom: u.bottom }) >= 0
      }
    }
  }

  stretched = between(given, from, to)
  prove every u: Rational {
    if never_negative(stretched) and u.is_between(from.value(), to.value()) {
      given.at(Point { top: u.top, bottom: u.bottom }) >= 0
    }
  } by {
    place = place_of(share_of(u, from.value(), to.value()), from.value(), to.value())
    equal_points_share_sign(given, place, Point { top: u.top, bottom: u.bottom })
  }

  is_never_negative(stretched)
}

const piece_start = whole(0)
const piece_end = whole(1)

// Has the same signs from 0 to 1 as the given polynomial has from `from` to `to`.
pub fn between(given: Polynomial, from: Fraction, to: Fraction) -> Polynomial {
  claim every point: Point {
    result.at(point) == given.at(place_of(point, from.value(), to.value()))
  }

  // This is only for speed. Most parts are a whole piece, which substituting wouldn't change.
  if from == piece_start and to == piece_end { return given }

  given.substitute(line_through(from.top, to.top), line_through(from.bottom, to.bottom))
}

// As the new variable runs from 0 to 1, this runs from `from` to `to`.
pub spec fn place_of(point: Point, from: Rational, to: Rational) -> Point {
  Point { top: blend(from.top, to.top, point), bottom: blend(from.bottom, to.bottom, point) }
}

// The value of that new variable which stands for u.
spec fn share_of(u: Rational, from: Rational, to: Rational) -> Point {
  opaque

  require u.is_between(from, to)
  claim is_from_0_to_1(result) and blend(from.bottom, to.bottom, result) > 0
  claim blend(from.top, to.top, result) * u.bottom == u.top * blend(from.bottom, to.bottom, result)

  (past, short) = (u.minus(from).top, to.minus(u).top)
  if past == 0 { Point { top: 0, bottom: 1 } } else { Point { top: past, bottom: past + short } }
}

spec fn blend(start: Int, end: Int, point: Point) -> Int {
  start * (point.bottom - point.top) + end * point.top
}

// The line that has these values at 0 and at 1.
fn line_through(start: Integer, end: Integer) -> Polynomial {
  claim result.degree() == 1
  claim every point: Point { result.at(point) == blend(start.value(), end.value(), point) }

  Polynomial { coefficients: [start, end.sub(start)] }
}

// The weights w for which the polynomial is the sum of w[i] * u^i * (1 - u)^(degree - i). They have
// the signs of its Bernstein coefficients.
pub fn weights(given: Polynomial) -> Polynomial {
  claim every point: Point {
    result.at(point) == given.at(Point { top: point.top, bottom: point.top + point.bottom })
  }

  given.substitute(line(0, 1), line(1, 1))
}

fn has_no_negative_weight(given: Polynomial) -> Bool {
  claim if result { never_negative(given) }

  weighted = weights(given)
  if weighted.coefficients.any(weight => weight.negative) { return false }
  prove every point: Point {
    if is_from_0_to_1(point) { given.at(point) >= 0 }
  } by {
    shares = Point { top: point.top, bottom: point.bottom - point.top }
    sum_is_not_negative(weighted.coefficients, shares)
  }

  true
}

fn has_negative_end(given: Polynomial) -> Bool {
  one = Integer.from_int(1)
  given.coefficients[0].negative or given.evaluate(one, one).negative
}

// The halves from 0 to 1/2 and from 1/2 to 1, each stretched to run from 0 to 1.
pub fn halves(given: Polynomial) -> (Polynomial, Polynomial) {
  claim if never_negative(result.0) and never_negative(result.1) { never_negative(given) }

  left = given.substitute(line(0, 1), line(2, 0))
  right = given.substitute(line(1, 1), line(2, 0))
  prove every point: Point {
    if never_negative(left) and never_negative(right) and is_from_0_to_1(point) {
      given.at(point) >= 0
    }
  } by {
    doubled = Point { top: 2 * point.top, bottom: 2 * point.bottom }
    doubling_scales(given.coefficients, point)
    if 2 * point.top <= point.bottom {
      prove left.at(Point { top: 2 * point.top, bottom: point.bottom }) == given.at(doubled)
    } else {
      prove right.at(Point { top: 2 * point.top - point.bottom, bottom: point.bottom })
        == given.at(doubled)
    }
  }

  (left, right)
}

proof fn sum_is_not_negative(coefficients: [Integer], point: Point) {
  require point.top >= 0, point.bottom >= 0
  require every coefficient in coefficients { coefficient.value() >= 0 }
  claim scaled_value(coefficients, point) >= 0

  if coefficients.size > 0 {
    sum_is_not_negative(coefficients[..coefficients.size - 1], point)
  }
}

proof fn doubling_scales(coefficients: [Integer], point: Point) {
  claim 2 * scaled_value(coefficients, Point { top: 2 * point.top, bottom: 2 * point.bottom })
    == Int(2).power(coefficients.size) * scaled_value(coefficients, point)

  if coefficients.size > 0 {
    doubling_scales(coefficients[..coefficients.size - 1], point)
    power_of_product(2, point.top, coefficients.size - 1)
  }
}

proof fn equal_points_share_sign(given: Polynomial, p: Point, q: Point) {
  require p.bottom > 0, q.bottom > 0, p.top * q.bottom == q.top * p.bottom
  claim if given.at(p) >= 0 { given.at(q) >= 0 }

  polynomial.equal_points_agree(given.coefficients, p, q)
}
