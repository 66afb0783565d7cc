// A piece's lift, speed or acceleration, as a function of u, which runs from 0 to 1 across it.
import big { Integer }
import ./fraction { Fraction, exact_quotient }
import ./polynomial { Point, Polynomial, scaled_derivative, scaled_value }
import ./rational { Rational }

pub data Curve { numerator: Polynomial, denominator: Integer } where denominator.sign() > 0

// The curve's value at a point is `numerator.at(point)` over this.
pub spec fn Curve.divisor(self, point: Point) -> Int {
  @denominator.value() * big.power(point.bottom, @numerator.degree())
}

spec fn point_of(u: Rational) -> Point { Point { top: u.top, bottom: u.bottom } }

pub spec fn Curve.value(self, u: Rational) -> Rational {
  Rational { top: @numerator.at(point_of(u)), bottom: @divisor(point_of(u)) }
}

// The derivative of this order by the angle, on a piece that's `length` degrees long. That's the
// derivative by u, over length^order.
pub spec fn Curve.derivative(self, order: Int, length: Rational, u: Rational) -> Rational {
  opaque

  require length.top > 0

  by_u = Rational {
    top: scaled_derivative(@numerator.coefficients, order, point_of(u)),
    bottom: @denominator.value() * big.power(u.bottom, @numerator.degree() - order),
  }

  by_u.over(Rational { top: big.power(length.top, order), bottom: big.power(length.bottom, order) })
}

// The constant comes first.
pub fn Curve.new(coefficients: [Fraction]) -> Curve {
  require coefficients.size > 0
  claim result.numerator.coefficients.size == coefficients.size

  // The least common multiple of the bottoms.
  var denominator = Integer.from_int(1)
  for coefficient in coefficients {
    denominator = denominator.mul(Fraction(denominator, coefficient.bottom).bottom)
  }

  tops = coefficients.map(each => each.top.mul(exact_quotient(denominator, each.bottom)))
  Curve { numerator: Polynomial { coefficients: tops }, denominator }
}

// coefficients[0] + coefficients[1] u + coefficients[2] u^2 + …
pub spec fn sum_of_terms(coefficients: [Fraction], u: Rational) -> Rational {
  last = coefficients.last() else return rational.of(0)
  degree = coefficients.size - 1
  sum_of_terms(coefficients[..degree], u).plus(last.value().times(u.to_the(degree)))
}

pub fn Curve.coefficients(self) -> List<Fraction> {
  claim result.size == @numerator.degree() + 1

  // They're the curve itself, and not an approximation of it.
  claim every u: Rational { sum_of_terms(result, u).equals(@value(u)) } by {
    terms_add_up(result, @numerator.coefficients, @denominator.value(), u)
  }

  @numerator.coefficients.map(top => Fraction(top, @denominator))
}

pub fn Curve.at(self, u: Fraction) -> Fraction {
  claim result.is_ratio(@numerator.at(point_of(u.value())), @divisor(point_of(u.value())))
  claim every same: Rational {
    if same.equals(u.value()) { result.value().equals(@value(same)) }
  } by {
    equal_places_agree(self, same, u.value())
  }

  scale = u.bottom.pow(@numerator.degree())
  Fraction(@numerator.evaluate(u.top, u.bottom), @denominator.mul(scale))
}

// Whether the curve's value at every u is the original's at 1 - u.
pub spec fn Curve.mirrors(self, original: Curve) -> Bool {
  every u: Rational { @value(u) == original.value(rational.of(1).minus(u)) }
}

pub fn Curve.backward(self) -> Curve {
  claim result.mirrors(self)

  Curve {
    numerator: @numerator.substitute(polynomial.line(1, -1), polynomial.one(1)),
    denominator: @denominator,
  }
}

// How fast the curve changes per degree, on a piece that's `length` degrees long.
pub fn Curve.rate(self, length: Fraction) -> Curve {
  require length.sign() > 0
  claim result.denominator.value() == @denominator.value() * length.top.value()
  claim result.numerator.degree() == max(@numerator.degree() - 1, 0)
  claim if @numerator.degree() == 0 { result.numerator.coefficients[0].value() == 0 }
  claim every i in 0..@numerator.degree() {
    result.numerator.coefficients[i].value()
      == (i + 1) * @numerator.coefficients[i + 1].value() * length.bottom.value()
  }

  claim every order: Size {
    every u: Rational {
      result.derivative(order, length.value(), u) == @derivative(order + 1, length.value(), u)
    }
  } by {
    rates_chain(result, self, order, length.value(), u)
  }

  Curve {
    numerator: @numerator.derivative().scaled(length.bottom),
    denominator: @denominator.mul(length.top),
  }
}

// The rate of change, taken this many times.
pub fn Curve.differentiated(self, order: Size, length: Fraction) -> Curve {
  require length.sign() > 0
  claim every u: Rational { result.value(u) == @derivative(order, length.value(), u) }

  var curve = copy self
  for done in 0..order {
    invariant every u: Rational {
      curve.derivative(order - done, length.value(), u) == @derivative(order, length.value(), u)
    }

    curve = curve.rate(length)
  }

  prove every u: Rational { curve.value(u) == curve.derivative(0, length.value(), u) } by {
    value_is_derivative_0(curve, length.value(), u)
  }

  curve
}

// A derivative by the angle, as one by time. Each rpm is 6 degrees a second.
pub spec fn per_second(per_degree: Rational, order: Int, rpm: Rational) -> Rational {
  opaque
  per_degree.times(rational.of(6).times(rpm).to_the(order))
}

// The same for a curve that's a derivative of this order.
pub fn Curve.per_second(self, order: Size, rpm: Fraction) -> Curve {
  claim every u: Rational { result.value(u) == per_second(@value(u), order, rpm.value()) }

  proof rational.powers_agree(6 * rpm.top.value(), order)
  Curve {
    numerator: @numerator.scaled(rpm.top.mul_int(6).pow(order)),
    denominator: @denominator.mul(rpm.bottom.pow(order)),
  }
}

// Whether the curve is at least `limit` at every u from 0 to 1.
pub spec fn Curve.never_below(self, limit: Fraction) -> Bool {
  every u: Rational {
    if u.is_from_0_to_1() { limit.value().is_at_most(@value(u)) }
  }
}

// Whether the curve is at most `limit` at every u from 0 to 1.
pub spec fn Curve.never_above(self, limit: Fraction) -> Bool {
  every u: Rational {
    if u.is_from_0_to_1() { @value(u).is_at_most(limit.value()) }
  }
}

// A positive multiple of the curve minus the limit.
pub fn Curve.excess_over(self, limit: Fraction) -> Polynomial {
  claim every u: Point {
    result.at(u) == @numerator.at(u) * limit.bottom.value() - limit.top.value() * @divisor(u)
  }

  one = polynomial.one(@numerator.degree())
  @numerator.scaled(limit.bottom).plus(one, limit.top.mul(@denominator).neg())
}

proof fn equal_places_agree(curve: Curve, u: Rational, same: Rational) {
  require u.equals(same)
  claim curve.value(u).equals(curve.value(same))

  polynomial.equal_points_agree(curve.numerator.coefficients, point_of(u), point_of(same))
}

proof fn rates_chain(rate: Curve, curve: Curve, order: Int, length: Rational, u: Rational) {
  spec (a, b) = (curve.numerator.coefficients, rate.numerator.coefficients)

  require order >= 0, length.top > 0
  require rate.denominator.value() == curve.denominator.value() * length.top
  require b.size == max(a.size - 1, 1), if a.size == 1 { b[0].value() == 0 }
  require every i in 0..a.size - 1 { b[i].value() == (i + 1) * a[i + 1].value() * length.bottom }

  claim rate.derivative(order, length, u) == curve.derivative(order + 1, length, u)

  if a.size > 1 {
    polynomial.derivatives_chain(b, a, length.bottom, order, point_of(u))
  }
}

proof fn terms_add_up(fractions: [Fraction], tops: [Integer], bottom: Int, u: Rational) {
  require fractions.size == tops.size, tops.size > 0, bottom > 0
  require every i, each in fractions { each.is_ratio(tops[i].value(), bottom) }
  claim sum_of_terms(fractions, u).equals(Rational {
    top: scaled_value(tops, point_of(u)),
    bottom: bottom * big.power(u.bottom, tops.size - 1),
  })

  degree = tops.size - 1
  coefficient = Rational { top: tops[degree].value(), bottom }
  earlier = Rational {
    top: scaled_value(tops[..degree], point_of(u)),
    bottom: bottom * big.power(u.bottom, degree - 1),
  }

  if degree > 0 { terms_add_up(fractions[..degree], tops[..degree], bottom, u) }
  power = u.to_the(degree)
  rational.products_agree(fractions[degree].value(), power, coefficient, power)
  rational.sums_agree(
    sum_of_terms(fractions[..degree], u),
    fractions[degree].value().times(power),
    earlier,
    coefficient.times(power),
  )
  prove earlier.plus(coefficient.times(power)).equals(Rational {
    top: scaled_value(tops, point_of(u)),
    bottom: bottom * big.power(u.bottom, tops.size - 1),
  })
}

pub proof fn high_derivatives_vanish(curve: Curve, order: Int, length: Rational, u: Rational) {
  require order > curve.numerator.degree(), length.top > 0
  claim curve.derivative(order, length, u).equals(rational.of(0))
}

pub proof fn value_is_derivative_0(curve: Curve, length: Rational, u: Rational) {
  require length.top > 0
  claim curve.derivative(0, length, u) == curve.value(u)

  polynomial.value_is_derivative_0(curve.numerator.coefficients, point_of(u))
}
