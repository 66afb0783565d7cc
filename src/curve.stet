// A piece's lift, speed or acceleration, as a function of u, which runs from 0 to 1 across it.
import big { Integer }
import ./fraction { Fraction, exact_quotient }
import ./polynomial { Point, Polynomial }
import ./signs

pub data Curve { numerator: Polynomial, denominator: Integer } where denominator.sign() > 0

// The curve's value at a point is `numerator.at(point)` over this.
pub spec fn Curve.divisor(self, point: Point) -> Int {
  @denominator.value() * big.power(point.bottom, @numerator.degree())
}

spec fn point_of(u: Fraction) -> Point { Point { top: u.top.value(), bottom: u.bottom.value() } }

// The constant comes first.
pub fn Curve.new(coefficients: [Fraction]) -> Curve {
  require coefficients.size > 0
  claim result.numerator.coefficients.size == coefficients.size

  // The least common multiple of the bottoms.
  var denominator = Integer.from_int(1)
  for coefficient in coefficients {
    denominator = denominator.mul(Fraction(denominator, coefficient.bottom).bottom)
  }

  tops = coefficients.map(each => each.top.mul(exact_quotient(denominator, each.bottom)))
  Curve { numerator: Polynomial { coefficients: tops }, denominator }
}

pub fn Curve.coefficients(self) -> List<Fraction> {
  @numerator.coefficients.map(top => Fraction(top, @denominator))
}

pub fn Curve.at(self, u: Fraction) -> Fraction {
  claim result.is_ratio(@numerator.at(point_of(u)), @divisor(point_of(u)))

  scale = u.bottom.pow(@numerator.degree())
  Fraction(@numerator.evaluate(u.top, u.bottom), @denominator.mul(scale))
}

// How fast the curve changes per degree, on a piece that's `length` degrees long.
pub fn Curve.rate(self, length: Fraction) -> Curve {
  require length.sign() > 0
  claim result.denominator.value() == @denominator.value() * length.top.value()
  claim result.numerator.degree() == max(@numerator.degree() - 1, 0)
  claim if @numerator.degree() == 0 { result.numerator.coefficients[0].value() == 0 }
  claim every i in 0..@numerator.degree() {
    result.numerator.coefficients[i].value()
      == (i + 1) * @numerator.coefficients[i + 1].value() * length.bottom.value()
  }

  Curve {
    numerator: @numerator.derivative().scaled(length.bottom),
    denominator: @denominator.mul(length.top),
  }
}

// Whether the curve is at least `limit` at every u from 0 to 1.
pub spec fn Curve.never_below(self, limit: Fraction) -> Bool {
  every u: Point {
    if signs.is_from_0_to_1(u) {
      @numerator.at(u) * limit.bottom.value() >= limit.top.value() * @divisor(u)
    }
  }
}

// Whether the curve is at most `limit` at every u from 0 to 1.
pub spec fn Curve.never_above(self, limit: Fraction) -> Bool {
  every u: Point {
    if signs.is_from_0_to_1(u) {
      @numerator.at(u) * limit.bottom.value() <= limit.top.value() * @divisor(u)
    }
  }
}

pub fn Curve.goes_below(self, limit: Fraction) -> Bool {
  claim result or @never_below(limit)

  not signs.is_never_negative(@excess_over(limit))
}

pub fn Curve.goes_above(self, limit: Fraction) -> Bool {
  claim result or @never_above(limit)

  not signs.is_never_negative(@excess_over(limit).scaled(Integer.from_int(-1)))
}

// A positive multiple of the curve minus the limit.
fn Curve.excess_over(self, limit: Fraction) -> Polynomial {
  claim every u: Point {
    result.at(u) == @numerator.at(u) * limit.bottom.value() - limit.top.value() * @divisor(u)
  }

  one = polynomial.one(@numerator.degree())
  @numerator.scaled(limit.bottom).plus(one, limit.top.mul(@denominator).neg())
}
