// Polynomials with whole coefficients.
import big { Integer }

// The constant comes first. The last coefficients may be zero, and still count toward `degree`.
pub data Polynomial { coefficients: List<Integer> } where coefficients.size > 0

// The number top / bottom. Claims range over these, which have no limit on their size.
pub spec data Point { top: Int, bottom: Int }

// The sum of coefficients[i] * top^i * bottom^(degree - i). That's the polynomial's value at
// top / bottom, times bottom^degree, which keeps its sign and lets claims stay in whole numbers.
pub spec fn scaled_value(coefficients: [Integer], point: Point) -> Int {
  last = coefficients.last() else return 0
  degree = coefficients.size - 1
  scaled_value(coefficients[..degree], point) * point.bottom
    + last.value() * point.top.power(degree)
}

pub spec fn Polynomial.at(self, point: Point) -> Int { scaled_value(@coefficients, point) }

// The same for the derivative of this order, by the power rule. It's scaled by
// bottom^(degree - order).
pub spec fn scaled_derivative(coefficients: [Integer], order: Int, point: Point) -> Int {
  if coefficients.size <= max(order, 0) { return 0 }
  degree = coefficients.size - 1
  scaled_derivative(coefficients[..degree], order, point) * point.bottom
    + coefficients[degree].value() * falling(degree, order) * point.top.power(degree - order)
}

// power * (power - 1) * …, with this many factors.
spec fn falling(power: Int, count: Int) -> Int {
  if count <= 0 { 1 } else { power * falling(power - 1, count - 1) }
}

pub fn of(coefficients: [Int]) -> Polynomial {
  require coefficients.size > 0

  Polynomial { coefficients: coefficients.map(number => Integer.from_int(number)) }
}

pub fn Polynomial.degree(self) -> Size { @coefficients.size - 1 }

// Returns the value at top / bottom, times bottom^degree.
pub fn Polynomial.evaluate(self, top: Integer, bottom: Integer) -> Integer {
  claim result.value() == @at(Point { top: top.value(), bottom: bottom.value() })

  var total = Integer.from_int(0), power = Integer.from_int(1)
  for index, coefficient in @coefficients {
    // The total is the scaled value of the terms so far.
    invariant total.value()
      == scaled_value(@coefficients[..index], Point { top: top.value(), bottom: bottom.value() })
    invariant power.value() == top.value().power(index)

    total = total.mul(bottom).add(coefficient.mul(power))
    power = power.mul(top)
  }

  total
}

pub fn Polynomial.scaled(self, factor: Integer) -> Polynomial {
  claim result.degree() == @degree()
  claim every i, coefficient in @coefficients {
    result.coefficients[i].value() == coefficient.value() * factor.value()
  }

  claim every point: Point { result.at(point) == @at(point) * factor.value() }

  products = @coefficients.map(coefficient => coefficient.mul(factor))
  prove every point: Point { scaled_value(products, point) == @at(point) * factor.value() } by {
    values_scale(products, @coefficients, factor.value(), point)
  }

  Polynomial { coefficients: products }
}

pub fn Polynomial.derivative(self) -> Polynomial {
  claim result.degree() == max(@degree() - 1, 0)
  claim if @degree() == 0 { result.coefficients[0].value() == 0 }
  claim every i in 0..@degree() {
    result.coefficients[i].value() == (i + 1) * @coefficients[i + 1].value()
  }

  if @degree() == 0 { return of([0]) }
  Polynomial { coefficients: List.filled_by(@degree(), i => @coefficients[i + 1].mul_int(i + 1)) }
}

// Returns this polynomial plus `factor` times the other.
pub fn Polynomial.plus(self, other: Polynomial, factor: Integer) -> Polynomial {
  require other.degree() == @degree()
  claim result.degree() == @degree()
  claim every point: Point {
    result.at(point) == @at(point) + factor.value() * other.at(point)
  }

  sums =
    List.filled_by(@coefficients.size, i => @coefficients[i].add(other.coefficients[i].mul(factor)))
  prove every point: Point {
    scaled_value(sums, point) == @at(point) + factor.value() * other.at(point)
  } by {
    values_add(sums, @coefficients, other.coefficients, factor.value(), point)
  }

  Polynomial { coefficients: sums }
}

// The same polynomial, counted as one degree higher.
fn Polynomial.raised(take self) -> Polynomial {
  claim result.degree() == @degree() + 1
  claim every point: Point { result.at(point) == @at(point) * point.bottom }

  Polynomial { coefficients: @coefficients + [Integer.from_int(0)] }
}

// Multiplies by the variable.
fn Polynomial.shifted(take self) -> Polynomial {
  claim result.degree() == @degree() + 1
  claim every point: Point { result.at(point) == @at(point) * point.top }

  zero = Integer.from_int(0)
  prove every point: Point {
    scaled_value([zero] + @coefficients, point) == @at(point) * point.top
  } by {
    value_of_shift(zero, @coefficients, point)
  }

  Polynomial { coefficients: [zero] + @coefficients }
}

pub fn Polynomial.times(self, other: Polynomial) -> Polynomial {
  claim result.degree() == @degree() + other.degree()
  claim every point: Point { result.at(point) == @at(point) * other.at(point) }

  var product = @scaled(other.coefficients[0]), row = copy self
  for index in 1..other.coefficients.size {
    invariant every point: Point { row.at(point) == @at(point) * point.top.power(index - 1) }
    invariant every point: Point {
      product.at(point) == @at(point) * scaled_value(other.coefficients[..index], point)
    }

    row = row.shifted()
    product = product.raised().plus(row, other.coefficients[index])
  }

  product
}

// Puts top / bottom in place of the variable, and clears the denominators.
pub fn Polynomial.substitute(self, top: Polynomial, bottom: Polynomial) -> Polynomial {
  require top.degree() == 1, bottom.degree() == 1
  claim result.degree() == @degree()
  claim every point: Point {
    result.at(point) == @at(Point { top: top.at(point), bottom: bottom.at(point) })
  }

  var total = constant(@coefficients[0]), power = one(0)
  for index in 1..@coefficients.size {
    invariant every point: Point { power.at(point) == top.at(point).power(index - 1) }
    invariant every point: Point {
      total.at(point) == scaled_value(@coefficients[..index], Point {
        top: top.at(point),
        bottom: bottom.at(point),
      })
    }

    power = power.times(top)
    total = total.times(bottom).plus(power, @coefficients[index])
  }

  total
}

fn constant(value: Integer) -> Polynomial {
  claim result.degree() == 0
  claim every point: Point { result.at(point) == value.value() }

  Polynomial { coefficients: [value] }
}

// The constant 1, counted as having this degree.
pub fn one(degree: Size) -> Polynomial {
  claim result.degree() == degree
  claim every point: Point { result.at(point) == big.power(point.bottom, degree) }

  var padded = constant(Integer.from_int(1))
  for done in 0..degree {
    invariant padded.degree() == done

    padded = padded.raised()
  }

  padded
}

pub fn line(start: Int, slope: Int) -> Polynomial {
  claim result.degree() == 1
  claim every point: Point { result.at(point) == start * point.bottom + slope * point.top }

  Polynomial { coefficients: [Integer.from_int(start), Integer.from_int(slope)] }
}

proof fn values_add(sums: [Integer], a: [Integer], b: [Integer], factor: Int, point: Point) {
  require sums.size == a.size, sums.size == b.size
  require every i, sum in sums { sum.value() == a[i].value() + b[i].value() * factor }
  claim scaled_value(sums, point) == scaled_value(a, point) + factor * scaled_value(b, point)

  if sums.size > 0 {
    last = sums.size - 1
    values_add(sums[..last], a[..last], b[..last], factor, point)
  }
}

proof fn values_scale(products: [Integer], a: [Integer], factor: Int, point: Point) {
  require products.size == a.size
  require every i, product in products { product.value() == a[i].value() * factor }
  claim scaled_value(products, point) == scaled_value(a, point) * factor

  if a.size > 0 {
    values_scale(products[..a.size - 1], a[..a.size - 1], factor, point)
  }
}

proof fn value_of_shift(zero: Integer, a: [Integer], point: Point) {
  require zero.value() == 0
  claim scaled_value([zero] + a, point) == scaled_value(a, point) * point.top

  if a.size > 0 { value_of_shift(zero, a[..a.size - 1], point) }
}

pub proof fn value_is_derivative_0(a: [Integer], point: Point) {
  claim scaled_derivative(a, 0, point) == scaled_value(a, point)

  if a.size > 0 { value_is_derivative_0(a[..a.size - 1], point) }
}

pub proof fn derivatives_chain(b: [Integer], a: [Integer], factor: Int, order: Int, point: Point) {
  require a.size == b.size + 1, order >= 0
  require every i, each in b { each.value() == (i + 1) * a[i + 1].value() * factor }
  claim scaled_derivative(b, order, point) == scaled_derivative(a, order + 1, point) * factor

  if b.size > order {
    last = b.size - 1
    derivatives_chain(b[..last], a[..b.size], factor, order, point)
    power = point.top.power(last - order)
    prove b[last].value() * falling(last, order) * power
      == a[last + 1].value() * falling(last + 1, order + 1) * power * factor
  }
}

// Two ways of writing one number give the same value.
pub proof fn equal_points_agree(a: [Integer], p: Point, q: Point) {
  require a.size > 0, p.top * q.bottom == q.top * p.bottom
  claim scaled_value(a, p) * big.power(q.bottom, a.size - 1)
    == scaled_value(a, q) * big.power(p.bottom, a.size - 1)

  degree = a.size - 1
  if degree > 0 { equal_points_agree(a[..degree], p, q) }
  equal_powers(p, q, degree)
}

proof fn equal_powers(p: Point, q: Point, exponent: Int) {
  require p.top * q.bottom == q.top * p.bottom
  claim p.top.power(exponent) * big.power(q.bottom, exponent)
    == q.top.power(exponent) * big.power(p.bottom, exponent)

  if exponent > 0 { equal_powers(p, q, exponent - 1) }
}
