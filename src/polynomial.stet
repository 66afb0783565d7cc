// Polynomials with whole coefficients.
import big { Integer }

// The constant comes first. The last coefficients may be zero, and still count toward `degree`.
pub data Polynomial { coefficients: List<Integer> } where coefficients.size > 0

// The number top / bottom. Claims range over these, which have no limit on their size.
pub spec data Point { top: Int, bottom: Int }

// The sum of coefficients[i] * top^i * bottom^(degree - i). That's the polynomial's value at
// top / bottom, times bottom^degree, which keeps its sign and lets claims stay in whole numbers.
pub spec fn scaled_value(coefficients: [Integer], top: Int, bottom: Int) -> Int {
  last = coefficients.last() else return 0
  degree = coefficients.size - 1
  scaled_value(coefficients[..degree], top, bottom) * bottom + last.value() * top.power(degree)
}

pub spec fn Polynomial.at(self, top: Int, bottom: Int) -> Int {
  scaled_value(@coefficients, top, bottom)
}

pub fn of(coefficients: [Int]) -> Polynomial {
  require coefficients.size > 0

  Polynomial { coefficients: coefficients.map(number => Integer.from_int(number)) }
}

pub fn Polynomial.degree(self) -> Size { @coefficients.size - 1 }

// Returns the value at top / bottom, times bottom^degree.
pub fn Polynomial.evaluate(self, top: Integer, bottom: Integer) -> Integer {
  claim result.value() == @at(top.value(), bottom.value())

  var total = Integer.from_int(0), power = Integer.from_int(1)
  for index, coefficient in @coefficients {
    invariant total.value() == scaled_value(@coefficients[..index], top.value(), bottom.value())
    invariant power.value() == top.value().power(index)

    total = total.mul(bottom).add(coefficient.mul(power))
    power = power.mul(top)
  }

  total
}

pub fn Polynomial.scaled(self, factor: Integer) -> Polynomial {
  claim result.degree() == @degree()
  claim every i, coefficient in @coefficients {
    result.coefficients[i].value() == coefficient.value() * factor.value()
  }

  Polynomial { coefficients: @coefficients.map(coefficient => coefficient.mul(factor)) }
}

pub fn Polynomial.derivative(self) -> Polynomial {
  claim result.degree() == max(@degree() - 1, 0)
  claim if @degree() == 0 { result.coefficients[0].value() == 0 }
  claim every i in 0..@degree() {
    result.coefficients[i].value() == (i + 1) * @coefficients[i + 1].value()
  }

  if @degree() == 0 { return of([0]) }
  Polynomial { coefficients: List.filled_by(@degree(), i => @coefficients[i + 1].mul_int(i + 1)) }
}
