// Takes the repeated roots out of a polynomial. Halving an interval never settles what happens at
// a repeated root, and a motion that just touches its limit has one.
import big { Integer, Nat }
import ./fraction { exact_quotient }
import ./polynomial { Point, Polynomial }

// Divides by the largest square. What's left has the same sign, except where the square is zero,
// and unless it's zero everywhere, it changes sign at each of its roots.
pub fn without_squares(given: Polynomial) -> Polynomial {
  claim every point: Point {
    if result.at(point) >= 0 { given.at(point) >= 0 }
  }

  root = root_of_largest_square(trimmed(given))
  square = root.times(root)
  rest = quotient(given, square)

  // The claim rests on this check, and not on the search for the square.
  if square.times(rest) != given { panic("the square is a factor") }
  rest
}

// A factor that's in `given` m times is in `repeated` m - 1 times, and so in the result
// m - 1 - (m - 1) / 2 times, which is m / 2.
fn root_of_largest_square(given: Polynomial) -> Polynomial {
  if given.degree() < 2 { return polynomial.of([1]) }
  repeated = common_factor(given, given.derivative())
  quotient(repeated, root_of_largest_square(repeated))
}

// Euclid's algorithm. Neither argument's last coefficient is zero.
fn common_factor(first: Polynomial, second: Polynomial) -> Polynomial {
  var larger = primitive(first), smaller = primitive(second)
  loop {
    rest = scaled_remainder(larger, smaller)
    if rest.is_zero() { return smaller }
    larger = replace(edit smaller, primitive(rest))
  }
}

// A multiple of the remainder, chosen so that no step needs a fraction.
fn scaled_remainder(dividend: Polynomial, divisor: Polynomial) -> Polynomial {
  var rest = copy dividend
  while rest.degree() >= divisor.degree() and not rest.is_zero() {
    (factor, offset) = (leading(rest), rest.degree() - divisor.degree())
    var coefficients = rest.scaled(leading(divisor)).coefficients
    subtract(edit coefficients[offset..], divisor, factor)
    rest = trimmed(Polynomial { coefficients })
  }

  rest
}

// Divides by a factor whose coefficients have no common divisor, which leaves whole numbers.
fn quotient(dividend: Polynomial, factor: Polynomial) -> Polynomial {
  var rest = copy dividend.coefficients, digits = List<Integer>()
  for offset in reverse 0..=dividend.degree() - factor.degree() {
    digit = exact_quotient(rest[offset + factor.degree()], leading(factor))
    subtract(edit rest[offset..], factor, digit)
    digits.push(digit)
  }

  Polynomial { coefficients: digits.reversed() }
}

fn subtract(edit coefficients: [Integer], other: Polynomial, times: Integer) {
  for index, coefficient in other.coefficients {
    coefficients[index] = coefficients[index].sub(coefficient.mul(times))
  }
}

// Divides out the coefficients' greatest common divisor. They can't all be zero.
fn primitive(given: Polynomial) -> Polynomial {
  var common = Nat.zero()
  for coefficient in given.coefficients { common = common.gcd(coefficient.magnitude) }
  divisor = common.to_integer()
  Polynomial { coefficients: given.coefficients.map(each => exact_quotient(each, divisor)) }
}

fn trimmed(given: Polynomial) -> Polynomial {
  degree = given.coefficients.find_last_where(coefficient => not coefficient.is_zero()) else 0
  Polynomial { coefficients: copy given.coefficients[..degree + 1] }
}

fn leading(given: Polynomial) -> Integer { given.coefficients[given.degree()] }
