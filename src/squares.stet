// Takes the repeated roots out of a polynomial. Halving an interval never settles what happens at
// a repeated root, and a motion that just touches its limit has one.
import big { Integer, Nat }
import ./fraction { exact_quotient }
import ./polynomial { Point, Polynomial }

// Divides by the largest square. What's left has the same sign, except where the square is zero,
// and unless it's zero everywhere, it changes sign at each of its roots.
pub fn without_squares(given: Polynomial) -> Polynomial {
  claim every point: Point {
    if result.at(point) >= 0 { given.at(point) >= 0 }
  }

  root = root_of_largest_square(trimmed(given))
  square = root.times(root)
  rest = quotient(given, square) else panic("the square is a factor")

  // The claim rests on this check, and not on the search for the square.
  if square.times(rest) != given { panic("the square is a factor") }
  rest
}

// A factor that's in `given` m times is in `repeated` m - 1 times, and so in the result
// m - 1 - (m - 1) / 2 times, which is m / 2.
fn root_of_largest_square(given: Polynomial) -> Polynomial {
  if given.degree() < 2 { return polynomial.of([1]) }
  repeated = common_factor(given, given.derivative())
  quotient(repeated, root_of_largest_square(repeated)) else panic("that's a factor")
}

// The greatest common factor of two polynomials that aren't zero.
//
// Euclid's algorithm would make long coefficients longer at every step. So this takes the greatest
// common divisor of their values at a large base, and reads its digits as coefficients. If those
// make a common factor, it's the greatest, so long as the base is over twice the size of any root.
// And with a large enough base, they do (the heuristic GCD of Char, Geddes and Gonnet).
pub fn common_factor(first: Polynomial, second: Polynomial) -> Polynomial {
  (a, b) = (primitive(trimmed(first)), primitive(trimmed(second)))
  one = Integer.from_int(1)

  // A root's size is at most 1 more than the largest coefficient's over the last one's (Cauchy).
  longest = a.coefficients.map(each => each.magnitude.bit_length()).max() else panic("there's one")
  var base = one.shl(longest - leading(a).magnitude.bit_length() + 3)
  loop {
    divisor = a.evaluate(base, one).magnitude.gcd(b.evaluate(base, one).magnitude)
    factor = primitive(from_digits(divisor.to_integer(), base))
    if quotient(a, factor) is not none and quotient(b, factor) is not none { return factor }
    base = base.mul(base)
  }
}

// The polynomial that has this value at `base`, with no coefficient larger than half of that.
fn from_digits(take value: Integer, base: Integer) -> Polynomial {
  var coefficients = List<Integer>()
  while not value.is_zero() {
    higher = value.div_rounded(base, :half_even) else panic("a base is never zero")
    coefficients.push(value.sub(higher.mul(base)))
    value = higher
  }

  Polynomial { coefficients }
}

// It's none unless the divisor goes in exactly, with whole coefficients.
fn quotient(dividend: Polynomial, divisor: Polynomial) -> Polynomial? {
  var rest = copy dividend.coefficients, digits = List<Integer>()
  for offset in reverse 0..=dividend.degree() - divisor.degree() {
    division = rest[offset + divisor.degree()].div_rem_truncated(leading(divisor))
      else panic("a divisor's last coefficient isn't zero")
    subtract(edit rest[offset..], divisor, division.quotient)
    digits.push(division.quotient)
  }

  if rest.any(each => not each.is_zero()) { return none }
  Polynomial { coefficients: digits.reversed() }
}

fn subtract(edit coefficients: [Integer], other: Polynomial, times: Integer) {
  for index, coefficient in other.coefficients {
    coefficients[index] = coefficients[index].sub(coefficient.mul(times))
  }
}

// Divides out the coefficients' greatest common divisor. They can't all be zero.
fn primitive(given: Polynomial) -> Polynomial {
  var common = Nat.zero()
  for coefficient in given.coefficients { common = common.gcd(coefficient.magnitude) }
  divisor = common.to_integer()
  Polynomial { coefficients: given.coefficients.map(each => exact_quotient(each, divisor)) }
}

fn trimmed(given: Polynomial) -> Polynomial {
  degree = given.coefficients.find_last_where(coefficient => not coefficient.is_zero()) else 0
  Polynomial { coefficients: copy given.coefficients[..degree + 1] }
}

fn leading(given: Polynomial) -> Integer { given.coefficients[given.degree()] }
