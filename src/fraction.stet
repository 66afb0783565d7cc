// Exact fractions of any size. Nothing in this program is a float.
import big { Integer, Nat }
import ./numerals
import ./rational { Rational }

// It's kept in lowest terms, so `==` compares values.
pub type Fraction { pub readonly top: Integer, pub readonly bottom: Integer }
  claim @bottom.value() > 0

pub spec fn Fraction.value(self) -> Rational {
  Rational { top: @top.value(), bottom: @bottom.value() }
}

// Whether this is the number `top / bottom`.
pub spec fn Fraction.is_ratio(self, top: Int, bottom: Int) -> Bool {
  @top.value() * bottom == top * @bottom.value()
}

// Divides by a number that's known to be a factor.
pub fn exact_quotient(dividend: Integer, factor: Integer) -> Integer {
  claim result.value() * factor.value() == dividend.value()

  division = dividend.div_rem_truncated(factor) else panic("a factor is never zero")
  if not division.remainder.is_zero() { panic("a factor leaves no remainder") }
  division.quotient
}

pub fn Fraction.new(top: Integer, bottom: Integer) -> Fraction {
  require not bottom.is_zero()
  claim result.is_ratio(top.value(), bottom.value())

  common = Integer.from_sign_and_magnitude(bottom.negative, top.magnitude.gcd(bottom.magnitude))
  Fraction { top: exact_quotient(top, common), bottom: exact_quotient(bottom, common) }
}

pub fn whole(number: Int) -> Fraction {
  claim result.top.value() == number and result.bottom.value() == 1

  Fraction { top: Integer.from_int(number), bottom: Integer.from_int(1) }
}

pub fn ratio(top: Int, bottom: Int) -> Fraction {
  require bottom != 0

  Fraction(Integer.from_int(top), Integer.from_int(bottom))
}

pub fn Fraction.is_zero(self) -> Bool { @top.is_zero() }

pub fn Fraction.sign(self) -> Int { @top.sign() }

pub fn Fraction.neg(self) -> Fraction {
  claim result.top.value() == -@top.value() and result.bottom == @bottom

  Fraction { top: @top.neg(), bottom: @bottom }
}

pub fn Fraction.abs(self) -> Fraction { Fraction { top: @top.abs(), bottom: @bottom } }

pub fn Fraction.add(self, other: Fraction) -> Fraction {
  claim result.value().equals(@value().plus(other.value()))

  Fraction(@top.mul(other.bottom).add(other.top.mul(@bottom)), @bottom.mul(other.bottom))
}

pub fn Fraction.sub(self, other: Fraction) -> Fraction {
  claim result.value().equals(@value().minus(other.value()))

  @add(other.neg())
}

pub fn Fraction.mul(self, other: Fraction) -> Fraction {
  claim result.value().equals(@value().times(other.value()))

  Fraction(@top.mul(other.top), @bottom.mul(other.bottom))
}

pub fn Fraction.div(self, divisor: Fraction) -> Fraction {
  require not divisor.is_zero()
  claim if divisor.sign() > 0 { result.value().equals(@value().over(divisor.value())) }

  Fraction(@top.mul(divisor.bottom), @bottom.mul(divisor.top))
}

pub fn Fraction.is_below(self, other: Fraction) -> Bool {
  claim result == @value().is_below(other.value())

  @top.mul(other.bottom).compare(other.top.mul(@bottom)) < 0
}

// Returns -1, 0 or 1.
pub fn Fraction.compare(self, other: Fraction) -> Int {
  if @is_below(other) { -1 } else if other.is_below(self) { 1 } else { 0 }
}

// The same as `==`, but proofs can use it either way, since they don't know of lowest terms.
pub fn Fraction.equals(self, other: Fraction) -> Bool {
  claim result == @value().equals(other.value())

  not @is_below(other) and not other.is_below(self)
}

fn power_of_ten(exponent: Size) -> Integer { Integer.from_int(10).pow(exponent) }

// One unit in the last of this many decimal places.
pub fn last_place(places: Size) -> Fraction { Fraction(Integer.from_int(1), power_of_ten(places)) }

fn Fraction.units(self, places: Size, rounding: Round) -> Integer {
  @top.mul(power_of_ten(places)).div_rounded(@bottom, rounding) else panic("the bottom is positive")
}

pub fn Fraction.rounded(self, places: Size, rounding: Round) -> Fraction {
  claim if rounding is :floor { result.value().is_at_most(@value()) }
  claim if rounding is :ceiling { @value().is_at_most(result.value()) }

  units = @units(places, rounding)
  rounded = Fraction(units, power_of_ten(places))
  proof {
    in_units = Rational { top: units.value(), bottom: big.power(10, places) }
    rational.rounding_has_a_side(in_units, @value(), places, rounding)
  }

  rounded
}

// The square root, the cube root and so on, rounded down to this many decimal places.
pub fn Fraction.root(self, degree: Size, places: Size) -> Fraction {
  require @sign() >= 0, degree > 0

  power = @units(places * degree, :floor)
  var units = Integer.from_int(0)
  for bit in reverse 0..=power.magnitude.bit_length() / degree {
    larger = units.add(Integer.from_int(1).shl(bit))
    if larger.pow(degree).compare(power) <= 0 { units = larger }
  }

  Fraction(units, power_of_ten(places))
}

// Writes exactly this many decimal places.
pub fn Fraction.decimal(self, places: Size, rounding: Round = :half_even) -> Text {
  claim numerals.value(result) is some(shown) and shown.is_rounding_of(@value(), places, rounding)

  units = @units(places, rounding)
  sign = if units.negative { "-" } else { "" }
  digits = units.magnitude.decimal().pad_start(places + 1, '0')
  point = digits.size - places
  proof {
    size = units.magnitude.value()
    numerals.padding_reads_back(size, places + 1)
    if places == 0 {
      numerals.whole_reads_back(digits, size)
    } else {
      numerals.point_reads_back(digits, point, size)
    }
  }

  if places == 0 { "{sign}{digits}" } else { "{sign}{digits[..point]}.{digits[point..]}" }
}

// Writes a whole number, or one such as -5/8.
pub fn Fraction.as_ratio(self) -> Text {
  claim numerals.value(result) == @value() by {
    (top, bottom) = (@top.magnitude.value(), @bottom.value())
    numerals.sign_reads_back(@top.negative, decimal(top), rational.of(top))
    numerals.ratio_reads_back(decimal(top), decimal(bottom), Rational { top, bottom })
  }

  if @bottom.to_int() == 1 { "{@top}" } else { "{@top}/{@bottom}" }
}

pub Fraction is Shown {
  // Writes the number exactly: as a decimal if that ends, and otherwise as a ratio.
  fn text(self) -> Text {
    // A bottom that's made of twos and fives has no more of either than it has bits.
    places = @bottom.magnitude.bit_length()
    if @rounded(places, :floor) != self { return @as_ratio() }
    @decimal(places).trim_end_chars("0").trim_suffix(".")
  }
}

pub Fraction is FromText {
  misfit = "must be a number such as 12, 0.375 or 100/3"

  fn read(text: Str) -> Fraction? { parse(text) }
}

// Reads a number such as 12, -0.375 or 100/3.
pub fn parse(text: Str) -> Fraction? {
  claim is_reading(result, numerals.value(text))

  if text.strip_prefix("-") is some(rest) { return parse_unsigned(rest).map(size => size.neg()) }
  parse_unsigned(text.trim_prefix("+"))
}

spec fn is_reading(number: Fraction?, written: Rational?) -> Bool {
  some(meant) = written else return number is none
  number is some(found) and found.value().equals(meant)
}

fn parse_unsigned(text: Str) -> Fraction? {
  claim is_reading(result, numerals.unsigned(text))

  if text.cut('/') is (top, some(bottom)) {
    divisor = try parse_digits(bottom)
    if divisor.is_zero() { return none }
    return Fraction(try parse_digits(top), divisor)
  }

  (units, after_point) = text.cut('.')
  decimals = after_point else ""
  Fraction(try parse_digits("{units}{decimals}"), power_of_ten(decimals.size))
}

fn parse_digits(digits: Str) -> Integer? {
  claim result?.value() == numerals.whole_number(digits)

  Nat.parse_decimal(digits, max_digits: digits.size).map(number => number.to_integer())
}
