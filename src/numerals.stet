// What a written number stands for. Claims use this to speak of the text that's read and printed.
import big
import ./rational { Rational }

// Reads a number such as 12, -0.375 or 100/3. A decimal's bottom is its power of ten.
pub spec fn value(text: [u8]) -> Rational? {
  opaque
  if text.first() == '-' { return (try unsigned(text[1..])).negated() }
  unsigned(if text.first() == '+' { text[1..] } else { text })
}

pub spec fn unsigned(text: [u8]) -> Rational? {
  if text.cut('/') is (top, some(bottom)) {
    divisor = try whole_number(bottom)
    if divisor <= 0 { return none }
    return Rational { top: try whole_number(top), bottom: divisor }
  }

  if text.cut('.') is (units, some(decimals)) {
    return Rational {
      top: try whole_number(units + decimals),
      bottom: big.power(10, decimals.size),
    }
  }

  rational.of(try whole_number(text))
}

pub spec fn whole_number(digits: [u8]) -> Int? {
  if digits.size > 0 and are_digits(digits) { value_of_digits(digits, 10) } else { none }
}

pub spec fn are_digits(text: [u8]) -> Bool {
  every byte in text { '0' <= byte <= '9' }
}

pub spec fn signed(is_negative: Bool, text: [u8]) -> [u8] {
  if is_negative { ['-'] + text } else { text }
}

pub proof fn sign_reads_back(is_negative: Bool, text: [u8], size: Rational) {
  require unsigned(text) == size, text.size > 0, '0' <= text[0] <= '9'
  claim value(signed(is_negative, text)) == if is_negative { size.negated() } else { size }
}

pub proof fn whole_reads_back(digits: [u8], number: Int) {
  require whole_number(digits) == number
  claim unsigned(digits) == rational.of(number)
}

pub proof fn ratio_reads_back(top: [u8], bottom: [u8], number: Rational) {
  require whole_number(top) == number.top, whole_number(bottom) == number.bottom
  claim unsigned(top + ['/'] + bottom) == number
}

pub proof fn point_reads_back(digits: [u8], point: Int, number: Int) {
  require whole_number(digits) == number, 0 <= point <= digits.size

  spec text = digits[..point] + ['.'] + digits[point..]
  claim unsigned(text) == Rational { top: number, bottom: big.power(10, digits.size - point) }
}

pub proof fn padding_reads_back(number: Int, width: Int) {
  require number >= 0

  spec padded = decimal(number).pad_start(width, '0')
  claim whole_number(decimal(number)) == number
  claim whole_number(padded) == number

  zeros_add_nothing(width - decimal(number).char_count(), decimal(number))
}

proof fn zeros_add_nothing(count: Int, digits: [u8]) {
  decreases digits.size + max(count, 0)
  claim value_of_digits(repeated_byte('0', count) + digits, 10) == value_of_digits(digits, 10)

  if digits.size > 0 {
    zeros_add_nothing(count, digits[..digits.size - 1])
  } else if count > 0 {
    zeros_add_nothing(count - 1, digits)
  }
}
