type Small = Int where -50 <= it <= 50
type Positive = Int where 1 <= it <= 50

test "arithmetic follows the school rules" (a: Small, b: Positive, c: Small, d: Positive) {
  (x, y) = (ratio(a, b), ratio(c, d))
  expect x.add(y) == ratio(a * d + c * b, b * d)
  expect x.sub(y) == ratio(a * d - c * b, b * d)
  expect x.mul(y) == ratio(a * c, b * d)
  expect x.is_below(y) == (a * d < c * b)
  expect (x == y) == (a * d == c * b)
  if c != 0 { expect x.div(y) == ratio(a * d, b * c) }
}

test "what's written reads back" (top: Int, bottom: Positive) {
  number = ratio(top, bottom)
  expect parse("{number}") == number
  expect parse(number.as_ratio()) == number
}

test "rounding down and up brackets the number" (top: Small, bottom: Positive) {
  (number, places) = (ratio(top, bottom), each(0, 1, 6))
  (low, high) = (number.rounded(places, :floor), number.rounded(places, :ceiling))
  expect not number.is_below(low) and not high.is_below(number)
  expect low == high or high.sub(low) == last_place(places)
  expect parse(number.decimal(places, :ceiling)) == high
}

test "a root is the highest with so many places whose power isn't too large" (
  top: u32,
  bottom: Positive,
) {
  (number, degree, places) = (ratio(top, bottom), each(1, 2, 3), each(0, 3))
  root = number.root(degree, places)
  var power = whole(1), next_power = whole(1)
  for _ in 0..degree {
    power = power.mul(root)
    next_power = next_power.mul(root.add(last_place(places)))
  }

  expect root.rounded(places, :floor) == root
  expect not number.is_below(power) and number.is_below(next_power)
}

expect ratio(6, -4).as_ratio() == "-3/2"

expect [whole(0), whole(100), ratio(-3, 8), ratio(100, 3)].map(number => "{number}")
  == ["0", "100", "-0.375", "100/3"]

expect ratio(2, 3).decimal(3) == "0.667"
expect ratio(-1, 3000).decimal(3) == "0.000"
expect ratio(-1, 3000).decimal(3, :floor) == "-0.001"
expect ratio(5, 2).decimal(0) == "2"
expect parse("+.5") == ratio(1, 2)

expect parse(each("", ".", "-", "--1", "-+1", "1/0", "1/-2", "1.5/2", "1.2.3", "1e3", "1,5"))
  is none
