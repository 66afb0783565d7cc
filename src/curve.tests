import ./fraction { ratio, whole }

type Small = Int where -9 <= it <= 9
type Positive = Int where 1 <= it <= 9
type Ratios = List<(Small, Positive)> where it.size > 0

test "a curve keeps its coefficients, and adds up their terms" (
  given: Ratios,
  u: (Small, Positive),
) {
  coefficients = given.map(((top, bottom)) => ratio(top, bottom))
  var total = whole(0), power = whole(1)
  for coefficient in coefficients {
    total = total.add(coefficient.mul(power))
    power = power.mul(ratio(u.0, u.1))
  }

  expect Curve(coefficients).coefficients() == coefficients
  expect Curve(coefficients).at(ratio(u.0, u.1)) == total
}

test "the 3-4-5 rise is fastest in its middle, at 15/8 of its mean speed" {
  lift = Curve([0, 0, 0, 10, -15, 6].map(number => whole(number)))
  expect lift.rate(ratio(3, 2)).at(ratio(1, 2)) == ratio(15, 8).div(ratio(3, 2))
  expect lift.rate(ratio(3, 2)).rate(ratio(3, 2)).at(ratio(1, 2)) == whole(0)
}

expect Curve([whole(7)]).rate(whole(90)).coefficients() == [whole(0)]

test "played backward, a curve has at u the value that it had at 1 - u" (
  given: Ratios,
  u: (Small, Positive),
) {
  forward = Curve(given.map(((top, bottom)) => ratio(top, bottom)))
  expect forward.backward().at(ratio(u.0, u.1)) == forward.at(ratio(u.1 - u.0, u.1))
  expect forward.backward().backward() == forward
}
