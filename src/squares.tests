import ./polynomial { of }

type Times = Int where 0 <= it <= 5
type Scale = Int where -6 <= it <= 6

test "each factor is left once if it's there an odd number of times" (
  times: [Times; 4],
  scale: Scale,
) {
  factors = [of([0, 1]), of([-1, 3]), of([1, 0, -2]), of([1, 1, 1])]
  var product = of([scale, 0]), expected = of([scale, 0])
  for index, factor in factors {
    for _ in 0..times[index] { product = product.times(factor) }
    if times[index] % 2 == 1 { expected = expected.times(factor) }
  }

  expect without_squares(product) == if scale == 0 { product } else { expected }
}

expect without_squares(of([0])) == of([0])
expect without_squares(of([-4, 8, -4])) == of([-4])

type Coefficients = List<Int> where it.size <= 3

// By Eisenstein's rule for the prime 2, it has no factor but itself.
fn irreducible(middle: Coefficients, last: Int) -> Polynomial {
  evens = middle.map(each => Integer.from_int(each).mul_int(2))
  odd = Integer.from_int(last).mul_int(2).add_int(1).abs()
  Polynomial { coefficients: [Integer.from_int(2)] + evens + [odd] }
}

test "so is a factor with long coefficients, or with huge or tiny roots" (
  drawn: [(Coefficients, Int, Times); 3],
) {
  var product = of([1]), expected = of([1]), seen = List<Polynomial>()
  for (middle, last, times) in drawn {
    factor = irreducible(middle, last)
    if seen.has(factor) { continue }
    for _ in 0..times { product = product.times(factor) }
    if times % 2 == 1 { expected = expected.times(factor) }
    seen.push(factor)
  }

  expect without_squares(product) == expected
}
