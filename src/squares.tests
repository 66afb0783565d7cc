import ./polynomial { of }

type Times = Int where 0 <= it <= 5
type Scale = Int where -6 <= it <= 6

test "each factor is left once if it's there an odd number of times" (
  times: [Times; 4],
  scale: Scale,
) {
  factors = [of([0, 1]), of([-1, 3]), of([1, 0, -2]), of([1, 1, 1])]
  var product = of([scale, 0]), expected = of([scale, 0])
  for index, factor in factors {
    for _ in 0..times[index] { product = product.times(factor) }
    if times[index] % 2 == 1 { expected = expected.times(factor) }
  }

  expect without_squares(product) == if scale == 0 { product } else { expected }
}

expect without_squares(of([0])) == of([0])
expect without_squares(of([-4, 8, -4])) == of([-4])
