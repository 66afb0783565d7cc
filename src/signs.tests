import ./polynomial { of }

expect is_never_negative(of([0]))
expect is_never_negative(of([0, 1, -1]))
expect not is_never_negative(of([-1]))

test "touching zero at an irrational point is allowed, and the least dip below it isn't" {
  touching = of([-1, 0, 2]).times(of([-1, 0, 2])).scaled(Integer.from_int(10).pow(60))
  nudge = of([1, 0, 0, 0, 0])
  expect is_never_negative(touching)
  expect is_never_negative(touching.plus(nudge, Integer.from_int(1)))
  expect not is_never_negative(touching.plus(nudge, Integer.from_int(-1)))
}

type Sixth = Int where -1 <= it <= 7
type Roots = List<Sixth> where it.size <= 8

test "a product of known roots is judged as its signs between them say" (
  roots: Roots,
  is_flipped: Bool,
) {
  sign = if is_flipped { -1 } else { 1 }
  var product = of([sign])
  for root in roots { product = product.times(of([-root, 6])) }

  expected = every gap in 0..6 { (roots.count(root => root > gap) % 2 == 1) == is_flipped }
  expect is_never_negative(product) == expected
}
