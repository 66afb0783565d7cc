import big { Integer }
import ./polynomial { of }

type Twelfth = Int where -1 <= it <= 13
type Roots = List<Twelfth> where it.size <= 8

test "the crossings are the inner roots that occur an odd number of times" (roots: Roots) {
  var product = of([1, 0, 1])
  for root in roots { product = product.times(of([-root, 12])) }

  var expected = List<Int>()
  for twelfth in 1..12 {
    if roots.count(root => root == twelfth) % 2 == 1 { expected.push(twelfth) }
  }

  var found = crossings(product)
  expect found.size == expected.size
  for index, twelfth in expected {
    edit crossing = found[index]
    crossing.narrow_to(ratio(1, 1000))
    root = ratio(twelfth, 12)
    expect not root.is_below(crossing.low) and not crossing.high.is_below(root)
    expect crossing.sign_before
      == if roots.count(each => each >= twelfth) % 2 == 0 { 1 } else { -1 }
  }
}

type Sixteenth = Int where 0 <= it <= 16

test "part of the way has the same brackets, for each crossing inside it" (
  roots: Roots,
  ends: (Sixteenth, Sixteenth),
) {
  var product = of([1, 0, 1])
  for root in roots { product = product.times(of([-root, 12])) }
  (from, to) = (ratio(min(ends.0, ends.1), 16), ratio(max(ends.0, ends.1), 16))

  (found, all) = (crossings(product, from, to), crossings(product))
  expect found.all(each => all.any(other => each.low == other.low and each.high == other.high))
  for twelfth in 1..12 {
    root = ratio(twelfth, 12)
    if roots.count(each => each == twelfth) % 2 == 1 and from.is_below(root) and root.is_below(to) {
      expect found.any(each => not root.is_below(each.low) and not each.high.is_below(root))
    }
  }

  expect found.all(each => from.is_below(each.high) and each.low.is_below(to))
}

test "an irrational root is narrowed as far as it's asked to be" {
  var found = crossings(of([-1, 0, 2]))
  found[0].narrow_to(fraction.last_place(30))
  expect found.map(crossing => crossing.middle().decimal(20)) == ["0.70710678118654752440"]
}

test "roots that almost coincide are told apart" {
  square = of([-1, 0, 2]).times(of([-1, 0, 2])).scaled(Integer.from_int(10).pow(80))
  expect crossings(square.plus(polynomial.one(4), Integer.from_int(-1))).size == 2
  expect crossings(square).is_empty()
}

expect crossings(of([0, 0])).is_empty()
