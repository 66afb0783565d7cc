expect of([1, 2, 3]).evaluate(Integer.from_int(1), Integer.from_int(2)).to_int() == 11
expect of([1, 2]).plus(of([3, -1]), Integer.from_int(2)) == of([7, 0])
expect of([1, 1]).times(of([-1, 1, 0])) == of([-1, 0, 1, 0])

// With (1 + u) / 2 in place of u, u^2 - 1 becomes ((1 + u)^2 - 4) / 4.
expect of([-1, 0, 1]).substitute(of([1, 1]), of([2, 0])) == of([-3, 2, 1])
