import ./fraction { ratio, whole }
import ./helpers { lopsided }

test "the worst place is looked for on every stretch, and nowhere between them" {
  stretches = [lopsided(whole(0), ratio(1, 9)), lopsided(ratio(1, 2), whole(1))]
  expect describe_both(stretches, whole(0), whole(2))
    == ["goes above 2, and reaches 3.375 near 345 degrees"]
}
