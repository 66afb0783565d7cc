import ./fraction { last_place, ratio }
import ./helpers { span_between }

// 27 u (1 - u)^2 rises to exactly 4 at u = 1/3, and falls back to 0.
fn lopsided(from: Fraction, to: Fraction) -> Stretch {
  curve = Curve([0, 27, -54, 27].map(number => whole(number)))
  Stretch { span: span_between(300, 30), curve, from, to }
}

type Twelfth = Int where 0 <= it <= 12

test "a stretch may touch its highest and lowest values, and goes past any nearer limit" (
  a: Twelfth,
  b: Twelfth,
) {
  (from, to) = (min(a, b), max(a, b))
  stretch = lopsided(ratio(from, 12), ratio(to, 12))

  // The curve turns only at twelfths.
  values = List.filled_by(to - from + 1, step => stretch.curve.at(ratio(from + step, 12)))
  for edge in Edge.all {
    extreme = values.first_where(x => values.all(y => y.compare(x) != edge.outward))
      else panic("one is the farthest")
    nearer = extreme.sub(last_place(30).mul(whole(edge.outward)))
    expect not stretch.goes_past(edge, extreme)
    expect stretch.goes_past(edge, nearer)
    expect farthest([stretch], edge, last_place(9)).value.sub(extreme).abs().is_below(last_place(9))
  }
}

test "the worst place is looked for on every stretch, and nowhere between them" {
  stretches = [lopsided(whole(0), ratio(1, 9)), lopsided(ratio(1, 2), whole(1))]
  expect describe_excess(stretches, :high, whole(2))
    == "goes above 2, and reaches 3.375 near 345 degrees"
}
