import ./fraction { last_place, ratio }
import ./helpers { lopsided }
import ./summit { Search }

type Twelfth = Int where 0 <= it <= 12

test "a stretch may touch its highest and lowest values, and goes past any nearer limit" (
  a: Twelfth,
  b: Twelfth,
) {
  (from, to) = (min(a, b), max(a, b))
  stretches = [lopsided(ratio(from, 12), ratio(to, 12))]
  stretch = stretches[0]

  // The curve turns only at twelfths.
  values = List.filled_by(to - from + 1, step => stretch.curve.at(ratio(from + step, 12)))
  for edge in Edge.all {
    extreme = values.first_where(x => values.all(y => y.compare(x) != edge.outward))
      else panic("one is the farthest")
    nearer = extreme.sub(last_place(30).mul(whole(edge.outward)))
    expect not stretch.goes_past(edge, extreme)
    expect stretch.goes_past(edge, nearer)
    search = Search { stretches, edges: [edge], tolerance: last_place(9) }
    expect search.farthest().value.sub(extreme).abs().is_below(last_place(9))
  }
}
