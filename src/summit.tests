import ./curve { Curve }
import ./fraction { ratio }
import ./helpers { span_between }
import ./polynomial { Polynomial, of }

fn on(from: Int, to: Int, curve: Curve) -> Stretch {
  stretch.whole_piece(span_between(from, to), curve)
}

// top - size * dip, which is at its top wherever the dip is 0.
fn below(top: Fraction, size: Fraction, dip: Polynomial) -> Curve {
  var terms = dip.coefficients.map(each => Fraction(each, whole(1).top).mul(size).neg())
  terms[0] = terms[0].add(top)
  Curve(terms)
}

fn squared(factor: Polynomial) -> Polynomial { factor.times(factor) }

fn highest_angle(stretches: [Stretch], places: Size) -> Text {
  search = Search { stretches, edges: [:high], tolerance: last_place(places) }
  "{search.peak_angle(search.farthest())}"
}

type Seventh = Int where 0 <= it <= 7
type Places = Int where 0 <= it <= 30

test "a peak has its own angle, however flat or small it is, and whatever its height" (
  seventh: Seventh,
  top: i8,
  smallness: Places,
  places: Places,
) {
  var dip = squared(of([-seventh, 7]))
  for _ in 0..each(0, 2) { dip = squared(dip) }
  curve = below(whole(top), last_place(smallness), dip)
  expected = wrapped(ratio(300 * 7 + 100 * seventh, 7)).rounded(3, :half_even)
  expect highest_angle([on(300, 40, curve)], places) == "{expected}"
}

test "a joint on the way up isn't the peak, however close it gets" {
  // The pieces meet at 30, and are one curve, which peaks at 40.
  (top, size) = (whole(each(0, 5)), last_place(40))
  before = on(0, 30, below(top, size, squared(of([-4, 3]))))
  after = on(30, 60, below(top, size, squared(of([-1, 3]))))
  expect highest_angle([before, after], 3) == "40"
}

test "a stretch that stops just short of a peak is highest at its end" {
  whole_curve = on(0, 90, below(whole(1), last_place(40), squared(of([-1, 3]))))
  expect highest_angle([Stretch { ..whole_curve, to: ratio(33, 100) }], 3) == "29.7"
  expect highest_angle([Stretch { ..whole_curve, from: ratio(34, 100) }], 3) == "30.6"
}

test "of two small peaks, one that's higher by a billionth is chosen, in either order" {
  (top, dip) = (last_place(20), squared(of([-1, 3])))
  lower = on(0, 90, below(top, top, dip))
  higher = on(90, 180, below(top.add(last_place(29)), top, squared(of([-1, 0, 2]))))
  expect highest_angle([lower, higher], 3) == "153.64"
  expect highest_angle([higher, lower], 3) == "153.64"
}

test "peaks that are exactly 0 tie with each other, and with nothing that's lower" {
  // It's 0 at u = 1/3 and at the root of 1/2, and halving finds neither.
  twice = on(0, 90, below(whole(0), whole(1), squared(of([-1, 3]).times(of([-1, 0, 2])))))
  lower = on(90, 180, below(last_place(50).neg(), whole(1), squared(of([-1, 2]))))
  expect highest_angle([lower, twice], 3) is "30" | "63.64"
}

test "of peaks that tie, the one that's nearest to the sample is chosen" {
  curve = below(whole(1), whole(1), squared(of([-1, 3])))
  stretches = [on(0, 90, curve), on(180, 270, curve)]
  search = Search { stretches, edges: [:high], tolerance: last_place(3) }
  for (sample_angle, expected) in [(0, 30), (180, 210), (359, 30)] {
    sample = Reach { edge: :high, value: whole(0), angle: whole(sample_angle) }
    expect search.peak_angle(sample) == whole(expected)
  }
}

test "of samples that go equally far, the earliest stretch's is kept, and then the first edge's" {
  (rising, falling) = (Curve([whole(-1), whole(2)]), Curve([whole(1), whole(-2)]))
  stretches = [on(0, 90, rising), on(180, 270, falling)]
  upward = Search { stretches, edges: [:high, :low], tolerance: last_place(3) }
  downward = Search { stretches, edges: [:low, :high], tolerance: last_place(3) }
  expect upward.farthest() == Reach { edge: :high, value: whole(1), angle: whole(90) }
  expect downward.farthest() == Reach { edge: :low, value: whole(-1), angle: whole(0) }
}
