// Guaranteed bounds on the pusher's speed, acceleration and jerk.
import ./cam { Cam }
import ./curve { per_second }
import ./fraction { Fraction, last_place, whole }
import ./motion
import ./rational { Rational }
import ./samples
import ./statement { Quantity, Rpm }
import ./stretch { Stretch }
import ./summit { Search }

// The peak is at least `reached`, and at most `bound`. Its angle is rounded to three places.
pub data Peak { bound: Fraction, reached: Fraction, angle: Fraction }

// The bound is the lowest number with this many decimal places that holds on every piece.
pub fn peak(cam: Cam, quantity: Quantity, places: Size) -> Peak {
  claim is_bound(result.bound.value(), cam, quantity)

  stretches = List.filled_by(
    cam.lifts.size,
    index => stretch.whole_piece(cam.design.pieces[index].span, cam.curve(index, quantity)),
  )

  // With the high edge first, an upward peak is named before an equal downward one on its piece.
  search = Search { stretches, edges: [:high, :low], tolerance: samples.tolerance_for(places) }
  var sample = search.farthest()
  reached = sample.height()

  // A quantity that's 0 all around is named at 0, even if no piece starts there.
  if reached.is_zero() { sample.angle = whole(0) }

  // The sample only proposes a bound. It's close enough that the bound is raised once at most.
  var bound = reached.rounded(places, :ceiling)
  while stretches.any(each => exceeds(each, bound)) { bound = bound.add(last_place(places)) }

  Peak { bound, reached, angle: search.peak_angle(sample) }
}

// Whether the quantity never exceeds the bound, in either direction.
pub spec fn is_bound(bound: Rational, cam: Cam, quantity: Quantity) -> Bool {
  cam.stays_within(quantity, bound.negated(), bound)
}

fn exceeds(piece: Stretch, bound: Fraction) -> Bool {
  claim result or every u: Rational {
    if piece.has(u) {
      piece.curve.value(u).is_between(bound.value().negated(), bound.value())
    }
  }

  piece.goes_past(:high, bound) or piece.goes_past(:low, bound.neg())
}

// The narrowest range with this many decimal places that has all of a piece's values, per second.
pub fn range(
  cam: Cam,
  piece: Size,
  quantity: Quantity,
  rpm: Rpm,
  places: Size,
) -> (Fraction, Fraction) {
  require piece < cam.lifts.size
  claim is_range(result.0.value(), result.1.value(), cam, piece, quantity, rpm)

  // As for a peak, the samples only propose each end.
  curve = cam.curve(piece, quantity).per_second(quantity.order, rpm)
  (lowest, highest) = samples.extremes(curve, samples.tolerance_for(places))
  values = stretch.whole_piece(cam.design.pieces[piece].span, curve)
  var low = lowest.value.rounded(places, :floor), high = highest.value.rounded(places, :ceiling)
  while values.goes_past(:low, low) { low = low.sub(last_place(places)) }
  while values.goes_past(:high, high) { high = high.add(last_place(places)) }
  (low, high)
}

// Whether the quantity, per second, is from `low` to `high` all the way across the piece.
pub spec fn is_range(
  low: Rational,
  high: Rational,
  cam: Cam,
  piece: Int,
  quantity: Quantity,
  rpm: Rpm,
) -> Bool {
  require 0 <= piece < cam.lifts.size

  every u: Rational {
    if u.is_from_0_to_1() {
      per_second(cam.motion(piece, quantity, u), quantity.order, rpm.value()).is_between(low, high)
    }
  }
}

// The joints where the speed changes at once, so that no bound on acceleration holds there.
pub fn speed_jumps(cam: Cam) -> List<Fraction> {
  claim result == jumping(cam, cam.lifts.size).map(index => cam.design.pieces[index].span.start)

  var angles = List<Fraction>()
  for index, piece in cam.design.pieces {
    invariant angles == jumping(cam, index).map(each => cam.design.pieces[each].span.start)

    if not motion.is_continuous(cam.design, cam.lifts, index, Quantity.speed.order) {
      angles.push(piece.span.start)
    }
  }

  angles
}

// Of the first so many pieces, those that start with a jump in speed.
pub spec fn jumping(cam: Cam, count: Int) -> [Int] {
  require count <= cam.lifts.size

  range_list(0, count).filter(piece => not motion.sides_agree(cam.design, cam.lifts, piece, 1))
}

pub proof fn higher_is_bound(higher: Rational, bound: Rational, cam: Cam, quantity: Quantity) {
  require is_bound(bound, cam, quantity), bound.is_at_most(higher)
  claim is_bound(higher, cam, quantity)

  rational.negating_reverses_order(bound, higher)
}
