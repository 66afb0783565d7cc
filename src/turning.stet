// Finds where the pusher changes direction: inside a move, at a joint or across a hold.
import big { Integer }
import ./curve { Curve }
import ./design { Design }
import ./fraction { Fraction, last_place, whole }
import ./roots { Crossing }
import ./span { Span, wrapped }
import ./spots

pub type Place =
  | at(Fraction)
  | between(Fraction, Fraction)  // somewhere between two angles that differ in the last place
  | resting(Fraction, Fraction)  // still from one angle to the other

// The lift is exact unless the place is `between`. Then it's right to three more places.
pub data TurningPoint { is_top: Bool, place: Place, lift: Fraction }

// In order around the turn, starting in the first piece.
pub fn points(design: Design, lifts: [Curve], places: Size) -> List<TurningPoint> {
  moving =
    List.filled_by(lifts.size, index => index).filter(index => first_direction(lifts[index]) != 0)
  var points = List<TurningPoint>()
  for position, index in moving {
    (piece, lift) = (design.pieces[index], lifts[index])
    var direction = first_direction(lift)
    for crossing in take turns(lift, last_place(places + 3), whole(0), whole(1)) {
      points.push(inner_point(piece.span, lift, crossing, places))
      direction = -direction
    }

    next = moving[(position + 1) % moving.size]
    if first_direction(lifts[next]) == direction { continue }
    from = wrapped(piece.end())
    place = if next == (index + 1) % lifts.size {
      Place.at(from)
    } else {
      Place.resting(from, design.pieces[spots.before_joint(design, next).piece].end())
    }

    points.push(TurningPoint { is_top: direction > 0, place, lift: lift.at(whole(1)) })
  }

  points
}

// 1 if the curve starts by rising, -1 if by falling, and 0 if it never moves.
fn first_direction(curve: Curve) -> Int { roots.first_sign(curve.numerator.derivative()) }

pub data Sample { u: Fraction, value: Fraction }

pub spec fn Sample.is_on(self, curve: Curve, from: Fraction, to: Fraction) -> Bool {
  @u.value().is_between(from.value(), to.value()) and @value.value().equals(curve.value(@u.value()))
}

// The curve's exact values at two places between `from` and `to`, where it's within `tolerance` of
// its lowest there, and of its highest.
pub fn extremes(
  curve: Curve,
  tolerance: Fraction,
  from: Fraction = whole(0),
  to: Fraction = whole(1),
) -> (Sample, Sample) {
  require not to.is_below(from)
  claim result.0.is_on(curve, from, to) and result.1.is_on(curve, from, to)

  var lowest = Sample { u: from, value: curve.at(from) }, highest = copy lowest
  for u in turns(curve, tolerance, from, to).map(crossing => crossing.middle()) + [to] {
    invariant lowest.is_on(curve, from, to) and highest.is_on(curve, from, to)

    // If that leaves out a turn which is just inside, its bracket has the end, which does as well.
    if u.is_below(from) or to.is_below(u) { continue }
    value = curve.at(u)
    if value.is_below(lowest.value) {
      lowest = Sample { u, value }
    } else if highest.value.is_below(value) {
      highest = Sample { u, value }
    }
  }

  (lowest, highest)
}

// Where a curve turns. Anywhere in each bracket, it's within `tolerance` of its value at the turn.
fn turns(curve: Curve, tolerance: Fraction, from: Fraction, to: Fraction) -> List<Crossing> {
  var crossings = roots.crossings(curve.numerator.derivative(), from, to)
  if crossings.is_empty() { return crossings }

  width = tolerance.div(steepest(curve))
  for edit crossing in crossings { crossing.narrow_to(width) }
  crossings
}

// From 0 to 1, no power of u is above 1, so the slope is never more than this.
pub fn steepest(curve: Curve) -> Fraction {
  var total = Integer.from_int(0)
  for term in curve.numerator.derivative().coefficients { total = total.add(term.abs()) }
  Fraction(total, curve.denominator)
}

fn inner_point(span: Span, lift: Curve, take crossing: Crossing, places: Size) -> TurningPoint {
  step = last_place(places)
  crossing.narrow_to(step.div(span.length))

  // At most one angle with this many places is left inside the bracket.
  above = span.angle_at(crossing.low).rounded(places, :floor).add(step)
  u = above.sub(span.start).div(span.length)

  // allow(slow-guard): it's two comparisons for each turning point
  if u.is_below(crossing.high) { crossing.split_at(u) }

  angle = wrapped(span.angle_at(crossing.low))
  low = angle.rounded(places, :floor)
  place = if crossing.is_exact() { Place.at(angle) } else { Place.between(low, low.add(step)) }
  TurningPoint { is_top: crossing.sign_before > 0, place, lift: lift.at(crossing.middle()) }
}
