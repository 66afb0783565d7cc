// Finds where the pusher changes direction: inside a move, at a joint or across a hold.
import ./curve { Curve }
import ./design { Design }
import ./fraction { Fraction, last_place, whole }
import ./roots { Crossing }
import ./samples
import ./span { Span, wrapped }
import ./spots

pub type Place =
  | at(Fraction)
  | between(Fraction, Fraction)  // somewhere between two angles that differ in the last place
  | resting(Fraction, Fraction)  // still from one angle to the other

// The lift is exact unless the place is `between`. Then it's right to three more places.
pub data TurningPoint { is_top: Bool, place: Place, lift: Fraction }

// In order around the turn, starting in the first piece.
pub fn points(design: Design, lifts: [Curve], places: Size) -> List<TurningPoint> {
  moving =
    List.filled_by(lifts.size, index => index).filter(index => first_direction(lifts[index]) != 0)
  var points = List<TurningPoint>()
  for position, index in moving {
    (piece, lift) = (design.pieces[index], lifts[index])
    var direction = first_direction(lift)
    for crossing in take samples.turns(lift, samples.tolerance_for(places)) {
      points.push(inner_point(piece.span, lift, crossing, places))
      direction = -direction
    }

    next = moving[(position + 1) % moving.size]
    if first_direction(lifts[next]) == direction { continue }
    from = wrapped(piece.end())
    place = if next == (index + 1) % lifts.size {
      Place.at(from)
    } else {
      Place.resting(from, design.pieces[spots.before_joint(design, next).piece].end())
    }

    points.push(TurningPoint { is_top: direction > 0, place, lift: lift.at(whole(1)) })
  }

  points
}

// 1 if the curve starts by rising, -1 if by falling, and 0 if it never moves.
fn first_direction(curve: Curve) -> Int { roots.first_sign(curve.numerator.derivative()) }

fn inner_point(span: Span, lift: Curve, take crossing: Crossing, places: Size) -> TurningPoint {
  step = last_place(places)
  crossing.narrow_to(step.div(span.length))

  // At most one angle with this many places is left inside the bracket.
  above = span.angle_at(crossing.low).rounded(places, :floor).add(step)
  u = above.sub(span.start).div(span.length)

  // allow(slow-guard): it's two comparisons for each turning point
  if u.is_below(crossing.high) { crossing.split_at(u) }

  angle = wrapped(span.angle_at(crossing.low))
  low = angle.rounded(places, :floor)
  place = if crossing.is_exact() { Place.at(angle) } else { Place.between(low, low.add(step)) }
  TurningPoint { is_top: crossing.sign_before > 0, place, lift: lift.at(crossing.middle()) }
}
