// Guaranteed bounds on the size of the pusher's speed and acceleration.
import ./audit
import ./cam { Cam }
import ./curve { Curve }
import ./fraction { Fraction, last_place, whole }
import ./statement { Quantity }
import ./turning

// The peak is at least `reached`, which is the size at `angle`, and at most `bound`.
pub data Peak { bound: Fraction, reached: Fraction, angle: Fraction }

// The bound is the lowest number with this many decimal places that holds on every piece.
pub fn peak(cam: Cam, quantity: Quantity, places: Size) -> Peak {
  claim every index in 0..cam.lifts.size { never_exceeds(cam.curve(index, quantity), result.bound) }

  curves = List.filled_by(cam.lifts.size, index => cam.curve(index, quantity))
  var reached = whole(0), angle = whole(0)
  for index, curve in curves {
    for direction in [1, -1] {
      sample = turning.extreme(curve, direction, last_place(places + 3))
      if reached.is_below(sample.value.abs()) {
        reached = sample.value.abs()
        angle = cam.design.pieces[index].span.angle_at(sample.u)
      }
    }
  }

  // The samples only propose a bound. They're close enough that it's raised once at most.
  var bound = reached.rounded(places, :ceiling)
  while curves.any(curve => exceeds(curve, bound)) { bound = bound.add(last_place(places)) }
  Peak { bound, reached, angle }
}

pub spec fn never_exceeds(curve: Curve, bound: Fraction) -> Bool {
  curve.never_above(bound) and curve.never_below(bound.neg())
}

fn exceeds(curve: Curve, bound: Fraction) -> Bool {
  claim result or never_exceeds(curve, bound)

  curve.goes_above(bound) or curve.goes_below(bound.neg())
}

// The joints where the speed changes at once, so that no bound on acceleration holds there.
pub fn speed_jumps(cam: Cam) -> List<Fraction> {
  var angles = List<Fraction>()
  for index, piece in cam.design.pieces {
    if not audit.is_continuous(cam.design, cam.lifts, index, Quantity.speed.order) {
      angles.push(piece.span.start)
    }
  }

  angles
}
