// Samples any curve near the places where it turns, which may be irrational.
import big { Integer }
import ./curve { Curve }
import ./fraction { Fraction, last_place, whole }
import ./roots { Crossing }

// A sample is right to this many more places than are printed.
const spare_places = 3

// How close a sample has to be, for a value that's printed with this many places.
pub fn tolerance_for(places: Size) -> Fraction { last_place(places + spare_places) }

pub data Sample { u: Fraction, value: Fraction }

pub spec fn Sample.is_on(self, curve: Curve, from: Fraction, to: Fraction) -> Bool {
  @u.value().is_between(from.value(), to.value()) and @value.value().equals(curve.value(@u.value()))
}

// The curve's exact values at two places between `from` and `to`, where it's within `tolerance` of
// its lowest there, and of its highest. Of samples that are equal, it keeps the first.
pub fn extremes(
  curve: Curve,
  tolerance: Fraction,
  from: Fraction = whole(0),
  to: Fraction = whole(1),
) -> (Sample, Sample) {
  require not to.is_below(from)
  claim result.0.is_on(curve, from, to) and result.1.is_on(curve, from, to)

  var lowest = Sample { u: from, value: curve.at(from) }, highest = copy lowest
  for u in turns(curve, tolerance, from, to).map(crossing => crossing.middle()) + [to] {
    invariant lowest.is_on(curve, from, to) and highest.is_on(curve, from, to)

    // If that leaves out a turn which is just inside, its bracket has the end, which does as well.
    if u.is_below(from) or to.is_below(u) { continue }
    value = curve.at(u)
    if value.is_below(lowest.value) {
      lowest = Sample { u, value }
    } else if highest.value.is_below(value) {
      highest = Sample { u, value }
    }
  }

  (lowest, highest)
}

// Where a curve turns. Anywhere in each bracket, it's within `tolerance` of its value at the turn.
pub fn turns(
  curve: Curve,
  tolerance: Fraction,
  from: Fraction = whole(0),
  to: Fraction = whole(1),
) -> List<Crossing> {
  var crossings = roots.crossings(curve.numerator.derivative(), from, to)
  if crossings.is_empty() { return crossings }

  width = tolerance.div(steepest(curve))
  for edit crossing in crossings { crossing.narrow_to(width) }
  crossings
}

// From 0 to 1, no power of u is above 1, so the slope is never more than this.
pub fn steepest(curve: Curve) -> Fraction {
  var total = Integer.from_int(0)
  for term in curve.numerator.derivative().coefficients { total = total.add(term.abs()) }
  Fraction(total, curve.denominator)
}
