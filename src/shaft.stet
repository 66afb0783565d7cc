// How fast the shaft may turn. Speed, acceleration and jerk grow with the rpm, its square and its
// cube, and their ranges have 0, so a limit that's kept at one rpm is kept at every slower one.
import ./curve { Curve }
import ./design { Design, Limit }
import ./fraction { Fraction, last_place, whole }
import ./limits
import ./numerals
import ./rational { Rational }
import ./stretch { Edge }

// Whether the limits all hold at some rpm.
pub fn can_pass(design: Design, lifts: [Curve]) -> Bool {
  proved require lifts.size == design.pieces.size

  design.limits.all(limit => {
    stretches = limits.covered(design, lifts, limit, whole(1))
    limits.forbidden_jolts(design, lifts, limit).is_empty()
      and limits.ends(limit).all(((edge, end)) => {
        is_mended_by_slowing = limit.range.quantity is not :position and not end.is_zero()
        is_mended_by_slowing or not stretches.any(each => each.goes_past(edge, end))
      })
  })
}

// Whether some rpm is too fast, for a design that passes at another.
pub fn has_highest(design: Design, lifts: [Curve]) -> Bool {
  proved require lifts.size == design.pieces.size

  design.limits.any(limit => {
    limit.range.quantity is not :position
      and limits.covered(design, lifts, limit, whole(1))
        .any(each => Edge.all.any(edge => each.goes_past(edge, whole(0))))
  })
}

pub fn passing_line(design: Design, lifts: [Curve]) -> Text {
  proved require lifts.size == design.pieces.size

  "it passes at up to {highest(design, lifts)} rpm"
}

// The highest rpm at which the limits hold, rounded down to three places, or to more if that would
// be 0. It only ends if there is one: see `can_pass` and `has_highest`.
fn highest(design: Design, lifts: [Curve]) -> Text {
  proved require lifts.size == design.pieces.size
  claim numerals.value(result) is some(shown) and passes_up_to(design, lifts, shown)

  var places: Size = 3, sample_places: Size = 9
  loop {
    match propose(design, lifts, places, last_place(sample_places)) {
      some(rpm) if rpm.sign() <= 0 => places *= 2
      some(rpm) if limits.explain_all(design, lifts, rpm).is_empty() =>
        return rpm.decimal(places, :floor)
      else => sample_places *= 2
    }
  }
}

// It's an rpm that a design can state, and the limits hold there and at every slower one.
pub spec fn passes_up_to(design: Design, lifts: [Curve], rpm: Rational) -> Bool {
  rpm.top > 0 and every slower: Rational {
    if slower.top > 0 and slower.is_at_most(rpm) { limits.all_hold(design, lifts, slower) }
  }
}

// The highest rpm with this many places that keeps the limits at a sample near each peak. Any
// higher one really breaks a limit, but so may this one, if the samples are too rough. It's none if
// they're all 0.
fn propose(design: Design, lifts: [Curve], places: Size, tolerance: Fraction) -> Fraction? {
  proved require lifts.size == design.pieces.size

  var lowest: Fraction? = none
  for limit in design.limits {
    if limit.range.quantity is :position { continue }
    stretches = limits.covered(design, lifts, limit, whole(1))
    for (edge, end) in limits.ends(limit) {
      at_1_rpm = stretch.farthest(stretches, edge, tolerance).value
      if at_1_rpm.sign() != edge.outward { continue }
      rpm = end.div(at_1_rpm).root(limit.range.quantity.order, places)
      if lowest is not some(other) or rpm.is_below(other) { lowest = rpm }
    }
  }

  lowest
}
