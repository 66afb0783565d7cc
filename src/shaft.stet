// How fast the shaft may turn. Speed, acceleration and jerk grow with the rpm, its square and its
// cube, and their ranges have 0, so a limit that's kept at one rpm is kept at every slower one.
import big
import ./curve { Curve }
import ./design { Design, Limit }
import ./fraction { Fraction, last_place, whole }
import ./limits
import ./numerals
import ./rational { Rational }
import ./statement { Rpm }
import ./stretch { Edge }
import ./summit { Search }

// Whether the limits all hold at some rpm.
pub fn can_pass(design: Design, lifts: [Curve]) -> Bool {
  proved require lifts.size == design.pieces.size

  design.limits.all(limit => {
    stretches = limits.covered(design, lifts, limit, whole(1))
    limits.forbidden_jolts(design, lifts, limit).is_empty() and ends(limit).all(((edge, end)) => {
      is_mended_by_slowing = limit.range.quantity is not :position and not end.is_zero()
      is_mended_by_slowing or not stretches.any(each => each.goes_past(edge, end))
    })
  })
}

fn ends(limit: Limit) -> [(Edge, Fraction); 2] {
  [(:low, limit.range.low), (:high, limit.range.high)]
}

// Whether some rpm is too fast, for a design that passes at another.
pub fn has_highest(design: Design, lifts: [Curve]) -> Bool {
  proved require lifts.size == design.pieces.size
  claim result or every limit in design.limits { limits.ignores_rpm(design, lifts, limit) }

  design.limits.any(limit => depends_on_rpm(design, lifts, limit))
}

fn depends_on_rpm(design: Design, lifts: [Curve], limit: Limit) -> Bool {
  proved require lifts.size == design.pieces.size
  claim result or limits.ignores_rpm(design, lifts, limit)

  if limit.range.quantity is :position { return false }
  (stretches, zero) = (limits.covered(design, lifts, limit, whole(1)), whole(0))
  if stretches.any(each => each.goes_past(:low, zero) or each.goes_past(:high, zero)) {
    return true
  }

  prove every index in 0..lifts.size {
    not limits.passes_on(design, lifts, limit, rational.of(1), index, :low, zero)
      and not limits.passes_on(design, lifts, limit, rational.of(1), index, :high, zero)
  }

  false
}

// It only ends if there's a highest rpm: see `can_pass` and `has_highest`.
pub fn passing_line(design: Design, lifts: [Curve]) -> Text {
  proved require lifts.size == design.pieces.size

  // No rpm would mend an overshoot.
  proved require every lift in lifts {
    lift.never_below(design.travel.low) and lift.never_above(design.travel.high)
  }

  claim offers_rpm(result, design, lifts)

  (rpm, places) = highest(design, lifts)
  written = rpm.decimal(places, :floor)
  line = "it passes at up to {written} rpm"
  proof if numerals.value(written) is some(shown) {
    prove every slower: Rational {
      if slower.top > 0 and slower.is_at_most(shown) { limits.all_hold(design, lifts, slower) }
    } by {
      limits.slower_holds(design, lifts, rpm.value(), slower)
    }
  }

  line
}

pub spec fn offers_rpm(line: [u8], design: Design, lifts: [Curve]) -> Bool {
  (opening, ending) = ("it passes at up to ".bytes, " rpm".bytes)
  line.size >= opening.size + ending.size
    and line.starts_with(opening)
    and line.ends_with(ending)
    and numerals.value(line[opening.size..line.size - ending.size]) is some(rpm)
    and passes_up_to(design, lifts, rpm)
}

// The highest rpm at which the limits hold, rounded down, and its number of places. That's three,
// unless it takes more to be above 0.
fn highest(design: Design, lifts: [Curve]) -> (Rpm, Size) {
  proved require lifts.size == design.pieces.size
  claim limits.all_hold(design, lifts, result.0.value())
  claim result.0.top.value() * big.power(10, result.1) >= result.0.bottom.value()

  var places: Size = 3, sample_places: Size = 9
  loop {
    match propose(design, lifts, places, last_place(sample_places)) {
      some(rpm) if rpm.is_below(last_place(places)) => places *= 2
      some(rpm) if limits.explain_all(design, lifts, rpm).is_empty() => return (rpm, places)
      else => sample_places *= 2
    }
  }
}

// It's an rpm that a design can state, and the limits hold there and at every slower one.
pub spec fn passes_up_to(design: Design, lifts: [Curve], rpm: Rational) -> Bool {
  rpm.top > 0 and every slower: Rational {
    if slower.top > 0 and slower.is_at_most(rpm) { limits.all_hold(design, lifts, slower) }
  }
}

// The highest rpm with this many places that keeps the limits at a sample near each peak. Any
// higher one really breaks a limit, but so may this one, if the samples are too rough. It's none if
// they're all 0.
fn propose(design: Design, lifts: [Curve], places: Size, tolerance: Fraction) -> Fraction? {
  proved require lifts.size == design.pieces.size

  var lowest: Fraction? = none
  for limit in design.limits {
    if limit.range.quantity is :position { continue }
    stretches = limits.covered(design, lifts, limit, whole(1))
    for (edge, end) in ends(limit) {
      search = Search { stretches, edges: [edge], tolerance: copy tolerance }
      at_1_rpm = search.farthest().value
      if at_1_rpm.sign() != edge.outward { continue }
      rpm = end.div(at_1_rpm).root(limit.range.quantity.order, places)
      if lowest is not some(other) or rpm.is_below(other) { lowest = rpm }
    }
  }

  lowest
}
