// Checks a motion against the machine's limits, with the shaft at some rpm.
import ./audit
import ./curve { Curve, per_second }
import ./design { Design, Limit }
import ./fraction { Fraction }
import ./overlap
import ./rational { Rational }
import ./statement { Rpm }
import ./stretch { Edge, Stretch }

pub spec fn all_hold(design: Design, lifts: [Curve], rpm: Rational) -> Bool {
  lifts.size == design.pieces.size and every limit in design.limits {
    has_no_jolt(design, lifts, limit) and is_in_range(design, lifts, limit, rpm)
  }
}

// At each joint that the limit covers, no lower derivative of the lift jumps.
pub spec fn has_no_jolt(design: Design, lifts: [Curve], limit: Limit) -> Bool {
  require lifts.size == design.pieces.size

  every index, piece in design.pieces {
    if overlap.covers(limit.span, piece.span, rational.of(0)) {
      every order in 1..limit.range.quantity.order {
        audit.sides_agree(design, lifts, index, order)
      }
    }
  }
}

// On every piece, the quantity is in the limit's range at each angle that the limit covers.
pub spec fn is_in_range(design: Design, lifts: [Curve], limit: Limit, rpm: Rational) -> Bool {
  require lifts.size == design.pieces.size

  order = limit.range.quantity.order
  every index, piece in design.pieces {
    every u: Rational {
      if overlap.covers(limit.span, piece.span, u) {
        per_second(audit.motion(design, lifts, index, order, u), order, rpm)
          .is_between(limit.range.low.value(), limit.range.high.value())
      }
    }
  }
}

// Returns the reasons for each limit that's broken, in the order of their lines.
pub fn explain_all(design: Design, lifts: [Curve], rpm: Rpm) -> List<Text> {
  proved require lifts.size == design.pieces.size

  // So a motion that only touches a limit is never refused.
  claim result.is_empty() == all_hold(design, lifts, rpm.value())

  var reasons = List<Text>()
  for limit in design.limits {
    for what in explain(design, lifts, limit, rpm) {
      reasons.push("limit: line {limit.line}: the {limit.range.quantity} {what}")
    }
  }

  reasons
}

fn explain(design: Design, lifts: [Curve], limit: Limit, rpm: Rpm) -> List<Text> {
  proved require lifts.size == design.pieces.size
  claim result.is_empty()
    == (has_no_jolt(design, lifts, limit) and is_in_range(design, lifts, limit, rpm.value()))

  jolts = forbidden_jolts(design, lifts, limit).map(angle => "{angle}")
  if not jolts.is_empty() { return ["is unbounded at {jolts.join(", ")}"] }

  stretches = covered(design, lifts, limit, rpm)
  var excesses = List<Text>()
  for (edge, end) in ends(limit) {
    beyond = stretches.filter(each => each.goes_past(edge, end))
    if not beyond.is_empty() { excesses.push(stretch.describe_excess(beyond, edge, end)) }
  }

  excesses
}

pub fn ends(limit: Limit) -> [(Edge, Fraction); 2] {
  [(:low, limit.range.low), (:high, limit.range.high)]
}

// The angles of the jolts that break a limit, in rising order.
pub fn forbidden_jolts(design: Design, lifts: [Curve], limit: Limit) -> List<Fraction> {
  proved require lifts.size == design.pieces.size
  claim result.is_empty() == has_no_jolt(design, lifts, limit)

  var angles = List<Fraction>()
  for index, piece in design.pieces {
    if not overlap.covers_start(limit.span, piece.span) { continue }
    jumping = audit.jolt(design, lifts, index) else continue
    if jumping.order < limit.range.quantity.order { angles.push(piece.span.start) }
  }

  angles
}

// The limit's quantity, per second, on each part of a piece that it covers.
pub fn covered(design: Design, lifts: [Curve], limit: Limit, rpm: Rpm) -> List<Stretch> {
  proved require lifts.size == design.pieces.size

  order = limit.range.quantity.order
  var stretches = List<Stretch>()
  for index, piece in design.pieces {
    for part in overlap.parts(limit.span, piece.span) {
      curve = lifts[index].differentiated(order, piece.span.length).per_second(order, rpm)
      stretches.push(Stretch { span: piece.span, curve, from: part.from, to: part.to })
    }
  }

  stretches
}
