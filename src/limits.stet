// Checks a motion against the machine's limits, with the shaft at some rpm.
import ./coverage
import ./curve { Curve, per_second }
import ./design { Design, Limit }
import ./excess
import ./fraction { Fraction }
import ./motion
import ./rational { Rational }
import ./statement { Rpm }
import ./stretch { Edge, Stretch }

pub spec fn all_hold(design: Design, lifts: [Curve], rpm: Rational) -> Bool {
  lifts.size == design.pieces.size and every limit in design.limits {
    has_no_jolt(design, lifts, limit) and is_in_range(design, lifts, limit, rpm)
  }
}

// At each joint that the limit covers, no lower derivative of the lift jumps.
pub spec fn has_no_jolt(design: Design, lifts: [Curve], limit: Limit) -> Bool {
  require lifts.size == design.pieces.size

  every index in 0..lifts.size { allows_joint(design, lifts, limit, index) }
}

spec fn allows_joint(design: Design, lifts: [Curve], limit: Limit, piece: Int) -> Bool {
  require lifts.size == design.pieces.size, 0 <= piece < lifts.size

  if coverage.covers(limit.span, design.pieces[piece].span, rational.of(0)) {
    every order in 1..limit.range.quantity.order { motion.sides_agree(design, lifts, piece, order) }
  }
}

// On every piece, the quantity is in the limit's range at each angle that the limit covers.
pub spec fn is_in_range(design: Design, lifts: [Curve], limit: Limit, rpm: Rational) -> Bool {
  require lifts.size == design.pieces.size

  every index, piece in design.pieces {
    every u: Rational {
      if coverage.covers(limit.span, piece.span, u) {
        value_at(design, lifts, limit, rpm, index, u)
          .is_between(limit.range.low.value(), limit.range.high.value())
      }
    }
  }
}

// The limit's quantity, per second, where u runs from 0 to 1 across the piece.
pub spec fn value_at(
  design: Design,
  lifts: [Curve],
  limit: Limit,
  rpm: Rational,
  piece: Int,
  u: Rational,
) -> Rational {
  opaque

  require lifts.size == design.pieces.size, 0 <= piece < lifts.size

  order = limit.range.quantity.order
  per_second(motion.derivative(design, lifts, piece, order, u), order, rpm)
}

// The limit is on position, or its quantity is 0 at every angle that it covers.
pub spec fn ignores_rpm(design: Design, lifts: [Curve], limit: Limit) -> Bool {
  require lifts.size == design.pieces.size

  limit.range.quantity is :position or every index, piece in design.pieces {
    every u: Rational {
      if coverage.covers(limit.span, piece.span, u) {
        value_at(design, lifts, limit, rational.of(1), index, u).equals(rational.of(0))
      }
    }
  }
}

// Returns the reasons for each limit that's broken, in the order of their lines.
pub fn explain_all(design: Design, lifts: [Curve], rpm: Rpm) -> List<Text> {
  proved require lifts.size == design.pieces.size

  // So a motion that only touches a limit is never refused.
  claim result.is_empty() == all_hold(design, lifts, rpm.value())

  var reasons = List<Text>()
  for limit in design.limits {
    for what in explain(design, lifts, limit, rpm) {
      reasons.push("limit: line {limit.line}: the {limit.range.quantity} {what}")
    }
  }

  reasons
}

fn explain(design: Design, lifts: [Curve], limit: Limit, rpm: Rpm) -> List<Text> {
  proved require lifts.size == design.pieces.size
  claim result.is_empty()
    == (has_no_jolt(design, lifts, limit) and is_in_range(design, lifts, limit, rpm.value()))

  jolts = forbidden_jolts(design, lifts, limit).map(angle => "{angle}")
  if not jolts.is_empty() { return ["is unbounded at {jolts.join(", ")}"] }

  stretches = covered(design, lifts, limit, rpm)
  prove every index in 0..lifts.size {
    if is_in_range(design, lifts, limit, rpm.value()) {
      not passes_on(design, lifts, limit, rpm.value(), index, :low, limit.range.low)
        and not passes_on(design, lifts, limit, rpm.value(), index, :high, limit.range.high)
    }
  }

  excess.describe_both(stretches, limit.range.low, limit.range.high)
}

// The angles of the jolts that break a limit, in rising order.
pub fn forbidden_jolts(design: Design, lifts: [Curve], limit: Limit) -> List<Fraction> {
  proved require lifts.size == design.pieces.size
  claim result.is_empty() == has_no_jolt(design, lifts, limit)

  var angles = List<Fraction>()
  near = coverage.pieces_near(design, limit.span)
  for position, index in near {
    invariant angles.is_empty()
      == every done in near[..position] { allows_joint(design, lifts, limit, done) }

    piece = design.pieces[index]
    if not coverage.covers_start(limit.span, piece.span) { continue }
    jumping = motion.jolt(design, lifts, index) else continue
    if jumping.order < limit.range.quantity.order { angles.push(piece.span.start) }
  }

  angles
}

// The limit's quantity, per second, on each part of a piece that it covers.
pub fn covered(design: Design, lifts: [Curve], limit: Limit, rpm: Rpm) -> List<Stretch> {
  proved require lifts.size == design.pieces.size
  claim every edge: Edge, end: Fraction {
    (any each in result { each.passes(edge, end) }) == any index in 0..lifts.size {
      passes_on(design, lifts, limit, rpm.value(), index, edge, end)
    }
  }

  var stretches = List<Stretch>()
  near = coverage.pieces_near(design, limit.span)
  for position, index in near {
    invariant every edge: Edge, end: Fraction {
      (any each in stretches { each.passes(edge, end) }) == any done in near[..position] {
        passes_on(design, lifts, limit, rpm.value(), done, edge, end)
      }
    }

    stretches += covered_on(design, lifts, limit, rpm, index)
  }

  stretches
}

fn covered_on(
  design: Design,
  lifts: [Curve],
  limit: Limit,
  rpm: Rpm,
  piece: Size,
) -> List<Stretch> {
  proved require lifts.size == design.pieces.size, piece < lifts.size
  claim every edge: Edge, end: Fraction {
    (any each in result { each.passes(edge, end) })
      == passes_on(design, lifts, limit, rpm.value(), piece, edge, end)
  }

  (span, order) = (design.pieces[piece].span, limit.range.quantity.order)
  parts = coverage.parts(limit.span, span)
  if parts.is_empty() { return [] }
  curve = lifts[piece].differentiated(order, span.length).per_second(order, rpm)
  prove every u: Rational {
    curve.value(u) == value_at(design, lifts, limit, rpm.value(), piece, u)
  }

  stretches = parts.map(part => Stretch { span, curve, from: part.from, to: part.to })
  prove every u: Rational {
    coverage.covers(limit.span, span, u) == any each in stretches { each.has(u) }
  }

  prove every each in stretches { each.curve == curve }
  stretches
}

// Somewhere that the limit covers on the piece, its quantity is beyond `end`.
pub spec fn passes_on(
  design: Design,
  lifts: [Curve],
  limit: Limit,
  rpm: Rational,
  piece: Int,
  edge: Edge,
  end: Fraction,
) -> Bool {
  require lifts.size == design.pieces.size, 0 <= piece < lifts.size

  any u: Rational {
    coverage.covers(limit.span, design.pieces[piece].span, u)
      and edge.is_passed(end.value(), value_at(design, lifts, limit, rpm, piece, u))
  }
}

pub proof fn slower_holds(design: Design, lifts: [Curve], rpm: Rational, slower: Rational) {
  require all_hold(design, lifts, rpm), slower.top > 0, slower.is_at_most(rpm)
  claim all_hold(design, lifts, slower)

  prove every limit in design.limits {
    every index, piece in design.pieces {
      every u: Rational {
        if coverage.covers(limit.span, piece.span, u) {
          value_at(design, lifts, limit, slower, index, u)
            .is_between(limit.range.low.value(), limit.range.high.value())
        }
      }
    }
  } by {
    order = limit.range.quantity.order
    prove value_at(design, lifts, limit, rpm, index, u)
      .is_between(limit.range.low.value(), limit.range.high.value())
    slower_is_between(
      motion.derivative(design, lifts, index, order, u),
      order,
      rpm,
      slower,
      limit.range.low.value(),
      limit.range.high.value(),
    )
  }
}

proof fn slower_is_between(
  per_degree: Rational,
  order: Size,
  rpm: Rational,
  slower: Rational,
  low: Rational,
  high: Rational,
) {
  require per_second(per_degree, order, rpm).is_between(low, high),
    slower.top > 0,
    slower.is_at_most(rpm)
  require order == 0 or low.top <= 0 <= high.top
  claim per_second(per_degree, order, slower).is_between(low, high)

  (fast, slow) = (rational.of(6).times(rpm), rational.of(6).times(slower))
  rational.powers_keep_order(slow, fast, order)
  if order > 0 {
    rational.shrinking_stays_between(per_degree, slow.to_the(order), fast.to_the(order), low, high)
  }
}

pub proof fn any_rpm_holds(design: Design, lifts: [Curve], rpm: Rational, other: Rational) {
  require all_hold(design, lifts, rpm)
  require every limit in design.limits { ignores_rpm(design, lifts, limit) }
  claim all_hold(design, lifts, other)

  prove every limit in design.limits {
    every index, piece in design.pieces {
      every u: Rational {
        if coverage.covers(limit.span, piece.span, u) {
          value_at(design, lifts, limit, other, index, u)
            .equals(value_at(design, lifts, limit, rpm, index, u))
        }
      }
    }
  } by {
    order = limit.range.quantity.order
    prove order == 0
      or value_at(design, lifts, limit, rational.of(1), index, u).equals(rational.of(0))
    rpm_changes_nothing(motion.derivative(design, lifts, index, order, u), order, rpm, other)
  }
}

proof fn rpm_changes_nothing(per_degree: Rational, order: Size, rpm: Rational, other: Rational) {
  require order == 0 or per_second(per_degree, order, rational.of(1)).equals(rational.of(0))
  claim per_second(per_degree, order, other).equals(per_second(per_degree, order, rpm))

  prove order == 0 or per_degree.top == 0
}
