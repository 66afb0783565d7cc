// Angles around the turn, and the spans between them. Both are in degrees.
import ./fraction { Fraction, whole }
import ./rational { Rational }

pub const full_turn = 360

// From 0 to just short of 360.
pub spec fn is_in_turn(angle: Rational) -> Bool {
  rational.of(0).is_at_most(angle) and angle.is_below(rational.of(360))
}

pub spec fn a_turn_after(angle: Rational) -> Rational {
  opaque
  angle.plus(rational.of(360))
}

// Brings an angle that's less than a turn outside the range 0 to 360 into it. 360 itself becomes 0.
pub fn wrapped(angle: Fraction) -> Fraction {
  spec given = angle.value()
  spec found = result.value()
  claim if is_in_turn(given) { result == angle }
  claim if angle.sign() < 0 { found.equals(a_turn_after(given)) }
  claim if rational.of(360).is_at_most(given) { a_turn_after(found).equals(given) }
  claim if rational.of(0).is_at_most(given) and given.is_below(rational.of(720)) {
    is_in_turn(found)
  }

  prove (angle.sign() < 0) == given.is_below(rational.of(0))
  if angle.sign() < 0 { return add_turn(angle) }
  if angle.is_below(whole(full_turn)) { angle } else { subtract_turn(angle) }
}

// People write the end of the turn as 360, and not as 0.
pub fn as_end(angle: Fraction) -> Fraction {
  if angle.is_zero() { whole(full_turn) } else { angle }
}

pub fn add_turn(angle: Fraction) -> Fraction {
  claim result.value().equals(a_turn_after(angle.value()))

  angle.add(whole(full_turn))
}

pub fn subtract_turn(angle: Fraction) -> Fraction {
  claim a_turn_after(result.value()).equals(angle.value()) by {
    turns_cancel(result.value(), angle.value())
  }

  angle.sub(whole(full_turn))
}

// A part of the turn, which a piece or a limit covers. It may run on through 360.
pub type Span { pub readonly start: Fraction, pub readonly length: Fraction }
  claim is_in_turn(@start.value()) and @length.sign() > 0
  claim @length.value().is_at_most(rational.of(360))

pub fn Span.whole_turn() -> Span { Span { start: whole(0), length: whole(full_turn) } }

// The span from one angle forward to another. It's none if it would have no length.
pub fn Span.between(start: Fraction, end: Fraction) -> Span? {
  proved require start.value().is_between(rational.of(0), rational.of(360))
  proved require end.value().is_between(rational.of(0), rational.of(360))

  difference = end.sub(start)
  proof difference_is_within_a_turn(end.value(), start.value(), difference.value())
  length = if difference.sign() < 0 { wrapped(difference) } else { difference }
  prove rational.of(0).is_at_most(length.value())
  if length.is_zero() { return none }
  Span { start: wrapped(start), length }
}

// The angle where the span stops, which may be past 360.
pub spec fn Span.stop(self) -> Rational {
  opaque

  claim @start.value().is_below(result)

  @start.value().plus(@length.value())
}

pub fn Span.end(self) -> Fraction {
  claim result.value().equals(@stop())

  @start.add(@length)
}

// How far along the span an angle is, from 0 to 1, if the span goes on from there.
pub spec fn Span.u_after(self, angle: Rational) -> Rational? {
  reached = if angle.is_below(@start.value()) { a_turn_after(angle) } else { angle }
  if reached.is_below(@stop()) { @u_of(reached) } else { none }
}

// The same, if the span leads up to the angle.
pub spec fn Span.u_before(self, angle: Rational) -> Rational? {
  reached = if angle.is_at_most(@start.value()) { a_turn_after(angle) } else { angle }
  if reached.is_at_most(@stop()) { @u_of(reached) } else { none }
}

pub spec fn Span.u_of(self, angle: Rational) -> Rational {
  opaque
  angle.minus(@start.value()).over(@length.value())
}

// The degrees from the span's start forward to an angle.
pub fn Span.distance_to(self, angle: Fraction) -> Fraction {
  spec given = angle.value()
  spec reached = if given.is_below(@start.value()) { a_turn_after(given) } else { given }
  claim if is_in_turn(given) { result.value().equals(reached.minus(@start.value())) }

  difference = angle.sub(@start)
  proof if is_in_turn(given) { differences_wrap(given, @start.value(), difference.value()) }
  wrapped(difference)
}

// How far along the span an angle is, going forward from its start, and on through 360 if need be.
pub fn Span.u_at(self, angle: Fraction) -> Fraction {
  spec given = angle.value()
  claim if is_in_turn(given) and @u_after(given) is some(u) { result.value().equals(u) }

  distance = @distance_to(angle)
  proof if is_in_turn(given) {
    reached = if given.is_below(@start.value()) { a_turn_after(given) } else { given }
    rational.quotients_agree(distance.value(), reached.minus(@start.value()), @length.value())
  }

  distance.div(@length)
}

// The angle this far along the span, which may be past 360.
pub fn Span.angle_at(self, u: Fraction) -> Fraction { @start.add(@length.mul(u)) }

proof fn turns_keep_order(a: Rational, b: Rational) {
  about a_turn_after(a), a_turn_after(b)
  claim a_turn_after(a).is_at_most(a_turn_after(b)) == a.is_at_most(b)
}

proof fn turns_leave_the_first(angle: Rational) {
  about a_turn_after(angle)
  claim rational.of(360).is_at_most(a_turn_after(angle)) == rational.of(0).is_at_most(angle)
  claim rational.of(720).is_at_most(a_turn_after(angle)) == rational.of(360).is_at_most(angle)
}

proof fn differences_wrap(angle: Rational, start: Rational, difference: Rational) {
  require is_in_turn(angle), is_in_turn(start), difference.equals(angle.minus(start))
  claim (difference.top < 0) == angle.is_below(start)
  claim difference.top < 0 or is_in_turn(difference)
  claim a_turn_after(difference).equals(a_turn_after(angle).minus(start))

  rational.sums_agree(difference, rational.of(360), angle.minus(start), rational.of(360))
  prove angle.minus(start).plus(rational.of(360)).equals(a_turn_after(angle).minus(start))
  prove angle.minus(start).is_at_most(angle)
  prove rational.of(0).is_at_most(angle.minus(start)) == start.is_at_most(angle)
}

proof fn difference_is_within_a_turn(end: Rational, start: Rational, difference: Rational) {
  require start.is_between(rational.of(0), rational.of(360))
  require end.is_between(rational.of(0), rational.of(360)), difference.equals(end.minus(start))
  claim rational.of(0).is_at_most(a_turn_after(difference))
  claim difference.is_at_most(rational.of(360))

  rational.sums_keep_order(rational.of(0), rational.of(-360), end, start.negated())
  prove rational.of(-360).is_at_most(difference)
  prove end.minus(start).is_at_most(end)
}

proof fn turns_cancel(earlier: Rational, angle: Rational) {
  spec turn = rational.of(360)

  require earlier.equals(angle.minus(turn))

  claim a_turn_after(earlier).equals(angle)
}

pub proof fn u_runs_from_0_to_1(span: Span, angle: Rational) {
  spec u = span.u_of(angle)
  claim rational.of(0).is_at_most(u) == span.start.value().is_at_most(angle)
  claim u.is_at_most(rational.of(0)) == angle.is_at_most(span.start.value())
  claim rational.of(1).is_at_most(u) == span.stop().is_at_most(angle)
  claim u.is_at_most(rational.of(1)) == angle.is_at_most(span.stop())
}
