// Which parts of a piece a limit covers. Either may run through 360.
import ./design { Design, spans_of }
import ./fraction { Fraction, whole }
import ./tiling
import ./rational { Rational }
import ./span { Span, a_turn_after, full_turn, is_in_turn, u_runs_from_0_to_1 }

// Whether the limit covers the place on the piece, where u runs from 0 to 1 across that. Both spans
// have both of their ends, so an angle on a joint is covered on both of its pieces.
pub spec fn covers(limit: Span, piece: Span, u: Rational) -> Bool {
  u.is_from_0_to_1() and any turns: Int { covers_in_turn(limit, piece, u, turns) }
}

// The place's angle is within the limit's, once those are moved on by so many turns.
spec fn covers_in_turn(limit: Span, piece: Span, u: Rational, turns: Int) -> Bool {
  opaque
  first = limit.start.value().plus(rational.of(360 * turns))
  angle_at(piece, u).is_between(first, first.plus(limit.length.value()))
}

spec fn angle_at(piece: Span, u: Rational) -> Rational {
  opaque
  piece.start.value().plus(piece.length.value().times(u))
}

// From one u to another, with both included. They may be the same.
pub data Part { from: Fraction, to: Fraction }

pub spec fn Part.has(self, u: Rational) -> Bool { u.is_between(@from.value(), @to.value()) }

// The indexes of the pieces that a limit covers any part of, in order, and of at most three more.
pub fn pieces_near(design: Design, limit: Span) -> List<Size> {
  claim every index in result { index < design.pieces.size }
  claim every index, piece in design.pieces {
    result.has(index) or every u: Rational { not covers(limit, piece.span, u) }
  }

  var found = List<Size>()
  for turns in -1..2 {
    invariant every index in found { index < design.pieces.size }
    invariant every index, piece in design.pieces {
      found.has(index) or every done in -1..turns { misses_in_turn(limit, piece.span, done) }
    }

    (first, end) = pieces_near_in_turn(design, limit, turns)
    for index in first..end { found.push(index) }
  }

  prove every index, piece in design.pieces {
    every u: Rational {
      every turns: Int {
        if u.is_from_0_to_1() and covers_in_turn(limit, piece.span, u, turns) { found.has(index) }
      }
    }
  } by {
    three_turns_are_enough(limit, piece.span, u, turns)
  }

  found.sort()
  found.dedup()
  found
}

spec fn misses_in_turn(limit: Span, piece: Span, turns: Int) -> Bool {
  every u: Rational {
    if u.is_from_0_to_1() { not covers_in_turn(limit, piece, u, turns) }
  }
}

// The indexes run from the last piece that starts before the limit, up to the first that starts
// after it.
fn pieces_near_in_turn(design: Design, limit: Span, turns: Int) -> (Size, Size) {
  claim result.1 <= design.pieces.size
  claim every index, piece in design.pieces {
    result.0 <= index < result.1 or misses_in_turn(limit, piece.span, turns)
  }

  (start, end) = angles_in_turn(limit, turns)
  earlier = design.pieces.partition_point(piece => piece.span.start.is_below(start))
  started = design.pieces.partition_point(piece => not end.is_below(piece.span.start))
  prove earlier == 0 or design.pieces[earlier - 1].span.start.value().is_below(start.value())
  prove started == design.pieces.size
    or end.value().is_below(design.pieces[started].span.start.value())
  prove every index, piece in design.pieces {
    every u: Rational {
      if u.is_from_0_to_1() and covers_in_turn(limit, piece.span, u, turns) {
        earlier - 1 <= index < started
      }
    }
  } by {
    (spans, angle) = (spans_of(design.pieces), angle_at(piece.span, u))
    angle_is_on_piece(piece.span, u)
    if index < earlier - 1 {
      tiling.angle_is_in_order(spans, index, angle, earlier - 1)
      prove angle.is_at_most(design.pieces[earlier - 1].span.start.value())
    }

    if started <= index {
      tiling.angle_is_in_order(spans, index, angle, started)
      prove design.pieces[started].span.start.value().is_at_most(angle)
    }
  }

  (max(earlier - 1, 0), started)
}

// In order along the piece.
pub fn parts(limit: Span, piece: Span) -> List<Part> {
  claim every u: Rational {
    covers(limit, piece, u) == any part in result { part.has(u) }
  }

  claim every part in result { part.has(part.from.value()) }

  var found = List<Part>()
  for turns in -1..2 {
    invariant every u: Rational {
      (u.is_from_0_to_1() and any done in -1..turns { covers_in_turn(limit, piece, u, done) })
        == any part in found { part.has(u) }
    }

    if part_in_turn(limit, piece, turns) is some(part) { found.push(part) }
  }

  prove every u: Rational {
    every turns: Int {
      if u.is_from_0_to_1() and covers_in_turn(limit, piece, u, turns) { -1 <= turns <= 1 }
    }
  } by {
    three_turns_are_enough(limit, piece, u, turns)
  }

  found
}

pub fn covers_start(limit: Span, piece: Span) -> Bool {
  claim result == covers(limit, piece, rational.of(0))

  found = parts(limit, piece)

  // No part begins before the piece does, so one that has its start begins there.
  prove every part in found { covers(limit, piece, part.from.value()) }
  prove every part in found { part.from.value().is_from_0_to_1() }
  prove every part in found {
    part.from.is_zero() == part.from.value().equals(rational.of(0))
  }

  prove every part in found { part.has(rational.of(0)) == part.from.is_zero() }
  found.any(part => part.from.is_zero())
}

fn part_in_turn(limit: Span, piece: Span, turns: Int) -> Part? {
  claim every u: Rational {
    (u.is_from_0_to_1() and covers_in_turn(limit, piece, u, turns))
      == (result is some(part) and part.has(u))
  }

  claim if result is some(part) { part.has(part.from.value()) }

  (from, to) = ends_in_turn(limit, piece, turns)
  if to.is_below(whole(0)) or whole(1).is_below(from) { return none }
  Part {
    from: if from.is_below(whole(0)) { whole(0) } else { from },
    to: if whole(1).is_below(to) { whole(1) } else { to },
  }
}

// The u at each end of the limit, which may be off the piece.
fn ends_in_turn(limit: Span, piece: Span, turns: Int) -> (Fraction, Fraction) {
  claim result.0.value().is_at_most(result.1.value())
  claim every u: Rational {
    covers_in_turn(limit, piece, u, turns) == u.is_between(result.0.value(), result.1.value())
  }

  (start, end) = angles_in_turn(limit, turns)
  (unwrapped_u(piece, start), unwrapped_u(piece, end))
}

// The angle at each end of the limit, once it's moved on by so many turns.
fn angles_in_turn(limit: Span, turns: Int) -> (Fraction, Fraction) {
  claim result.0.value().is_at_most(result.1.value())
  claim every piece: Span, u: Rational {
    covers_in_turn(limit, piece, u, turns)
      == angle_at(piece, u).is_between(result.0.value(), result.1.value())
  }

  start = limit.start.add(whole(full_turn * turns))
  end = start.add(limit.length)
  proof {
    first = limit.start.value().plus(rational.of(360 * turns))
    rational.sums_agree(start.value(), limit.length.value(), first, limit.length.value())
    prove first.is_at_most(first.plus(limit.length.value()))
  }

  (start, end)
}

// How far along the piece an angle is. It's below 0 before the piece, and above 1 after it.
fn unwrapped_u(piece: Span, angle: Fraction) -> Fraction {
  claim angle_at(piece, result.value()).equals(angle.value())
  claim every u: Rational {
    u.is_at_most(result.value()) == angle_at(piece, u).is_at_most(angle.value())
      and result.value().is_at_most(u) == angle.value().is_at_most(angle_at(piece, u))
  } by {
    angles_rise_with_u(piece, u, result.value())
  }

  distance = angle.sub(piece.start)
  along = distance.div(piece.length)
  proof quotient_leads_back(piece, angle.value(), distance.value(), along.value())
  along
}

proof fn quotient_leads_back(piece: Span, angle: Rational, distance: Rational, u: Rational) {
  spec (start, length) = (piece.start.value(), piece.length.value())

  require distance.equals(angle.minus(start)), u.equals(distance.over(length))

  claim angle_at(piece, u).equals(angle)

  prove length.times(u).equals(distance)
  rational.sums_agree(start, length.times(u), start, angle.minus(start))
  prove start.plus(angle.minus(start)).equals(angle)
}

proof fn angles_rise_with_u(piece: Span, a: Rational, b: Rational) {
  claim angle_at(piece, a).is_at_most(angle_at(piece, b)) == a.is_at_most(b)

  length = piece.length.value()
  rational.scaling_keeps_order(a, b, length)
  rational.adding_keeps_order(length.times(a), length.times(b), piece.start.value())
}

proof fn angle_is_on_piece(piece: Span, u: Rational) {
  require u.is_from_0_to_1()
  claim angle_at(piece, u).is_between(piece.start.value(), piece.stop())

  angles_rise_with_u(piece, rational.of(0), u)
  angles_rise_with_u(piece, u, rational.of(1))
  prove angle_at(piece, rational.of(0)).equals(piece.start.value())
  prove angle_at(piece, rational.of(1)).equals(piece.stop())
}

proof fn three_turns_are_enough(limit: Span, piece: Span, u: Rational, turns: Int) {
  require u.is_from_0_to_1(), covers_in_turn(limit, piece, u, turns)
  claim -1 <= turns <= 1

  angles_rise_with_u(piece, rational.of(0), u)
  angles_rise_with_u(piece, u, rational.of(1))
  prove rational.of(0).is_at_most(angle_at(piece, rational.of(0)))
  prove angle_at(piece, rational.of(1)).is_below(rational.of(720))
  first = limit.start.value().plus(rational.of(360 * turns))
  prove rational.of(360 * turns).is_at_most(first)
  prove first.is_below(rational.of(360 * turns + 360))
  rational.sums_keep_order(
    first,
    limit.length.value(),
    rational.of(360 * turns + 360),
    rational.of(360),
  )
  prove first.plus(limit.length.value()).is_below(rational.of(360 * turns + 720))
}

// `covers` again, in the terms that conditions use: an angle that the limit goes on from or leads
// up to is covered on the piece that goes on from it, and on the one that leads up to it.
pub proof fn both_sides_are_covered(limit: Span, piece: Span, angle: Rational, u: Rational) {
  require is_in_turn(angle), limit.u_after(angle) is not none or limit.u_before(angle) is not none
  require piece.u_after(angle) == u or piece.u_before(angle) == u
  claim covers(limit, piece, u)

  later = a_turn_after(angle)
  piece_laps = if piece.u_after(angle) == u {
    if angle.is_below(piece.start.value()) { 1 } else { 0 }
  } else if angle.is_at_most(piece.start.value()) {
    1
  } else {
    0
  }

  limit_laps = if angle.is_between(limit.start.value(), limit.stop()) { 0 } else { 1 }
  on_piece = if piece_laps == 0 { angle } else { later }
  on_limit = if limit_laps == 0 { angle } else { later }
  prove u == piece.u_of(on_piece)
  prove on_piece.is_between(piece.start.value(), piece.stop())
  prove on_limit.is_between(limit.start.value(), limit.stop())
  u_runs_from_0_to_1(piece, on_piece)
  turned_angle_is_covered(limit, piece, on_limit, on_piece, piece_laps - limit_laps)
}

proof fn turned_angle_is_covered(
  limit: Span,
  piece: Span,
  on_limit: Rational,
  on_piece: Rational,
  turns: Int,
) {
  spec shift = rational.of(360 * turns)

  require on_limit.is_between(limit.start.value(), limit.stop()),
    on_piece.equals(on_limit.plus(shift))

  claim covers_in_turn(limit, piece, piece.u_of(on_piece), turns)

  quotient_leads_back(piece, on_piece, on_piece.minus(piece.start.value()), piece.u_of(on_piece))
  rational.adding_keeps_order(limit.start.value(), on_limit, shift)
  rational.adding_keeps_order(on_limit, limit.stop(), shift)
}
