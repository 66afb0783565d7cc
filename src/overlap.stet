// Which parts of a piece a limit covers. Either may run through 360.
import ./fraction { Fraction, whole }
import ./rational { Rational }
import ./statement { Span, full_turn }

// Whether the limit covers the place on the piece, where u runs from 0 to 1 across that. Both spans
// have both of their ends, so an angle on a joint is covered on both of its pieces.
pub spec fn covers(limit: Span, piece: Span, u: Rational) -> Bool {
  u.is_from_0_to_1() and any turns: Int { covers_in_turn(limit, piece, u, turns) }
}

// The place's angle is within the limit's, once those are moved on by so many turns.
spec fn covers_in_turn(limit: Span, piece: Span, u: Rational, turns: Int) -> Bool {
  angle = piece.start.value().plus(piece.length.value().times(u))
  first = limit.start.value().plus(rational.of(360 * turns))
  angle.is_between(first, first.plus(limit.length.value()))
}

// From one u to another, with both included. They may be the same.
pub data Part { from: Fraction, to: Fraction }

pub spec fn Part.has(self, u: Rational) -> Bool { u.is_between(@from.value(), @to.value()) }

// In order along the piece.
pub fn parts(limit: Span, piece: Span) -> List<Part> {
  claim every u: Rational {
    covers(limit, piece, u) == any part in result { part.has(u) }
  }

  [-1, 0, 1].filter_map(turns => part_in_turn(limit, piece, turns))
}

pub fn covers_start(limit: Span, piece: Span) -> Bool {
  claim result == covers(limit, piece, rational.of(0))

  parts(limit, piece).any(part => part.from.is_zero())
}

fn part_in_turn(limit: Span, piece: Span, turns: Int) -> Part? {
  // These are in degrees from the piece's start.
  first = limit.start.add(whole(full_turn * turns)).sub(piece.start)
  last = first.add(limit.length)
  if last.sign() < 0 or piece.length.is_below(first) { return none }
  Part {
    from: if first.sign() < 0 { whole(0) } else { first.div(piece.length) },
    to: if piece.length.is_below(last) { whole(1) } else { last.div(piece.length) },
  }
}
