// A quantity on part of a piece, and the exact test of whether it goes past a limit there.
import big { Integer }
import ./curve { Curve }
import ./fraction { Fraction, whole }
import ./rational { Rational }
import ./signs
import ./span { Span }

// One end of a permitted range.
pub table Edge | passing: Str | outward: Int | inward: Round {
  low          | "below"      | -1           | :ceiling
  high         | "above"      | 1            | :floor
}

pub spec fn Edge.is_passed(self, limit: Rational, value: Rational) -> Bool {
  if self is :low { value.is_below(limit) } else { limit.is_below(value) }
}

// How far a value is toward the edge. For a height, this gives the value back.
pub fn Edge.height(self, value: Fraction) -> Fraction {
  if self is :low { value.neg() } else { value }
}

// The curve from one u to another, with both included. `span` is the whole piece's.
pub data Stretch { span: Span, curve: Curve, from: Fraction, to: Fraction }
  where not to.is_below(from)

pub fn whole_piece(span: Span, take curve: Curve) -> Stretch {
  claim result.curve == curve
  claim every u: Rational { result.has(u) == u.is_from_0_to_1() }

  Stretch { span, curve, from: whole(0), to: whole(1) }
}

pub spec fn Stretch.has(self, u: Rational) -> Bool { u.is_between(@from.value(), @to.value()) }

pub spec fn Stretch.takes(self, value: Fraction) -> Bool {
  any u: Rational { @has(u) and value.value().equals(@curve.value(u)) }
}

pub spec fn Stretch.passes(self, edge: Edge, limit: Fraction) -> Bool {
  any u: Rational { @has(u) and edge.is_passed(limit.value(), @curve.value(u)) }
}

pub fn Stretch.goes_past(self, edge: Edge, limit: Fraction) -> Bool {
  claim result or not @passes(edge, limit)

  excess = @curve.excess_over(limit)
  room = if edge is :low { excess } else { excess.scaled(Integer.from_int(-1)) }
  not signs.is_never_negative_between(room, @from, @to)
}
