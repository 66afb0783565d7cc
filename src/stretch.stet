// A quantity on part of a piece, and how far it goes there.
import big { Integer }
import ./curve { Curve }
import ./fraction { Fraction, whole }
import ./rational { Rational }
import ./samples
import ./signs
import ./span { Span }
import ./summit

// One end of a permitted range.
pub table Edge | passing: Str | outward: Int | inward: Round {
  low          | "below"      | -1           | :ceiling
  high         | "above"      | 1            | :floor
}

pub spec fn Edge.is_passed(self, limit: Rational, value: Rational) -> Bool {
  if self is :low { value.is_below(limit) } else { limit.is_below(value) }
}

// The curve from one u to another, with both included. `span` is the whole piece's.
pub data Stretch { span: Span, curve: Curve, from: Fraction, to: Fraction }
  where not to.is_below(from)

pub fn whole_piece(span: Span, take curve: Curve) -> Stretch {
  claim result.curve == curve
  claim every u: Rational { result.has(u) == u.is_from_0_to_1() }

  Stretch { span, curve, from: whole(0), to: whole(1) }
}

pub spec fn Stretch.has(self, u: Rational) -> Bool { u.is_between(@from.value(), @to.value()) }

pub spec fn Stretch.passes(self, edge: Edge, limit: Fraction) -> Bool {
  any u: Rational { @has(u) and edge.is_passed(limit.value(), @curve.value(u)) }
}

pub fn Stretch.goes_past(self, edge: Edge, limit: Fraction) -> Bool {
  claim result or not @passes(edge, limit)

  excess = @curve.excess_over(limit)
  room = if edge is :low { excess } else { excess.scaled(Integer.from_int(-1)) }
  not signs.is_never_negative_between(room, @from, @to)
}

// A value that's really taken, at an angle that may be past 360.
pub data Reach { value: Fraction, angle: Fraction }

// It's within `tolerance` of the farthest that any of the stretches goes toward the edge.
pub fn farthest(stretches: [Stretch], edge: Edge, tolerance: Fraction) -> Reach {
  claim any stretch in stretches { stretch.takes(result.value) }

  var best = stretches[0].farthest(edge, tolerance)
  for stretch in stretches[1..] {
    reach = stretch.farthest(edge, tolerance)
    if reach.value.compare(best.value) == edge.outward { best = reach }
  }

  best
}

spec fn Stretch.takes(self, value: Fraction) -> Bool {
  any u: Rational { @has(u) and value.value().equals(@curve.value(u)) }
}

fn Stretch.farthest(self, edge: Edge, tolerance: Fraction) -> Reach {
  claim @takes(result.value)

  (lowest, highest) = samples.extremes(@curve, tolerance, @from, @to)
  sample = if edge is :low { lowest } else { highest }
  Reach { value: sample.value, angle: @span.angle_at(sample.u) }
}

// Says how far stretches go past a limit. It's none if they don't.
pub fn describe_excess(stretches: [Stretch], edge: Edge, limit: Fraction) -> Text? {
  claim (result is none) == not any each in stretches { each.passes(edge, limit) }

  beyond = stretches.filter(each => each.goes_past(edge, limit))
  if beyond.is_empty() { none } else { describe_worst(beyond, edge, limit) }
}

// It uses more decimal places until the excess shows, however little it is.
fn describe_worst(stretches: [Stretch], edge: Edge, limit: Fraction) -> Text {
  claim any stretch in stretches { stretch.passes(edge, limit) }

  var places: Size = 6
  loop {
    tolerance = samples.tolerance_for(places)
    worst = farthest(stretches, edge, tolerance)
    reached = worst.value.rounded(places, edge.inward)
    if reached.compare(limit) == edge.outward {
      angle =
        summit.angle(stretches, [edge], summit.toward(edge, worst.value), worst.angle, tolerance)
      return "goes {edge.passing} {limit}, and reaches {reached} near {angle} degrees"
    }

    places *= 2
  }
}
