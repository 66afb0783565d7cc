// Checks that a motion stays within its permitted travel.
import ./curve { Curve }
import ./design { Design, Piece }
import ./fraction { Fraction, last_place }
import ./rational { Rational }
import ./statement { wrapped }
import ./turning

table Limit | passing: Str | outward: Int | inward: Round {
  low       | "below"      | -1           | :ceiling
  high      | "above"      | 1            | :floor
}

pub spec fn leaves_travel(design: Design, lifts: [Curve]) -> Bool {
  any lift in lifts {
    passes(lift, :low, design.travel.low) or passes(lift, :high, design.travel.high)
  }
}

spec fn passes(lift: Curve, limit: Limit, value: Fraction) -> Bool {
  any u: Rational {
    u.is_from_0_to_1() and is_beyond(lift.value(u), limit, value.value())
  }
}

spec fn is_beyond(position: Rational, limit: Limit, value: Rational) -> Bool {
  if limit is :low { position.is_below(value) } else { value.is_below(position) }
}

// Returns a reason for each limit that each piece passes.
pub fn explain_all(design: Design, lifts: [Curve]) -> List<Text> {
  spec travel = design.travel
  claim if result.is_empty() {
    every lift in lifts {
      lift.never_below(travel.low) and lift.never_above(travel.high)
    }
  }

  // So a motion that only touches a limit is never refused.
  claim result.is_empty() or leaves_travel(design, lifts)

  (low, high) = (design.travel.low, design.travel.high)
  var reasons = List<Text>()
  for index, lift in lifts {
    piece = design.pieces[index]
    if lift.goes_below(low) { reasons.push(explain(piece, lift, :low, low)) }
    if lift.goes_above(high) { reasons.push(explain(piece, lift, :high, high)) }
  }

  reasons
}

// Uses more decimal places until the overshoot shows, however small it is.
fn explain(piece: Piece, lift: Curve, limit: Limit, value: Fraction) -> Text {
  claim passes(lift, limit, value)

  var places: Size = 6
  loop {
    worst = turning.extreme(lift, limit.outward, last_place(places + 3))
    reached = worst.value.rounded(places, limit.inward)
    if reached.compare(value) == limit.outward {
      prove is_beyond(lift.value(worst.u.value()), limit, value.value())
      angle = wrapped(piece.span.angle_at(worst.u).rounded(3, :half_even))
      what = "the {piece.name()} goes {limit.passing} {value}"
      return "overshoot: line {piece.line}: {what}, and reaches {reached} near {angle} degrees"
    }

    places *= 2
  }
}
