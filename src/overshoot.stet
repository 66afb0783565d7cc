// Checks that a motion stays within its permitted travel.
import ./curve { Curve }
import ./design { Design, Piece }
import ./fraction { Fraction }
import ./rational { Rational }
import ./stretch { Edge }

pub spec fn leaves_travel(design: Design, lifts: [Curve]) -> Bool {
  any lift in lifts {
    passes(lift, :low, design.travel.low) or passes(lift, :high, design.travel.high)
  }
}

spec fn passes(lift: Curve, edge: Edge, limit: Fraction) -> Bool {
  any u: Rational {
    u.is_from_0_to_1() and edge.is_passed(limit.value(), lift.value(u))
  }
}

// Returns a reason for each limit that each piece passes.
pub fn explain_all(design: Design, lifts: [Curve]) -> List<Text> {
  spec travel = design.travel
  claim if result.is_empty() {
    every lift in lifts {
      lift.never_below(travel.low) and lift.never_above(travel.high)
    }
  }

  // So a motion that only touches a limit is never refused.
  claim result.is_empty() or leaves_travel(design, lifts)

  (low, high) = (design.travel.low, design.travel.high)
  var reasons = List<Text>()
  for index, lift in lifts {
    piece = design.pieces[index]
    if lift.goes_below(low) { reasons.push(explain(piece, lift, :low, low)) }
    if lift.goes_above(high) { reasons.push(explain(piece, lift, :high, high)) }
  }

  reasons
}

fn explain(piece: Piece, lift: Curve, edge: Edge, limit: Fraction) -> Text {
  claim passes(lift, edge, limit)

  excess = stretch.describe_excess([stretch.whole_piece(piece.span, lift)], edge, limit)
  "overshoot: line {piece.line}: the {piece.name()} {excess}"
}
