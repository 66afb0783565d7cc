// Checks that a motion stays within its permitted travel.
import ./curve { Curve }
import ./design { Design, Piece }
import ./fraction { Fraction }

// Returns a reason for each limit that each piece passes.
pub fn explain_all(design: Design, lifts: [Curve]) -> List<Text> {
  spec travel = design.travel
  claim if result.is_empty() {
    every lift in lifts {
      lift.never_below(travel.low) and lift.never_above(travel.high)
    }
  }

  (low, high) = (design.travel.low, design.travel.high)
  var reasons = List<Text>()
  for index, lift in lifts {
    piece = design.pieces[index]
    if lift.goes_below(low) { reasons.push(explain(piece, "below", low)) }
    if lift.goes_above(high) { reasons.push(explain(piece, "above", high)) }
  }

  reasons
}

fn explain(piece: Piece, direction: Str, limit: Fraction) -> Text {
  "overshoot: line {piece.line}: the {piece.name()} goes {direction} {limit}"
}
