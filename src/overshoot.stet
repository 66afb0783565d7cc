// Checks that a motion stays within its permitted travel.
import ./curve { Curve }
import ./design { Design, Piece }
import ./excess
import ./fraction { Fraction }
import ./stretch { Edge }

pub spec fn leaves_travel(design: Design, lifts: [Curve]) -> Bool {
  any lift in lifts {
    not (lift.never_below(design.travel.low) and lift.never_above(design.travel.high))
  }
}

// Returns a reason for each end of the travel that each piece passes.
pub fn explain_all(design: Design, lifts: [Curve]) -> List<Text> {
  spec travel = design.travel
  claim if result.is_empty() {
    every lift in lifts {
      lift.never_below(travel.low) and lift.never_above(travel.high)
    }
  }

  // So a motion that only touches a limit is never refused.
  claim result.is_empty() or leaves_travel(design, lifts)

  var reasons = List<Text>()
  for index, lift in lifts {
    piece = design.pieces[index]
    if explain(piece, lift, :low, design.travel.low) is some(reason) { reasons.push(reason) }
    if explain(piece, lift, :high, design.travel.high) is some(reason) { reasons.push(reason) }
  }

  reasons
}

fn explain(piece: Piece, lift: Curve, edge: Edge, limit: Fraction) -> Text? {
  claim (result is none)
    == if edge is :low { lift.never_below(limit) } else { lift.never_above(limit) }

  what = try excess.describe([stretch.whole_piece(piece.span, lift)], edge, limit)
  "overshoot: line {piece.line}: the {piece.name()} {what}"
}
