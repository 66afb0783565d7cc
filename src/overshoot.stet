// Checks that a motion stays within its permitted travel.
import ./curve { Curve }
import ./design { Design, Piece }
import ./excess
import ./statement { Travel }
import ./stretch

pub spec fn leaves_travel(design: Design, lifts: [Curve]) -> Bool {
  any lift in lifts {
    not (lift.never_below(design.travel.low) and lift.never_above(design.travel.high))
  }
}

// Returns a reason for each end of the travel that each piece passes.
pub fn explain_all(design: Design, lifts: [Curve]) -> List<Text> {
  spec travel = design.travel
  claim if result.is_empty() {
    every lift in lifts {
      lift.never_below(travel.low) and lift.never_above(travel.high)
    }
  }

  // So a motion that only touches a limit is never refused.
  claim result.is_empty() or leaves_travel(design, lifts)

  var reasons = List<Text>()
  for index, lift in lifts {
    reasons += explain(design.pieces[index], lift, design.travel)
  }

  reasons
}

fn explain(piece: Piece, lift: Curve, travel: Travel) -> List<Text> {
  claim result.is_empty() == (lift.never_below(travel.low) and lift.never_above(travel.high))

  excess.describe_both([stretch.whole_piece(piece.span, lift)], travel.low, travel.high)
    .map(what => "overshoot: line {piece.line}: the {piece.name()} {what}")
}
