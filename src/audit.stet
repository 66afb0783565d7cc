// Checks a solved motion against its design by evaluating the curves. It shares neither the
// equations nor the elimination with the solver, and looks at both sides of every joint.
import ./curve { Curve }
import ./design { Design, Spot }
import ./fraction { Fraction, whole }

pub fn meets_conditions(design: Design, lifts: [Curve]) -> Bool {
  design.conditions.all(condition => {
    target = condition.target
    design.spots(condition)
      .all(spot => measure(design, lifts, spot, target.quantity.order) == target.value)
  })
}

pub fn has_smooth_joints(design: Design, lifts: [Curve]) -> Bool {
  for index, piece in design.pieces {
    // Higher derivatives than this are zero on both sides.
    before = design.before_joint(index).piece
    degree = max(lifts[before].numerator.degree(), lifts[index].numerator.degree())
    for order in 0..=min(Int(piece.joint.smoothness), degree) {
      if not is_continuous(design, lifts, index, order) { return false }
    }
  }

  true
}

// Whether this derivative is the same on both sides of the joint where the piece starts.
pub fn is_continuous(design: Design, lifts: [Curve], piece: Size, order: Size) -> Bool {
  arriving = measure(design, lifts, design.before_joint(piece), order)
  arriving == measure(design, lifts, Spot { piece, u: whole(0) }, order)
}

fn measure(design: Design, lifts: [Curve], spot: Spot, order: Size) -> Fraction {
  lifts[spot.piece].differentiated(order, design.pieces[spot.piece].span.length).at(spot.u)
}
