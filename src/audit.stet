// Checks a solved motion against its design by evaluating the curves. It shares neither the
// equations nor the elimination with the solver, and looks at both sides of every joint.
import ./curve { Curve }
import ./design { Condition, Design }
import ./motion { sides_agree }
import ./rational { Rational }
import ./span { is_in_turn }
import ./spots { Spot }
import ./statement { Target }

pub spec fn conditions_hold(design: Design, lifts: [Curve]) -> Bool {
  lifts.size == design.pieces.size
    and every condition in design.conditions { holds(design, lifts, condition) }
}

// The condition holds on every piece that's at its angle, on the sides that it names.
spec fn holds(design: Design, lifts: [Curve], condition: Condition) -> Bool {
  require lifts.size == design.pieces.size

  every index, piece in design.pieces {
    every is_after: Bool {
      if spots.u_on(condition, piece.span, is_after) is some(u) {
        is_on_target(design, lifts, index, u, condition.target)
      }
    }
  }
}

spec fn is_on_target(
  design: Design,
  lifts: [Curve],
  piece: Int,
  u: Rational,
  target: Target,
) -> Bool {
  opaque

  require lifts.size == design.pieces.size, 0 <= piece < lifts.size

  motion.derivative(design, lifts, piece, target.quantity.order, u).equals(target.value.value())
}

// The first piece's joint is the one with the last piece.
pub spec fn joints_are_smooth(design: Design, lifts: [Curve]) -> Bool {
  lifts.size == design.pieces.size and every index, piece in design.pieces {
    every order in 0..=Int(piece.joint.smoothness) { sides_agree(design, lifts, index, order) }
  }
}

pub fn meets_conditions(design: Design, lifts: [Curve]) -> Bool {
  proved require lifts.size == design.pieces.size
  claim if result { conditions_hold(design, lifts) }

  design.conditions.all(condition => meets(design, lifts, condition))
}

fn meets(design: Design, lifts: [Curve], condition: Condition) -> Bool {
  proved require lifts.size == design.pieces.size, is_in_turn(condition.angle.value())
  claim if result { holds(design, lifts, condition) }

  spots.of_condition(design, condition)
    .all(spot => has_target(design, lifts, spot, condition.target))
}

fn has_target(design: Design, lifts: [Curve], spot: Spot, target: Target) -> Bool {
  proved require lifts.size == design.pieces.size, spot.piece < lifts.size
  claim every u: Rational {
    if result and spot.is_at(spot.piece, u) { is_on_target(design, lifts, spot.piece, u, target) }
  }

  motion.measure(design, lifts, spot, target.quantity.order) == target.value
}

pub fn has_smooth_joints(design: Design, lifts: [Curve]) -> Bool {
  proved require lifts.size == design.pieces.size
  claim if result { joints_are_smooth(design, lifts) }

  every index in 0..design.pieces.size { is_smooth(design, lifts, index) }
}

fn is_smooth(design: Design, lifts: [Curve], piece: Size) -> Bool {
  proved require lifts.size == design.pieces.size, piece < lifts.size
  claim if result {
    every order in 0..=Int(design.pieces[piece].joint.smoothness) {
      sides_agree(design, lifts, piece, order)
    }
  }

  // Higher derivatives than this are zero on both sides.
  before = spots.before_joint(design, piece).piece
  degree = max(lifts[before].numerator.degree(), lifts[piece].numerator.degree())
  smoothness = Int(design.pieces[piece].joint.smoothness)
  prove every order in degree + 1..=smoothness { sides_agree(design, lifts, piece, order) } by {
    curve.high_derivatives_vanish(
      lifts[before],
      order,
      design.pieces[before].span.length.value(),
      rational.of(1),
    )
    curve.high_derivatives_vanish(
      lifts[piece],
      order,
      design.pieces[piece].span.length.value(),
      rational.of(0),
    )
  }

  every order in 0..=min(smoothness, degree) { motion.is_continuous(design, lifts, piece, order) }
}
