// A cam that has passed. Only this module can make one, and only a Cam can be reported.
import ./audit
import ./curve { Curve }
import ./design { Design, Refusal }
import ./overshoot
import ./solver
import ./statement { Quantity }

pub type Cam { pub readonly design: Design, pub readonly lifts: List<Curve> }
  claim @lifts.size == @design.pieces.size
  // Every stated condition holds, and every joint is as smooth as it was asked to be.
  claim audit.conditions_hold(@design, @lifts) and audit.joints_are_smooth(@design, @lifts)
  // A hold's lift is a constant.
  claim every index, piece in @design.pieces {
    if piece.shape is :hold { @lifts[index].numerator.degree() == 0 }
  }
  // No piece leaves the permitted travel, at any angle.
  claim every lift in @lifts {
    lift.never_below(@design.travel.low) and lift.never_above(@design.travel.high)
  }

pub fn Cam.new(take design: Design) -> Cam {
  claim if succeeds { result.design == design }

  lifts = solver.solve(design)
  if not (audit.meets_conditions(design, lifts) and audit.has_smooth_joints(design, lifts)) {
    panic("the solver's answer doesn't meet the design")
  }

  reasons = overshoot.explain_all(design, lifts)
  if not reasons.is_empty() { fail Refusal { reasons } }
  Cam { design, lifts }
}

pub fn Cam.curve(self, piece: Size, quantity: Quantity) -> Curve {
  require piece < @lifts.size

  @lifts[piece].differentiated(quantity.order, @design.pieces[piece].span.length)
}
