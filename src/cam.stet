// A cam that has passed. Only this module can make one, and only a Cam can be reported.
import ./audit
import ./coverage
import ./curve { Curve }
import ./design { Design, Limit, Refusal, spans_of }
import ./limits
import ./motion
import ./overshoot
import ./rational { Rational }
import ./shaft
import ./solver
import ./span { is_in_turn }
import ./statement { Quantity }
import ./tiling

pub type Cam { pub readonly design: Design, pub readonly lifts: List<Curve> }
  claim @lifts.size == @design.pieces.size
  // Every stated condition holds, and every joint is as smooth as it was asked to be.
  claim audit.conditions_hold(@design, @lifts) and audit.joints_are_smooth(@design, @lifts)
  // A hold's lift is a constant.
  claim every index, piece in @design.pieces {
    if piece.shape is :hold { @lifts[index].numerator.degree() == 0 }
  }
  // A mirror's lift at u is its move's at 1 - u.
  claim every index, piece in @design.pieces {
    if piece.shape is :mirror(_) { @lifts[index].mirrors(@lifts[piece.original]) }
  }
  // No piece leaves the permitted travel, at any angle.
  claim every lift in @lifts {
    lift.never_below(@design.travel.low) and lift.never_above(@design.travel.high)
  }
  // No limit is broken, at any angle that it covers.
  claim limits.all_hold(@design, @lifts, @design.checked_rpm().value())

pub fn Cam.new(take design: Design) -> Cam {
  claim if succeeds { result.design == design }

  // A design that can be solved is refused only if it really leaves its travel or breaks a limit.
  claim if fails and solver.solve(design) returns lifts {
    overshoot.leaves_travel(design, lifts)
      or not limits.all_hold(design, lifts, design.checked_rpm().value())
  }

  lifts = solver.solve(design)
  if not (audit.meets_conditions(design, lifts) and audit.has_smooth_joints(design, lifts)) {
    panic("the solver's answer doesn't meet the design")
  }

  overshoots = overshoot.explain_all(design, lifts)
  var reasons = overshoots + limits.explain_all(design, lifts, design.checked_rpm())
  if reasons.is_empty() { return Cam { design, lifts } }

  if overshoots.is_empty() and shaft.can_pass(design, lifts) {
    reasons.push(shaft.passing_line(design, lifts))
  }

  fail Refusal { reasons }
}

// The pusher's position, speed, acceleration or jerk, where u runs from 0 to 1 across the piece.
pub spec fn Cam.motion(self, piece: Int, quantity: Quantity, u: Rational) -> Rational {
  require 0 <= piece < @lifts.size

  motion.derivative(@design, @lifts, piece, quantity.order, u)
}

// Whether the quantity is from `low` to `high`, all the way across every piece.
pub spec fn Cam.stays_within(self, quantity: Quantity, low: Rational, high: Rational) -> Bool {
  every piece in 0..@lifts.size {
    every u: Rational {
      if u.is_from_0_to_1() { @motion(piece, quantity, u).is_between(low, high) }
    }
  }
}

// The lemmas from here on restate the claims on Cam as what the pusher does. Each cites its rule in
// NOTES.md.

// Rule 3: a hold stays perfectly still.
pub proof fn holds_are_still(cam: Cam, piece: Int, u: Rational) {
  require 0 <= piece < cam.lifts.size, cam.design.pieces[piece].shape is :hold
  claim cam.motion(piece, :position, u) == cam.motion(piece, :position, rational.of(0))
  claim cam.motion(piece, :speed, u).top == 0 and cam.motion(piece, :acceleration, u).top == 0
}

// Rule 4: the pusher never leaves its travel.
pub proof fn travel_is_kept(cam: Cam) {
  spec travel = cam.design.travel
  claim cam.stays_within(:position, travel.low.value(), travel.high.value())

  prove every piece in 0..cam.lifts.size {
    every u: Rational {
      if u.is_from_0_to_1() {
        cam.motion(piece, :position, u).is_between(travel.low.value(), travel.high.value())
      }
    }
  } by {
    curve.value_is_derivative_0(cam.lifts[piece], cam.design.pieces[piece].span.length.value(), u)
  }
}

// Rule 9: a mirror plays backward whichever piece starts at the angle that it names.
pub proof fn mirrors_play_backward(cam: Cam, piece: Int, other: Int, u: Rational) {
  spec pieces = cam.design.pieces

  require 0 <= piece < pieces.size, 0 <= other < pieces.size
  require pieces[piece].shape == :mirror(pieces[other].span.start)

  claim cam.motion(piece, :position, u) == cam.motion(other, :position, rational.of(1).minus(u))

  tiling.spans_are_in_order(spans_of(pieces), other, pieces[piece].original)
  tiling.spans_are_in_order(spans_of(pieces), pieces[piece].original, other)
  prove other == pieces[piece].original
  curve.value_is_derivative_0(cam.lifts[piece], pieces[piece].span.length.value(), u)
  curve.value_is_derivative_0(
    cam.lifts[other],
    pieces[other].span.length.value(),
    rational.of(1).minus(u),
  )
}

// Rule 4: a limit is kept on either side of each angle that it covers.
pub proof fn limit_is_kept(cam: Cam, limit: Limit, angle: Rational, piece: Int, u: Rational) {
  require cam.design.limits.has(limit), 0 <= piece < cam.lifts.size, is_in_turn(angle)
  require limit.span.u_after(angle) is not none or limit.span.u_before(angle) is not none

  spec span = cam.design.pieces[piece].span

  require span.u_after(angle) == u or span.u_before(angle) == u

  spec range = limit.range
  spec value = cam.motion(piece, range.quantity, u)
  claim if range.quantity is :position { value.is_between(range.low.value(), range.high.value()) }
  claim range.quantity is :position or cam.design.rpm is not none
  claim if cam.design.rpm is some(stated) {
    value.times(stated.value().times(rational.of(6)).to_the(range.quantity.order))
      .is_between(range.low.value(), range.high.value())
  }

  coverage.both_sides_are_covered(limit.span, span, angle, u)
  rpm = cam.design.checked_rpm().value()
  prove limits.is_in_range(cam.design, cam.lifts, limit, rpm)
  prove limits.value_at(cam.design, cam.lifts, limit, rpm, piece, u)
    .is_between(range.low.value(), range.high.value())
  prove limits.value_at(cam.design, cam.lifts, limit, rpm, piece, u)
    == value.times(rpm.times(rational.of(6)).to_the(range.quantity.order))
}

pub fn Cam.curve(self, piece: Size, quantity: Quantity) -> Curve {
  require piece < @lifts.size
  claim every u: Rational { result.value(u) == @motion(piece, quantity, u) }

  @lifts[piece].differentiated(quantity.order, @design.pieces[piece].span.length)
}
