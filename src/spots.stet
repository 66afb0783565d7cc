// Finds the places on a design's pieces that an angle, a condition or a joint stands for.
import ./design { Condition, Design, Joint, spans_of }
import ./fraction { Fraction, whole }
import ./rational { Rational }
import ./span { Span, is_in_turn }
import ./statement { Quantity }
import ./tiling

// A place on a piece, where u runs from 0 at its start to 1 at its end.
pub data Spot { piece: Size, u: Fraction }

// Whether the spot is this far along this piece.
pub spec fn Spot.is_at(self, piece: Int, u: Rational?) -> Bool {
  @piece == piece and u is some(along) and @u.value().equals(along)
}

// Where on a piece a condition has to hold, for one side of its angle. It's none if it needn't.
pub spec fn u_on(condition: Condition, span: Span, is_after: Bool) -> Rational? {
  if is_after {
    if condition.side is :before { none } else { span.u_after(condition.angle.value()) }
  } else {
    if condition.side is :after { none } else { span.u_before(condition.angle.value()) }
  }
}

// The end of the piece before this one, which is the other side of this one's joint.
pub fn before_joint(design: Design, piece: Size) -> Spot {
  claim if piece < design.pieces.size {
    result.is_at(tiling.previous(spans_of(design.pieces), piece), rational.of(1))
  }

  Spot { piece: (piece + design.pieces.size - 1) % design.pieces.size, u: whole(1) }
}

// At a joint, this is the start of the later piece.
pub fn locate(design: Design, angle: Fraction) -> Spot {
  claim result.piece < design.pieces.size
  claim if is_in_turn(angle.value()) {
    result.is_at(result.piece, design.pieces[result.piece].span.u_after(angle.value()))
  }

  started = design.pieces.partition_point(piece => not angle.is_below(piece.span.start))
  piece = if started == 0 { design.pieces.size - 1 } else { started - 1 }
  proof if is_in_turn(angle.value()) {
    tiling.last_started_has_angle(spans_of(design.pieces), started, angle.value())
  }

  Spot { piece, u: design.pieces[piece].span.u_at(angle) }
}

// The one or two places where a condition has to hold.
pub fn of_condition(design: Design, condition: Condition) -> List<Spot> {
  proved require is_in_turn(condition.angle.value())
  claim result.size > 0

  // No place where it has to hold is left out.
  claim every index, piece in design.pieces {
    every is_after: Bool {
      if u_on(condition, piece.span, is_after) is some(u) {
        any spot in result { spot.is_at(index, u) }
      }
    }
  }

  // And it's asked for nowhere else.
  claim every spot in result {
    spot.piece < design.pieces.size
      and (spot.is_at(spot.piece, u_on(condition, design.pieces[spot.piece].span, true))
        or spot.is_at(spot.piece, u_on(condition, design.pieces[spot.piece].span, false)))
  }

  spot = locate(design, condition.angle)
  proof {
    (spans, angle) = (spans_of(design.pieces), condition.angle.value())
    prove spot.u.is_zero() == spot.u.value().equals(rational.of(0))
    earlier = if spot.u.is_zero() { tiling.previous(spans, spot.piece) } else { spot.piece }
    tiling.side_before(spans, spot.piece, angle)
    prove every other, piece in design.pieces {
      other == spot.piece or piece.span.u_after(angle) is none
    } by {
      tiling.one_span_goes_on(spans, spot.piece, other, angle)
    }

    prove every other, piece in design.pieces {
      other == earlier or piece.span.u_before(angle) is none
    } by {
      tiling.one_span_leads_up(spans, earlier, other, angle)
    }
  }

  if not spot.u.is_zero() { return [spot] }
  match condition.side {
    :at => [spot, before_joint(design, spot.piece)]
    :before => [before_joint(design, spot.piece)]
    :after => [spot]
  }
}

// The joint that a spot is on, if it's at an end of its piece.
pub fn joint_at(design: Design, spot: Spot) -> Joint? {
  if spot.u.is_zero() { return design.pieces[spot.piece].joint }
  if spot.u == whole(1) { design.pieces[(spot.piece + 1) % design.pieces.size].joint } else { none }
}

// Whether the spot is on a joint that keeps this quantity the same on both sides.
pub fn is_joined(design: Design, spot: Spot, quantity: Quantity) -> Bool {
  joint_at(design, spot) is some(joint) and quantity.order <= joint.smoothness
}
