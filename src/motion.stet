// Measures a solved motion: its derivatives at a place, and what jumps at its joints.
import ./curve { Curve }
import ./design { Design, spans_of }
import ./fraction { Fraction, whole }
import ./rational { Rational }
import ./spots { Spot }
import ./statement { Quantity }
import ./tiling

// The lift's derivative of this order by the angle, where u runs from 0 to 1 across the piece.
pub spec fn derivative(
  design: Design,
  lifts: [Curve],
  piece: Int,
  order: Int,
  u: Rational,
) -> Rational {
  require lifts.size == design.pieces.size, 0 <= piece < lifts.size

  lifts[piece].derivative(order, design.pieces[piece].span.length.value(), u)
}

pub fn measure(design: Design, lifts: [Curve], spot: Spot, order: Size) -> Fraction {
  proved require lifts.size == design.pieces.size, spot.piece < lifts.size
  claim every u: Rational {
    if spot.u.value().equals(u) {
      result.value().equals(derivative(design, lifts, spot.piece, order, u))
    }
  }

  lifts[spot.piece].differentiated(order, design.pieces[spot.piece].span.length).at(spot.u)
}

// Whether this derivative is the same on both sides of the joint where the piece starts.
pub spec fn sides_agree(design: Design, lifts: [Curve], piece: Int, order: Int) -> Bool {
  require lifts.size == design.pieces.size, 0 <= piece < lifts.size

  arriving = derivative(
    design,
    lifts,
    tiling.previous(spans_of(design.pieces), piece),
    order,
    rational.of(1),
  )
  arriving.equals(derivative(design, lifts, piece, order, rational.of(0)))
}

pub fn is_continuous(design: Design, lifts: [Curve], piece: Size, order: Size) -> Bool {
  proved require lifts.size == design.pieces.size, piece < lifts.size
  claim result == sides_agree(design, lifts, piece, order)

  arriving = measure(design, lifts, spots.before_joint(design, piece), order)
  arriving.equals(measure(design, lifts, Spot { piece, u: whole(0) }, order))
}

// What really jumps at the joint where the piece starts: the speed, or else the acceleration.
pub fn jolt(design: Design, lifts: [Curve], piece: Size) -> Quantity? {
  proved require lifts.size == design.pieces.size, piece < lifts.size
  claim match result {
    none => sides_agree(design, lifts, piece, 1) and sides_agree(design, lifts, piece, 2)
    some(:speed) => not sides_agree(design, lifts, piece, 1)
    some(:acceleration) =>
      sides_agree(design, lifts, piece, 1) and not sides_agree(design, lifts, piece, 2)
    some(:position | :jerk) => false
  }

  if not is_continuous(design, lifts, piece, Quantity.speed.order) { return :speed }
  if is_continuous(design, lifts, piece, Quantity.acceleration.order) {
    none
  } else {
    :acceleration
  }
}
