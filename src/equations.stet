// Turns a design into linear equations. The unknowns are the coefficients of its moves and holds.
import ./degrees
import ./design { Design }
import ./fraction { Fraction, whole }
import ./linear { Equation, Term }
import ./spots { Spot }

// Where an equation comes from. `order` is the derivative that the joint keeps continuous.
pub type Source = condition(index: Size, spot: Spot) | joint(piece: Size, order: Size)

pub data Demand { source: Source, equation: Equation }

// A piece's coefficients are the unknowns from `first` to `first + degree`. A mirror shares its
// move's, and reads them at 1 - u.
pub data Block { first: Size, degree: Size, length: Fraction, is_mirror: Bool }

pub fn Block.end(self) -> Size { @first + @degree + 1 }

pub fn blocks(design: Design) -> List<Block> {
  claim if succeeds { result.size == design.pieces.size }
  claim if succeeds {
    every index, piece in design.pieces {
      if piece.shape is :hold { result[index].degree == 0 }
    }
  }

  // The solver's time and memory grow with the degrees, however they were arrived at.
  claim if succeeds {
    every block in result { block.degree <= 100 }
  }

  chosen = degrees.choose(design)

  // Elimination leaves the last unknowns free, so what a mirrored move lacks shows among its own.
  (mirrored, others) = design.mirrored_and_others()
  var firsts = List<Size>.filled(chosen.size, 0), taken: Size = 0
  for index in others + mirrored {
    firsts[index] = taken
    taken += chosen[index] + 1
  }

  List.filled_by(chosen.size, index => {
    piece = design.pieces[index]
    Block {
      first: firsts[piece.original],
      degree: chosen[index],
      length: piece.span.length,
      is_mirror: piece.is_mirror(),
    }
  })
}

// Says that the lift's derivative of this order, by the angle, has this value at u.
pub fn Block.equation(self, u: Fraction, order: Size, value: Fraction) -> Equation {
  // A mirror runs through its move's polynomial from the other end, in the other direction.
  place = if @is_mirror { whole(1).sub(u) } else { copy u }
  length = if @is_mirror { @length.neg() } else { copy @length }

  // The term of this power gets the factor power! / (power - order)! * place^(power - order) /
  // length^order.
  var factor = whole(1), terms = List<Term>()
  for step in 1..=order { factor = factor.mul(whole(step)).div(length) }
  for power in order..=@degree {
    if factor.is_zero() { break }
    terms.push(Term { unknown: @first + power, factor })
    factor = factor.mul(place).mul(fraction.ratio(power + 1, power + 1 - order))
  }

  Equation { terms, total: value }
}

// The joint where the turn wraps around comes last, since it's the only one that ties distant
// unknowns together, and would fill in every row that came after it.
pub fn demands(design: Design, blocks: [Block]) -> List<Demand> {
  var demands = List<Demand>()
  for index, condition in design.conditions {
    target = condition.target
    for spot in spots.of_condition(design, condition) {
      equation = blocks[spot.piece].equation(spot.u, target.quantity.order, target.value)
      demands.push(Demand { source: :condition(index, spot), equation })

      // The joint carries the value to its other side, and one mistake should be one conflict.
      if spots.is_joined(design, spot, target.quantity) { break }
    }
  }

  for position in 1..=blocks.size {
    piece = position % blocks.size
    (before, after) = (blocks[position - 1], blocks[piece])

    // Higher derivatives than this are zero on both sides.
    highest = min(Int(design.pieces[piece].joint.smoothness), max(before.degree, after.degree))
    for order in 0..=highest {
      arriving = before.equation(whole(1), order, whole(0))
      leaving = after.equation(whole(0), order, whole(0))
      demands.push(Demand {
        source: :joint(piece, order),
        equation: arriving.minus(leaving, whole(1)),
      })
    }
  }

  demands
}
