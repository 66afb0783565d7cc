// Chooses the degree of each move that doesn't state one.
import big { Integer }
import ./curve { Curve }
import ./design { Design, Refusal }
import ./fraction { Fraction, whole }
import ./linear { Equation, System, Term }
import ./polynomial { Polynomial }
import ./statement { Degree, max_degree }

// Stands for the lift's derivative of this order, at a place on a move.
data Value { u: Fraction, order: Size }

// Each piece's degree. It refuses the design if a move would need one above the limit.
pub fn choose(design: Design) -> List<Degree> {
  claim if succeeds { result.size == design.pieces.size }
  claim if succeeds {
    every index, piece in design.pieces {
      if piece.shape is :hold { result[index] == 0 }
    }
  }

  stated = stated_values(design)
  var degrees = List<Degree>(), reasons = List<Text>()
  for index, piece in design.pieces {
    match piece.shape {
      // A mirror's move may come later, so its degree is filled in below.
      :hold | :mirror(_) => degrees.push(0)
      :move(some(degree)) => degrees.push(degree)
      :move(none) => {
        next = design.pieces[(index + 1) % design.pieces.size]
        if lowest(piece.joint.smoothness, next.joint.smoothness, stated[index]) is some(degree) {
          degrees.push(degree)
        } else {
          reasons.push("line {piece.line}: the {piece.name()} needs a degree above {max_degree}")
        }
      }
    }
  }

  if not reasons.is_empty() { fail Refusal { reasons } }
  design.pieces.map(piece => degrees[piece.original])
}

// For each piece, the values that conditions name, apart from those that its joints keep
// continuous.
fn stated_values(design: Design) -> List<Set<Value>> {
  var stated = List.filled(design.pieces.size, Set<Value>())
  for condition in design.conditions {
    quantity = condition.target.quantity
    for spot in design.spots(condition) {
      if design.is_joined(spot, quantity) { continue }
      stated[spot.piece].add(Value { u: spot.u, order: quantity.order })
    }
  }

  stated
}

// The lowest degree at which a move could meet every choice of the values that are stated on it,
// and of those that its two joints keep continuous. It's none if that's above the limit.
fn lowest(start_smoothness: Size, end_smoothness: Size, stated: Set<Value>) -> Degree? {
  // Every value takes a coefficient. This comes first, so that a huge smoothness costs nothing.
  least = try Degree.of(start_smoothness + end_smoothness + 1 + stated.size)

  var values = copy stated
  for order in 0..=start_smoothness { values.add(Value { u: whole(0), order }) }
  for order in 0..=end_smoothness { values.add(Value { u: whole(1), order }) }

  // One coefficient each is enough for values that come with all the lower derivatives at their
  // place (Hermite interpolation). It may not be for a loose one, such as a speed with no position.
  loose = stated.keys().filter(value => {
    any order in 0..value.order { not values.has(Value { u: copy value.u, order }) }
  })

  if loose.is_empty() { return least }

  // Each further coefficient lets the move add a bump, which leaves all but the loose values alone.
  var bump = polynomial.of([1])
  for value in values {
    if not loose.has(value) { bump = bump.times(zero_at(value.u)) }
  }

  // The bumps can set every loose value once there's an independent effect for each.
  var effects = System(loose.size)
  loop {
    degree = try Degree.of(bump.degree())
    _ = effects.add_if_independent(effect_on(loose, bump))
    if effects.free_count() == 0 { return degree }
    bump = bump.times(zero_at(whole(0)))
  }
}

fn zero_at(u: Fraction) -> Polynomial { Polynomial { coefficients: [u.top.neg(), u.bottom] } }

// A row with a term for each of the values that the bump changes.
fn effect_on(values: [Value], bump: Polynomial) -> Equation {
  lift = Curve { numerator: bump, denominator: Integer.from_int(1) }
  var terms = List<Term>()
  for unknown, value in values {
    factor = lift.differentiated(value.order, whole(1)).at(value.u)
    if not factor.is_zero() { terms.push(Term { unknown, factor }) }
  }

  Equation { terms, total: whole(0) }
}
