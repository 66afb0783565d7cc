// Chooses the degree of each move that doesn't state one.
import big { Integer }
import ./curve { Curve }
import ./design { Design, Refusal }
import ./fraction { Fraction, whole }
import ./linear { Equation, System, Term }
import ./polynomial { Polynomial }
import ./spots
import ./statement { Degree, max_degree }

// Stands for the lift's derivative of this order, at a place on a move.
data Value { u: Fraction, order: Size }

// What a move counts toward its degree: the values that are kept continuous at its two ends, and
// the others that are stated.
data Counted { start_smoothness: Size = 0, end_smoothness: Size = 0, stated: Set<Value> = Set() }

// Each piece's degree. It refuses the design if a move would need one above the limit.
pub fn choose(design: Design) -> List<Degree> {
  claim if succeeds { result.size == design.pieces.size }
  claim if succeeds {
    every index, piece in design.pieces {
      if piece.shape is :hold { result[index] == 0 }
    }
  }

  counted = counted_values(design)
  var degrees = List<Degree>(), reasons = List<Text>()
  for index, piece in design.pieces {
    invariant if reasons.is_empty() {
      degrees.size == index and every done in 0..index {
        if design.pieces[done].shape is :hold { degrees[done] == 0 }
      }
    }

    match piece.shape {
      // A mirror's move may come later, so its degree is filled in below.
      :hold | :mirror(_) => degrees.push(0)
      :move(some(degree)) => degrees.push(degree)
      :move(none) => {
        if counted[index].lowest_degree() is some(degree) {
          degrees.push(degree)
        } else {
          reasons.push("line {piece.line}: the {piece.name()} needs a degree above {max_degree}")
        }
      }
    }
  }

  if not reasons.is_empty() { fail Refusal { reasons } }
  design.pieces.map(piece => degrees[piece.original])
}

// A mirror has its move's degree, so its values are counted on that move, from the other end.
fn counted_values(design: Design) -> List<Counted> {
  var counted = List.filled(design.pieces.size, Counted {})
  for index, piece in design.pieces {
    next = design.pieces[(index + 1) % design.pieces.size]
    (start, end) = if piece.is_mirror() {
      (next.joint, piece.joint)
    } else {
      (piece.joint, next.joint)
    }

    edit original = counted[piece.original]
    original.start_smoothness = max(original.start_smoothness, start.smoothness)
    original.end_smoothness = max(original.end_smoothness, end.smoothness)
  }

  for condition in design.conditions {
    for spot in spots.of_condition(design, condition) {
      piece = design.pieces[spot.piece]
      u = if piece.is_mirror() { whole(1).sub(spot.u) } else { copy spot.u }
      counted[piece.original].add(Value { u, order: condition.target.quantity.order })
    }
  }

  counted
}

// A value that's kept continuous is counted already.
fn Counted.add(edit self, take value: Value) {
  if value.u.is_zero() and value.order <= @start_smoothness { return }
  if value.u == whole(1) and value.order <= @end_smoothness { return }
  @stated.add(value)
}

// The lowest degree at which a move could meet every choice of these values. It's none if that's
// above the limit.
fn Counted.lowest_degree(self) -> Degree? {
  // Every value takes a coefficient. This comes first, so that a huge smoothness costs nothing.
  least = try Degree.of(@start_smoothness + @end_smoothness + 1 + @stated.size)

  var values = copy @stated
  for order in 0..=@start_smoothness { values.add(Value { u: whole(0), order }) }
  for order in 0..=@end_smoothness { values.add(Value { u: whole(1), order }) }

  // One coefficient each is enough for values that come with all the lower derivatives at their
  // place (Hermite interpolation). It may not be for a loose one, such as a speed with no position.
  loose = @stated.keys().filter(value => {
    any order in 0..value.order { not values.has(Value { u: copy value.u, order }) }
  })

  if loose.is_empty() { return least }

  // Each further coefficient lets the move add a bump, which leaves all but the loose values alone.
  var bump = polynomial.of([1])
  for value in values {
    if not loose.has(value) { bump = bump.times(zero_at(value.u)) }
  }

  // The bumps can set every loose value once there's an independent effect for each.
  var effects = System(loose.size)
  loop {
    degree = try Degree.of(bump.degree())
    _ = effects.add_if_independent(effect_on(loose, bump))
    if effects.free_count() == 0 { return degree }
    bump = bump.times(zero_at(whole(0)))
  }
}

fn zero_at(u: Fraction) -> Polynomial { Polynomial { coefficients: [u.top.neg(), u.bottom] } }

// A row with a term for each of the values that the bump changes.
fn effect_on(values: [Value], bump: Polynomial) -> Equation {
  lift = Curve { numerator: bump, denominator: Integer.from_int(1) }
  var terms = List<Term>()
  for unknown, value in values {
    factor = lift.differentiated(value.order, whole(1)).at(value.u)
    if not factor.is_zero() { terms.push(Term { unknown, factor }) }
  }

  Equation { terms, total: whole(0) }
}
