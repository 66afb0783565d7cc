// Solves all the pieces together.
import ./conflicts
import ./curve { Curve }
import ./design { Design, Refusal }
import ./equations
import ./linear { System }
import ./missing

// One mistake in a spline can give a conflict at every later joint, so the rest are only counted.
const most_conflicts = 5

// Returns each piece's lift, if just one motion meets the design's conditions.
pub fn solve(design: Design) -> List<Curve> {
  claim if succeeds { result.size == design.pieces.size }
  claim if succeeds {
    every index, piece in design.pieces {
      if piece.shape is :hold { result[index].numerator.degree() == 0 }
    }
  }

  claim if succeeds {
    every index, piece in design.pieces {
      if piece.shape is :mirror(_) { result[index].mirrors(result[piece.original]) }
    }
  }

  blocks = equations.blocks(design)
  demands = equations.demands(design, blocks)
  var system = System(blocks.sum(block => if block.is_mirror { 0 } else { block.degree + 1 }))
  var reasons = List<Text>(), unnamed = 0
  for label, demand in demands {
    :conflict(labels) = system.add(demand.equation, label) else continue
    if reasons.size < most_conflicts {
      reasons.push(conflicts.explain(design, blocks, labels.map(each => demands[each].source)))
    } else {
      unnamed += 1
    }
  }

  if unnamed == 1 { reasons.push("and 1 more conflict") }
  if unnamed > 1 { reasons.push("and {unnamed} more conflicts") }

  some(values) = system.solution()
    else fail Refusal { reasons: reasons + [missing.explain(design, blocks, system)] }

  if not reasons.is_empty() { fail Refusal { reasons } }
  forward = blocks.map(block => Curve(values[block.first..block.end()]))
  design.pieces.map(piece => {
    lift = forward[piece.original]
    if piece.is_mirror() { lift.backward() } else { lift }
  })
}
