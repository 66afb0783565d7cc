// Solves all the pieces together.
import ./conflicts
import ./curve { Curve }
import ./design { Design, Refusal }
import ./equations
import ./linear { System }
import ./missing

// Returns each piece's lift, if just one motion meets the design's conditions.
pub fn solve(design: Design) -> List<Curve> {
  claim if succeeds { result.size == design.pieces.size }
  claim if succeeds {
    every index, piece in design.pieces {
      if piece.shape is :hold { result[index].numerator.degree() == 0 }
    }
  }

  blocks = equations.blocks(design)
  demands = equations.demands(design, blocks)
  var system = System(blocks.sum(block => block.degree + 1))
  var reasons = List<Text>()
  for label, demand in demands {
    if system.add(demand.equation, label) is :conflict(labels) {
      reasons.push(conflicts.explain(design, blocks, labels.map(each => demands[each].source)))
    }
  }

  some(values) = system.solution()
    else fail Refusal { reasons: reasons + [missing.explain(design, blocks, system)] }

  if not reasons.is_empty() { fail Refusal { reasons } }
  blocks.map(block => Curve(values[block.first..block.end()]))
}
