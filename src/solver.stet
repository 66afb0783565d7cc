// Solves all the pieces together.
import ./conflicts
import ./curve { Curve }
import ./design { Design, Refusal }
import ./equations
import ./linear { System }

// Returns each piece's lift, if just one motion meets the design's conditions.
pub fn solve(design: Design) -> List<Curve> {
  blocks = equations.blocks(design)
  demands = equations.demands(design, blocks)
  var system = System(blocks.sum(block => block.degree + 1))
  var reasons = List<Text>()
  for label, demand in demands {
    if system.add(demand.equation, label) is :conflict(labels) {
      reasons.push(conflicts.explain(design, blocks, labels.map(each => demands[each].source)))
    }
  }

  if not reasons.is_empty() { fail Refusal { reasons } }
  values = system.solution() else fail Refusal { reasons: ["conditions are missing"] }
  blocks.map(block => Curve(values[block.first..block.end()]))
}
