// Explains, in the designer's terms, equations that contradict each other.
import ./design { Design }
import ./equations { Block, Source }
import ./spots
import ./statement { statable }

// The pieces are listed too, since a higher degree is often the cure.
pub fn explain(design: Design, blocks: [Block], sources: [Source]) -> Text {
  var entries = List<(Int, Text)>(), pieces = Set<Size>()
  for source in sources {
    match source {
      :condition(index, spot) => {
        condition = design.conditions[index]
        target = condition.target
        entries.push(
          (condition.line, "{target.quantity} is {target.value} {condition.side} {condition.angle}")
        )
        pieces.add(spot.piece)
      }
      :joint(index, order) => {
        piece = design.pieces[index]
        entries.push(
          (piece.joint.line, "{derivative_name(order)} is continuous at {piece.span.start}")
        )
        pieces.add(spots.before_joint(design, index).piece)
        pieces.add(index)
      }
    }
  }

  // A mirror's degree is its move's, so that move is listed with it.
  for index in pieces.keys() { pieces.add(design.pieces[index].original) }

  for index in pieces {
    piece = design.pieces[index]
    property = match piece.shape {
      :hold => "stays still"
      :move(_) => "has degree {blocks[index].degree}"
      :mirror(_) => "mirrors the {design.pieces[piece.original].name()}"
    }

    entries.push((piece.line, "the {piece.name()} {property}"))
  }

  entries.sort_by(entry => entry.0)
  lines = entries.map(((line, text)) => "  line {line}: {text}")
  "conflict: these can't all hold\n{lines.join("\n")}"
}

fn derivative_name(order: Size) -> Text {
  if statable.get(order) is some(quantity) { "{quantity}" } else { "derivative {order}" }
}
