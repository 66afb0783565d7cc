// Names conditions that would fix a motion which the design leaves open.
import ./design { Design }
import ./equations { Block }
import ./fraction { whole }
import ./linear { System }
import ./span { wrapped }
import ./spots { Spot }
import ./statement { Quantity, Side, statable }

data Candidate { spot: Spot, side: Side, quantity: Quantity }

// A move that lacks more positions than this most likely has a mistyped degree, so the rest are
// only counted.
const most_positions = 15

// Each condition that's named is independent of the design's and of the others, so any values for
// them are consistent.
pub fn explain(design: Design, blocks: [Block], take system: System) -> Text {
  needed = system.free_count()
  var lines: List<Text> = ["missing: {needed.with_noun("condition", "conditions")}, such as"]

  // A mirrored move comes first, or what it lacks might be named for a neighbor of its mirror.
  (mirrored, others) = design.mirrored_and_others()
  for index in mirrored + others {
    block = blocks[index]
    var positions = 0
    for candidate in at_ends(design, index) + inside(index, block.degree + 1) {
      if positions == most_positions or not system.has_free(block.first, block.end()) { break }
      if system.add_if_independent(
        block.equation(candidate.spot.u, candidate.quantity.order, whole(0))
      ) {
        lines.push("  {suggestion(design, block, candidate)}")
        if spots.joint_at(design, candidate.spot) is none { positions += 1 }
      }
    }
  }

  unnamed = system.free_count()
  if unnamed > 0 { lines.push("  and {unnamed} more") }
  lines.join("\n")
}

// The values that the piece's joints share come first.
fn at_ends(design: Design, piece: Size) -> List<Candidate> {
  var candidates = List<Candidate>()
  for quantity in statable {
    for (u, one_side) in [(0, Side.after), (1, Side.before)] {
      spot = Spot { piece, u: whole(u) }
      side = if spots.is_joined(design, spot, quantity) { Side.at } else { one_side }
      candidates.push(Candidate { spot, side, quantity })
    }
  }

  candidates.sort_by(candidate => candidate.side != :at)
  candidates
}

// At least this many positions: the piece's middle, then its quarters, its eighths and so on. With
// one for each coefficient they'd fix the piece alone, so they're enough whatever the design
// states.
fn inside(piece: Size, count: Size) -> List<Candidate> {
  var candidates = List<Candidate>(), parts = 2
  while candidates.size < count {
    for odd in 1..parts by 2 {
      spot = Spot { piece, u: fraction.ratio(odd, parts) }
      candidates.push(Candidate { spot, side: :at, quantity: :position })
    }

    parts *= 2
  }

  candidates
}

// A line that the designer can paste and fill in.
fn suggestion(design: Design, block: Block, candidate: Candidate) -> Text {
  piece = design.pieces[candidate.spot.piece]
  angle = wrapped(piece.span.angle_at(candidate.spot.u))
  line = "{candidate.side} {angle} {candidate.quantity} VALUE  # for the {piece.name()}"

  // Otherwise the new condition would raise the move's degree, and leave it as open as before.
  if piece.shape is :move(none)
      and not spots.is_joined(design, candidate.spot, candidate.quantity) {
    return "{line}, with \"degree {block.degree}\" added to line {piece.line}"
  }

  line
}
