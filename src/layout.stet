// Checks how a design's pieces are laid out: its gaps and overlaps, its joints and its mirrors.
import ./design { Joint, Piece, spans_of }
import ./fraction { Fraction }
import ./span { Span, add_turn, as_end, subtract_turn, wrapped }
import ./statement { Shape }
import ./tiling { covers_turn, has_no_overlap, meets_next }

// A piece, as its own line states it.
pub data Outline { line: Int, span: Span, shape: Shape }

// The outlines are in order of their starts. `other_joints` is for those that aren't in `joints`.
pub type Layout { outlines: List<Outline>, joints: Map<Fraction, Joint>, other_joints: Joint? }

pub fn Layout.new(
  take outlines: List<Outline>,
  take joints: Map<Fraction, Joint>,
  take other_joints: Joint?,
) -> Layout {
  outlines.sort_with((a, b) => a.span.start.is_below(b.span.start))
  Layout { outlines, joints, other_joints }
}

pub spec fn Layout.spans(self) -> [Span] { @outlines.map(outline => outline.span) }

pub fn Layout.problems(self) -> List<Text> {
  claim if result.is_empty() { covers_turn(@spans()) }

  gaps_and_overlaps(@outlines) + @joint_problems() + mirror_problems(@outlines)
}

// This is only for a layout that has no problems.
pub fn Layout.pieces(self) -> List<Piece> {
  claim spans_of(result) == @spans()
  claim every index, piece in result { piece.has_right_original(index, result) }

  originals = find_originals(@outlines)
  List.filled_by(@outlines.size, index => {
    outline = @outlines[index]
    Piece {
      line: outline.line,
      span: outline.span,
      shape: outline.shape,
      joint: @joint_at(outline.span.start) else panic("every joint has a smoothness"),
      original: originals[index] else panic("every mirror has a move"),
    }
  })
}

// Of the pieces so far, the one that goes farthest, and the angle where it ends.
data Front { piece: Size, end: Fraction }

// Goes once around the turn. A piece that starts behind the front overlaps an earlier one, and one
// that starts ahead of it leaves a gap.
fn gaps_and_overlaps(outlines: [Outline]) -> List<Text> {
  spec spans = outlines.map(outline => outline.span)
  claim if result.is_empty() { covers_turn(spans) }

  if outlines.is_empty() { return ["missing: a move or a hold from 0 to 360"] }

  var front = front_from_turn_before(outlines), problems = List<Text>()
  for index, outline in outlines {
    invariant if has_no_overlap(spans) and index < spans.size {
      front.end.value().is_at_most(spans[index].start.value())
    }

    // Until a problem is named, each piece meets the next, or there's an overlap still to come.
    invariant if problems.is_empty() {
      every done in 0..index { meets_next(spans, done) }
    }

    end = outline.span.end()
    if front.end.is_below(end) { front = Front { piece: index, end } }
    if problem_after(outlines, index, front) is some(problem) { problems.push(problem) }
  }

  // With no overlap anywhere, no gap went unnamed.
  proof if problems.is_empty() { tiling.meeting_spans_cover_turn(spans) }
  problems
}

// A piece that runs through 360 may still be going when the first one starts.
fn front_from_turn_before(outlines: [Outline]) -> Front {
  spec spans = outlines.map(outline => outline.span)
  proved require outlines.size > 0
  claim if has_no_overlap(spans) { result.end.value().is_at_most(spans[0].start.value()) }

  ends = outlines.map(outline => outline.span.end())
  var last: Size = 0
  for index, end in ends {
    if ends[last].is_below(end) { last = index }
  }

  proof if has_no_overlap(spans) { tiling.spans_are_within_a_turn(spans, last) }
  Front { piece: last, end: subtract_turn(ends[last]) }
}

// What's wrong where the next piece starts, given the front up to and including this one.
fn problem_after(outlines: [Outline], index: Size, front: Front) -> Text? {
  spec spans = outlines.map(outline => outline.span)
  proved require index < outlines.size, spans[index].stop().is_at_most(front.end.value())
  proved require if has_no_overlap(spans) { front.end.value().is_at_most(spans[index].stop()) }
  claim if result is none { meets_next(spans, index) }

  (next, next_start) = ((index + 1) % outlines.size, start_after(outlines, index))
  if next_start.is_below(front.end) {
    // Neighbors are named together. The front is named only for a piece that no such line has.
    if runs_into_next(outlines, index) { return overlap_of(outlines[index], outlines[next]) }
    if runs_into_next(outlines, next) { return none }
    return overlap_of(outlines[front.piece], outlines[next])
  }

  if not front.end.is_below(next_start) { return none }

  // A gap after an earlier, longer piece goes unnamed until that one's overlap is mended.
  if outlines[index].span.end().is_below(front.end) { return none }
  "missing: a move or a hold from {wrapped(front.end)} to {as_end(outlines[next].span.start)}"
}

// Where the next piece starts, which is a turn later if that's the first.
fn start_after(outlines: [Outline], index: Size) -> Fraction {
  proved require index < outlines.size
  claim result.value().equals(tiling.next_start(outlines.map(outline => outline.span), index))

  if index + 1 == outlines.size {
    add_turn(outlines[0].span.start)
  } else {
    outlines[index + 1].span.start
  }
}

fn runs_into_next(outlines: [Outline], index: Size) -> Bool {
  spec spans = outlines.map(outline => outline.span)
  proved require index < outlines.size
  claim result == tiling.next_start(spans, index).is_below(spans[index].stop())

  start_after(outlines, index).is_below(outlines[index].span.end())
}

fn overlap_of(first: Outline, second: Outline) -> Text {
  "conflict: the pieces on lines {first.line} and {second.line} overlap"
}

fn Layout.joint_at(self, angle: Fraction) -> Joint? { @joints.get(angle) else @other_joints }

// Names each joint that has no smoothness, and then each `joint` line that's at no joint.
fn Layout.joint_problems(self) -> List<Text> {
  starts = @outlines.map(outline => outline.span.start)
  var problems = List<Text>()
  for start in starts {
    if @joint_at(start) is none {
      problems.push("missing: the smoothness of the joint at {start}, as in: joint {start} C2")
    }
  }

  known = Set.of(starts)
  for angle, joint in @joints {
    if not known.has(angle) {
      problems.push("line {joint.line}: no piece starts at {angle}")
    }
  }

  problems
}

// Names each mirror that has no move to copy.
fn mirror_problems(outlines: [Outline]) -> List<Text> {
  originals = find_originals(outlines)
  var problems = List<Text>()
  for index, outline in outlines {
    if outline.shape is :mirror(angle) and originals[index] is none {
      problems.push("line {outline.line}: no move to mirror starts at {angle}")
    }
  }

  problems
}

spec fn Outline.is_move_from(self, angle: Fraction) -> Bool {
  @shape is :move(_) and @span.start == angle
}

// Each piece's original, which is none for a mirror that has no move to copy.
fn find_originals(outlines: [Outline]) -> List<Size?> {
  claim result.size == outlines.size
  claim every index, outline in outlines {
    if outline.shape is :mirror(angle) {
      match result[index] {
        some(found) => found < outlines.size and outlines[found].is_move_from(angle)
        none => not any other in outlines { other.is_move_from(angle) }
      }
    } else {
      result[index] == index
    }
  }

  var moves = Map<Fraction, Size>()
  for index, outline in outlines {
    if outline.shape is :move(_) { moves[outline.span.start] = index }
  }

  List.filled_by(outlines.size, index => {
    if outlines[index].shape is :mirror(angle) { moves.get(angle) } else { index }
  })
}
