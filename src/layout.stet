// Checks how a design's pieces are laid out: its gaps and overlaps, its joints and its mirrors.
import ./design { Joint, Piece, spans_of }
import ./fraction { Fraction, whole }
import ./span { Span, add_turn, as_end, full_turn, is_in_turn, wrapped }
import ./statement { Shape }
import ./tiling { covers_turn, has_no_overlap, meets_next }

// A piece, as its own line states it.
pub data Outline { line: Int, span: Span, shape: Shape }

// The outlines are in order of their starts. `other_joints` is for those that aren't in `joints`.
pub type Layout { outlines: List<Outline>, joints: Map<Fraction, Joint>, other_joints: Joint? }

pub fn Layout.new(
  take outlines: List<Outline>,
  take joints: Map<Fraction, Joint>,
  take other_joints: Joint?,
) -> Layout {
  outlines.sort_with((a, b) => a.span.start.is_below(b.span.start))
  Layout { outlines, joints, other_joints }
}

pub spec fn Layout.spans(self) -> [Span] { @outlines.map(outline => outline.span) }

pub fn Layout.problems(self) -> List<Text> {
  claim if result.is_empty() { covers_turn(@spans()) }

  coverage_problems(@outlines) + @joint_problems() + mirror_problems(@outlines)
}

// This is only for a layout that has no problems.
pub fn Layout.pieces(self) -> List<Piece> {
  claim spans_of(result) == @spans()
  claim every index, piece in result { piece.has_right_original(index, result) }

  originals = find_originals(@outlines)
  List.filled_by(@outlines.size, index => {
    outline = @outlines[index]
    Piece {
      line: outline.line,
      span: outline.span,
      shape: outline.shape,
      joint: @joint_at(outline.span.start) else panic("every joint has a smoothness"),
      original: originals[index] else panic("every mirror has a move"),
    }
  })
}

fn Layout.joint_at(self, angle: Fraction) -> Joint? { @joints.get(angle) else @other_joints }

// Names each joint that has no smoothness, and then each `joint` line that's at no joint.
fn Layout.joint_problems(self) -> List<Text> {
  starts = @outlines.map(outline => outline.span.start)
  var problems = List<Text>()
  for start in starts {
    if @joint_at(start) is none {
      problems.push("missing: the smoothness of the joint at {start}, as in: joint {start} C2")
    }
  }

  known = Set.of(starts)
  for angle, joint in @joints {
    if not known.has(angle) {
      problems.push("line {joint.line}: no piece starts at {angle}")
    }
  }

  problems
}

// Names each mirror that has no move to copy.
fn mirror_problems(outlines: [Outline]) -> List<Text> {
  originals = find_originals(outlines)
  var problems = List<Text>()
  for index, outline in outlines {
    if outline.shape is :mirror(angle) and originals[index] is none {
      problems.push("line {outline.line}: no move to mirror starts at {angle}")
    }
  }

  problems
}

spec fn Outline.is_move_from(self, angle: Fraction) -> Bool {
  @shape is :move(_) and @span.start == angle
}

// Each piece's original, which is none for a mirror that has no move to copy.
fn find_originals(outlines: [Outline]) -> List<Size?> {
  claim result.size == outlines.size
  claim every index, outline in outlines {
    if outline.shape is :mirror(angle) {
      match result[index] {
        some(found) => found < outlines.size and outlines[found].is_move_from(angle)
        none => not any other in outlines { other.is_move_from(angle) }
      }
    } else {
      result[index] == index
    }
  }

  var moves = Map<Fraction, Size>()
  for index, outline in outlines {
    if outline.shape is :move(_) { moves[outline.span.start] = index }
  }

  List.filled_by(outlines.size, index => {
    if outlines[index].shape is :mirror(angle) { moves.get(angle) } else { index }
  })
}

// Names the gaps and overlaps among pieces that are in order of their starts.
fn coverage_problems(outlines: [Outline]) -> List<Text> {
  spec spans = outlines.map(outline => outline.span)
  claim if result.is_empty() { covers_turn(spans) }

  if outlines.is_empty() { return ["missing: a move or a hold from 0 to 360"] }

  enclosers = find_enclosers(outlines)
  var problems = List<Text>()
  for index in 0..outlines.size {
    invariant if problems.is_empty() {
      every done in 0..index { meets_next(spans, done) }
    }

    if problem_after(outlines, index) is some(problem) { problems.push(problem) }
    if enclosers[index] is some(outer) {
      problems.push(overlap_of(outlines[outer], outlines[(index + 1) % outlines.size]))
    }
  }

  // With no overlap anywhere, no gap was let off as covered.
  proof if problems.is_empty() { tiling.meeting_spans_cover_turn(spans) }
  problems
}

fn overlap_of(first: Outline, second: Outline) -> Text {
  "conflict: the pieces on lines {first.line} and {second.line} overlap"
}

// Where the next piece starts, which is a turn later if that's the first.
fn start_after(outlines: [Outline], index: Size) -> Fraction {
  proved require index < outlines.size
  claim result.value().equals(tiling.next_start(outlines.map(outline => outline.span), index))

  if index + 1 == outlines.size {
    add_turn(outlines[0].span.start)
  } else {
    outlines[index + 1].span.start
  }
}

// An overlap between neighbors names every piece that another starts in. That leaves those that are
// only inside an earlier, longer one. For each index, this has that one, if the next piece is such.
fn find_enclosers(outlines: [Outline]) -> List<Size?> {
  ends = outlines.map(outline => outline.span.end())
  runs_into_next =
    List.filled_by(ends.size, index => start_after(outlines, index).is_below(ends[index]))

  // The piece that reaches farthest so far. At first, it's one that may run on through 360.
  var outer: Size = 0
  for index, end in ends {
    if ends[outer].is_below(end) { outer = index }
  }

  var reach = ends[outer].sub(whole(full_turn)), enclosers = List<Size?>()
  for index, end in ends {
    if reach.is_below(end) {
      outer = index
      reach = end
    }

    is_named = runs_into_next[index] or runs_into_next[(index + 1) % ends.size]
    is_enclosed = start_after(outlines, index).is_below(reach)
    enclosers.push(if is_enclosed and not is_named { outer } else { none })
  }

  enclosers
}

fn problem_after(outlines: [Outline], index: Size) -> Text? {
  spec spans = outlines.map(outline => outline.span)
  proved require index < outlines.size
  claim if result is none { meets_next(spans, index) }

  (outline, next) = (outlines[index], outlines[(index + 1) % outlines.size])
  (end, next_start) = (outline.span.end(), start_after(outlines, index))
  if next_start.is_below(end) { return overlap_of(outline, next) }
  if not end.is_below(next_start) { return none }

  gap = wrapped(end)
  proof if has_no_overlap(spans) {
    tiling.gap_is_within_two_turns(spans, index)
    prove is_in_turn(gap.value())
    tiling.gap_is_uncovered(spans, index, gap.value())
    prove every other, each in outlines { each.span.u_after(gap.value()) is none }
  }

  if is_covered(outlines, gap) { return none }
  "missing: a move or a hold from {gap} to {as_end(next.span.start)}"
}

// An earlier piece may overlap a short one, and go on past its end.
fn is_covered(outlines: [Outline], angle: Fraction) -> Bool {
  claim if result and is_in_turn(angle.value()) {
    any outline in outlines { outline.span.u_after(angle.value()) is not none }
  }

  outlines.any(outline => outline.span.has(angle))
}
