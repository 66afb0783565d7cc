// What the designer asks for: pieces that cover the turn once, and the conditions on them.
import ./fraction { Fraction, whole }
import ./tiling { covers_turn, has_no_overlap, meets_next }
import ./rational { Rational }
import ./span { Span, add_turn, full_turn, is_in_turn, wrapped }
import ./statement { Quantity, Range, Rpm, Shape, Side, Target, Travel }

// Why a design can't be passed. Each reason is for the designer to read.
pub type Refusal { pub reasons: List<Text> }

// The lift and this many of its derivatives are continuous at the joint.
pub data Joint { line: Int, smoothness: u16 }

// `joint` is the one at the piece's start. `original` is the index of the move that a mirror
// copies, and any other piece's own.
pub data Piece { line: Int, span: Span, shape: Shape, joint: Joint, original: Size }

pub data Condition { line: Int, side: Side, angle: Fraction, target: Target }

pub data Limit { line: Int, range: Range, span: Span }

pub type Design {
  pub readonly travel: Travel,
  pub readonly pieces: List<Piece>,
  pub readonly conditions: List<Condition>,
  pub readonly rpm: Rpm?,
  pub readonly limits: List<Limit>,
}
  // The pieces are in order, and cover the turn with no gap and no overlap.
  claim covers_turn(spans_of(@pieces))
  claim every index, piece in @pieces { piece.has_right_original(index, @pieces) }
  claim every condition in @conditions { is_in_turn(condition.angle.value()) }
  claim @rpm is not none or every limit in @limits { limit.range.quantity is :position }

// A design with no rpm can only limit position, which is the same at any rpm.
pub fn Design.checked_rpm(self) -> Rpm {
  claim if @rpm is some(rpm) { result == rpm }

  @rpm else whole(1)
}

pub spec fn spans_of(pieces: [Piece]) -> [Span] { pieces.map(piece => piece.span) }

// A mirror's original is a move that starts at the angle it names.
pub spec fn Piece.has_right_original(self, index: Int, pieces: [Piece]) -> Bool {
  :mirror(angle) = @shape else return @original == index
  pieces.get(@original) is some(move) and move.shape is :move(_) and move.span.start == angle
}

data Outline { line: Int, span: Span, shape: Shape }

// The statements of a file, before they're checked against each other.
type Draft {
  travel: (Int, Travel)? = none,
  rpm: (Int, Rpm)? = none,
  outlines: List<Outline> = [],
  joints: Map<Fraction, Joint> = Map(),
  other_joints: Joint? = none,
  conditions: List<Condition> = [],
  limits: List<Limit> = [],
  problems: List<Text> = [],
}
  claim every condition in @conditions { is_in_turn(condition.angle.value()) }

pub fn read(text: Str) -> Design {
  // `lines` doesn't stop at a lone CR, but editors do, so a comment has to end there.
  plain = text.trim_prefix("\u{feff}").replace("\r\n", "\n").replace("\r", "\n")
  var draft = Draft {}
  for index, line in plain.lines() {
    draft.add_line(index + 1, line) catch e { draft.problems.push("line {index + 1}: {e.reason}") }
  }

  // A line that couldn't be read would also be reported as missing, so stop here.
  if not draft.problems.is_empty() { fail Refusal { reasons: draft.problems } }

  draft.outlines.sort_with((a, b) => a.span.start.is_below(b.span.start))
  draft.finish()
}

fn Draft.add_line(edit self, line: Int, text: Str) {
  match statement.read(text) else return {
    :travel(travel) => {
      if @travel is some((earlier, _)) { fail repeated("the travel", earlier) }
      @travel = (line, travel)
    }
    :rpm(rpm) => {
      if @rpm is some((earlier, _)) { fail repeated("the rpm", earlier) }
      @rpm = (line, rpm)
    }
    :limit(range, span) => @limits.push(Limit { line, range, span })
    :piece(span, shape) => @outlines.push(Outline { line, span, shape })
    :joint(angle, smoothness) => {
      if @joints.get(angle) is some(earlier) { fail repeated("the joint at {angle}", earlier.line) }
      @joints[angle] = Joint { line, smoothness }
    }
    :other_joints(smoothness) => {
      if @other_joints is some(earlier) { fail repeated("the joints' smoothness", earlier.line) }
      @other_joints = Joint { line, smoothness }
    }
    :conditions(side, angle, targets) => for target in targets {
      @conditions.push(Condition { line, side, angle, target })
    }
  }
}

fn repeated(what: Str, earlier_line: Int) -> statement.Unreadable {
  statement.Unreadable { reason: "{what} is already given on line {earlier_line}" }
}

fn Draft.finish(self) -> Design {
  var problems = coverage_problems(@outlines), pieces = List<Piece>()
  originals = find_originals(@outlines)
  for index, outline in @outlines {
    invariant if problems.is_empty() and every done in 0..index { originals[done] is not none } {
      spans_of(pieces) == @outlines[..index].map(each => each.span)
        and every done, piece in pieces {
          piece.shape == @outlines[done].shape and originals[done] == piece.original
        }
    }

    start = outline.span.start
    if (@joints.get(start) else @other_joints) is some(joint) {
      original = originals[index] else continue
      pieces.push(Piece {
        line: outline.line,
        span: outline.span,
        shape: outline.shape,
        joint,
        original,
      })
    } else {
      problems.push("missing: the smoothness of the joint at {start}, as in: joint {start} C2")
    }
  }

  starts = Set.of(@outlines.map(outline => outline.span.start))
  for angle, joint in @joints {
    if not starts.has(angle) {
      problems.push("line {joint.line}: no piece starts at {angle}")
    }
  }

  for index, outline in @outlines {
    invariant if problems.is_empty() {
      every done in 0..index { originals[done] is not none }
    }

    if outline.shape is :mirror(angle) and originals[index] is none {
      problems.push("line {outline.line}: no move to mirror starts at {angle}")
    }
  }

  for limit in @limits {
    if @rpm is none and limit.range.quantity is not :position {
      problems.push("line {limit.line}: a limit on {limit.range.quantity} needs an rpm")
    }
  }

  some((_, travel)) = @travel
    else fail Refusal { reasons: problems + ["missing: the permitted travel, as in: travel 0 40"] }

  if not problems.is_empty() { fail Refusal { reasons: problems } }
  Design {
    travel,
    pieces,
    conditions: @conditions,
    rpm: @rpm.map(((_, rpm)) => rpm),
    limits: @limits,
  }
}

spec fn Outline.is_move_from(self, angle: Fraction) -> Bool {
  @shape is :move(_) and @span.start == angle
}

// Each piece's original, which is none for a mirror that has no move to copy.
fn find_originals(outlines: [Outline]) -> List<Size?> {
  claim result.size == outlines.size
  claim every index, outline in outlines {
    if outline.shape is :mirror(angle) {
      match result[index] {
        some(found) => found < outlines.size and outlines[found].is_move_from(angle)
        none => not any other in outlines { other.is_move_from(angle) }
      }
    } else {
      result[index] == index
    }
  }

  var moves = Map<Fraction, Size>()
  for index, outline in outlines {
    if outline.shape is :move(_) { moves[outline.span.start] = index }
  }

  List.filled_by(outlines.size, index => {
    if outlines[index].shape is :mirror(angle) { moves.get(angle) } else { index }
  })
}

// Names the gaps and overlaps among pieces that are in order of their starts.
fn coverage_problems(outlines: [Outline]) -> List<Text> {
  spec spans = outlines.map(outline => outline.span)
  claim if result.is_empty() { covers_turn(spans) }

  if outlines.is_empty() { return ["missing: a move or a hold from 0 to 360"] }

  enclosers = find_enclosers(outlines)
  var problems = List<Text>()
  for index in 0..outlines.size {
    invariant if problems.is_empty() {
      every done in 0..index { meets_next(spans, done) }
    }

    if problem_after(outlines, index) is some(problem) { problems.push(problem) }
    if enclosers[index] is some(outer) {
      problems.push(overlap_of(outlines[outer], outlines[(index + 1) % outlines.size]))
    }
  }

  // With no overlap anywhere, no gap was let off as covered.
  proof if problems.is_empty() { tiling.meeting_spans_cover_turn(spans) }
  problems
}

fn overlap_of(first: Outline, second: Outline) -> Text {
  "conflict: the pieces on lines {first.line} and {second.line} overlap"
}

// Where the next piece starts, which is a turn later if that's the first.
fn start_after(outlines: [Outline], index: Size) -> Fraction {
  proved require index < outlines.size
  claim result.value().equals(tiling.next_start(outlines.map(outline => outline.span), index))

  if index + 1 == outlines.size {
    add_turn(outlines[0].span.start)
  } else {
    outlines[index + 1].span.start
  }
}

// An overlap between neighbors names every piece that another starts in. That leaves those that are
// only inside an earlier, longer one. For each index, this has that one, if the next piece is such.
fn find_enclosers(outlines: [Outline]) -> List<Size?> {
  ends = outlines.map(outline => outline.span.end())
  runs_into_next =
    List.filled_by(ends.size, index => start_after(outlines, index).is_below(ends[index]))

  // The piece that reaches farthest so far. At first, it's one that may run on through 360.
  var outer: Size = 0
  for index, end in ends {
    if ends[outer].is_below(end) { outer = index }
  }

  var reach = ends[outer].sub(whole(full_turn)), enclosers = List<Size?>()
  for index, end in ends {
    if reach.is_below(end) {
      outer = index
      reach = end
    }

    is_named = runs_into_next[index] or runs_into_next[(index + 1) % ends.size]
    is_enclosed = start_after(outlines, index).is_below(reach)
    enclosers.push(if is_enclosed and not is_named { outer } else { none })
  }

  enclosers
}

fn problem_after(outlines: [Outline], index: Size) -> Text? {
  spec spans = outlines.map(outline => outline.span)
  proved require index < outlines.size
  claim if result is none { meets_next(spans, index) }

  (outline, next) = (outlines[index], outlines[(index + 1) % outlines.size])
  (end, next_start) = (outline.span.end(), start_after(outlines, index))
  if next_start.is_below(end) { return overlap_of(outline, next) }
  if not end.is_below(next_start) { return none }

  gap = wrapped(end)
  proof if has_no_overlap(spans) {
    tiling.gap_is_within_two_turns(spans, index)
    prove is_in_turn(gap.value())
    tiling.gap_is_uncovered(spans, index, gap.value())
    prove every other, each in outlines { each.span.u_after(gap.value()) is none }
  }

  if is_covered(outlines, gap) { return none }
  "missing: a move or a hold from {gap} to {as_end(next.span.start)}"
}

// An earlier piece may overlap a short one, and go on past its end.
fn is_covered(outlines: [Outline], angle: Fraction) -> Bool {
  claim if result and is_in_turn(angle.value()) {
    any outline in outlines { outline.span.u_after(angle.value()) is not none }
  }

  outlines.any(outline => outline.span.has(angle))
}

// People write the end of the turn as 360, and not as 0.
fn as_end(angle: Fraction) -> Fraction {
  if angle.is_zero() { whole(full_turn) } else { angle }
}

pub fn Piece.end(self) -> Fraction { as_end(wrapped(@span.end())) }

pub fn Piece.is_mirror(self) -> Bool { @shape is :mirror(_) }

pub fn Piece.name(self) -> Text {
  kind = if @shape is :hold { "hold" } else { "move" }
  "{kind} from {@span.start} to {@end()}"
}

// The indexes of the moves that a mirror copies, and of the other moves and the holds, each in
// order.
pub fn Design.mirrored_and_others(self) -> (List<Size>, List<Size>) {
  copied = Set.of(@pieces.filter(piece => piece.is_mirror()).map(piece => piece.original))
  var mirrored = List<Size>(), others = List<Size>()
  for index, piece in @pieces {
    if piece.is_mirror() { continue }
    if copied.has(index) { mirrored.push(index) } else { others.push(index) }
  }

  (mirrored, others)
}
