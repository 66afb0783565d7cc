// What the designer asks for: pieces that cover the turn once, and the conditions on them.
import ./fraction { Fraction, whole }
import ./span { Span, as_end, is_in_turn, wrapped }
import ./statement { Range, Rpm, Shape, Side, Target, Travel }
import ./tiling { covers_turn }

// Why a design can't be passed. Each reason is for the designer to read.
pub type Refusal { pub reasons: List<Text> }

// The lift and this many of its derivatives are continuous at the joint.
pub data Joint { line: Int, smoothness: u16 }

// `joint` is the one at the piece's start. `original` is the index of the move that a mirror
// copies, and any other piece's own.
pub data Piece { line: Int, span: Span, shape: Shape, joint: Joint, original: Size }

pub data Condition { line: Int, side: Side, angle: Fraction, target: Target }

pub data Limit { line: Int, range: Range, span: Span }

pub type Design {
  pub readonly travel: Travel,
  pub readonly pieces: List<Piece>,
  pub readonly conditions: List<Condition>,
  pub readonly rpm: Rpm?,
  pub readonly limits: List<Limit>,
}
  // The pieces are in order, and cover the turn with no gap and no overlap.
  claim covers_turn(spans_of(@pieces))
  claim every index, piece in @pieces { piece.has_right_original(index, @pieces) }
  claim every condition in @conditions { is_in_turn(condition.angle.value()) }
  claim @rpm is not none or every limit in @limits { limit.range.quantity is :position }

// design_file.stet reads these parts, and checks that they fit together.
pub fn Design.new(
  take travel: Travel,
  take pieces: List<Piece>,
  take conditions: List<Condition>,
  take rpm: Rpm?,
  take limits: List<Limit>,
) -> Design {
  proved require covers_turn(spans_of(pieces))
  proved require every index, piece in pieces { piece.has_right_original(index, pieces) }
  proved require every condition in conditions { is_in_turn(condition.angle.value()) }
  proved require rpm is not none or every limit in limits { limit.range.quantity is :position }

  Design { travel, pieces, conditions, rpm, limits }
}

// A design with no rpm can only limit position, which is the same at any rpm.
pub fn Design.checked_rpm(self) -> Rpm {
  claim if @rpm is some(rpm) { result == rpm }

  @rpm else whole(1)
}

pub spec fn spans_of(pieces: [Piece]) -> [Span] { pieces.map(piece => piece.span) }

// A mirror's original is a move that starts at the angle it names.
pub spec fn Piece.has_right_original(self, index: Int, pieces: [Piece]) -> Bool {
  :mirror(angle) = @shape else return @original == index
  pieces.get(@original) is some(move) and move.shape is :move(_) and move.span.start == angle
}

pub fn Piece.end(self) -> Fraction { as_end(wrapped(@span.end())) }

pub fn Piece.is_mirror(self) -> Bool { @shape is :mirror(_) }

pub fn Piece.name(self) -> Text {
  kind = if @shape is :hold { "hold" } else { "move" }
  "{kind} from {@span.start} to {@end()}"
}

// The indexes of the moves that a mirror copies, and of the other moves and the holds, each in
// order.
pub fn Design.mirrored_and_others(self) -> (List<Size>, List<Size>) {
  copied = Set.of(@pieces.filter(piece => piece.is_mirror()).map(piece => piece.original))
  var mirrored = List<Size>(), others = List<Size>()
  for index, piece in @pieces {
    if piece.is_mirror() { continue }
    if copied.has(index) { mirrored.push(index) } else { others.push(index) }
  }

  (mirrored, others)
}
