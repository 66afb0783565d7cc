// Reads one line of a design file.
import ./fraction { Fraction, whole }

pub const full_turn = 360

// `order` is how many times the lift is differentiated to give the quantity.
pub table Quantity | order: Size {
  position         | 0
  speed            | 1
  acceleration     | 2
}

// Which side of a joint a condition is about. `at` is both.
pub type Side = at | before | after

// The lowest and highest positions that the pusher may take.
pub data Travel { low: Fraction, high: Fraction }

// A stretch of the turn, in degrees. It may run on through 360.
pub data Span { start: Fraction, length: Fraction }

// The angle this far along the span, which may be past 360.
pub fn Span.angle_at(self, u: Fraction) -> Fraction { @start.add(@length.mul(u)) }

pub type Shape = hold | move(degree: u16?)

pub data Target { quantity: Quantity, value: Fraction }

pub type Statement =
  | travel(Travel)
  | piece(Span, Shape)
  | joint(angle: Fraction, smoothness: u16)
  | other_joints(smoothness: u16)
  | conditions(Side, angle: Fraction, targets: List<Target>)

pub type Unreadable { pub reason: Text }

// Brings an angle that's less than a turn outside the range 0 to 360 into it. 360 itself becomes 0.
pub fn wrapped(angle: Fraction) -> Fraction {
  if angle.sign() < 0 { return angle.add(whole(full_turn)) }
  if angle.is_below(whole(full_turn)) { angle } else { angle.sub(whole(full_turn)) }
}

// Returns none for a line that's blank or only a comment.
pub fn read(line: Str) -> Statement? {
  words = line.cut('#').0.words().list()
  keyword = try words.first()
  if Side.from_name(keyword) is some(side) { return read_conditions(side, words[1..]) }

  match words {
    ["travel", low, high] => :travel(read_travel(low, high))
    ["hold", from, to] => :piece(read_span(from, to), :hold)
    ["move", from, to] => :piece(read_span(from, to), :move(none))
    ["move", from, to, "degree", degree] => :piece(read_span(from, to), :move(read_degree(degree)))
    ["joint", angle, smoothness] => :joint(wrapped(read_angle(angle)), read_smoothness(smoothness))
    ["joints", smoothness] => :other_joints(read_smoothness(smoothness))
    else => fail Unreadable { reason: "expected {usage(keyword)}" }
  }
}

table usage(keyword: Str) -> Str {
  "travel" => "travel LOW HIGH"
  "hold"   => "hold FROM TO"
  "move"   => "move FROM TO, or move FROM TO degree N"
  "joint"  => "joint ANGLE SMOOTHNESS, as in joint 120 C2"
  "joints" => "joints SMOOTHNESS, as in joints C2"
  else     => "a line that begins with travel, move, hold, joint, joints, at, before or after"
}

fn misread(word: Str, wanted: Str) -> Unreadable {
  Unreadable { reason: "expected {wanted}, but found \"{word}\"" }
}

fn read_number(word: Str) -> Fraction {
  fraction.parse(word) else fail misread(word, "a number such as 12, -0.375 or 100/3")
}

fn read_angle(word: Str) -> Fraction {
  angle = read_number(word)
  if angle.sign() < 0 or whole(full_turn).is_below(angle) {
    fail misread(word, "an angle from 0 to 360")
  }

  angle
}

fn read_count(digits: Str) -> u16? { u16.of(try digits.parse_digits(10)) }

fn read_degree(word: Str) -> u16 {
  read_count(word) else fail misread(word, "a degree from 0 to 65535")
}

fn read_smoothness(word: Str) -> u16 {
  if word.strip_prefix("C") is some(digits) and read_count(digits) is some(order) { return order }
  fail misread(word, "a smoothness such as C0, C1 or C2")
}

fn read_travel(low: Str, high: Str) -> Travel {
  travel = Travel { low: read_number(low), high: read_number(high) }
  if travel.high.is_below(travel.low) {
    fail Unreadable { reason: "the travel's low end has to come first" }
  }

  travel
}

fn read_span(from: Str, to: Str) -> Span {
  start = read_angle(from)
  difference = read_angle(to).sub(start)
  length = if difference.sign() < 0 { wrapped(difference) } else { difference }
  if length.is_zero() { fail Unreadable { reason: "the piece has no length" } }
  Span { start: wrapped(start), length }
}

fn read_conditions(side: Side, words: [Str]) -> Statement {
  if words.size < 3 or words.size % 2 == 0 {
    fail Unreadable { reason: "expected {side} ANGLE QUANTITY VALUE, as in {side} 90 position 20" }
  }

  angle = wrapped(read_angle(words[0]))
  var targets = List<Target>()
  for pair in words[1..].chunks(2) {
    quantity =
      Quantity.from_name(pair[0]) else fail misread(pair[0], "position, speed or acceleration")
    targets.push(Target { quantity, value: read_number(pair[1]) })
  }

  :conditions(side, angle, targets)
}
