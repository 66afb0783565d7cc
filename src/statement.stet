// Reads one line of a design file.
import ./fraction { Fraction, whole }
import ./rational
import ./span { Span, full_turn, is_in_turn, wrapped }

pub const max_degree = 100

pub type Degree = Int where 0 <= it <= max_degree

// `order` is how many times the lift is differentiated to give the quantity.
pub table Quantity | order: Size {
  position         | 0
  speed            | 1
  acceleration     | 2
  jerk             | 3
}

// The code and its claims both read that table, so they'd agree on a slip in it.
claim Quantity.position.order == 0 and Quantity.speed.order == 1
claim Quantity.acceleration.order == 2 and Quantity.jerk.order == 3

// Those that a condition can state, and the lift table shows.
pub const statable: List<Quantity> = [:position, :speed, :acceleration]

// Those that depend on how fast the shaft turns.
pub const rates: List<Quantity> = [:speed, :acceleration, :jerk]

// The shaft's speed, in turns a minute.
pub type Rpm = Fraction where it.sign() > 0

// Which side of a joint a condition is about. `at` is both.
pub type Side = at | before | after

// The lowest and highest positions that the pusher may take.
pub data Travel { low: Fraction, high: Fraction }

// A mirror is the move that starts at its angle, played backward.
pub type Shape = hold | move(degree: Degree?) | mirror(angle: Fraction)

pub data Target { quantity: Quantity, value: Fraction }

// The values that a limit permits, per second.
pub type Range {
  pub readonly quantity: Quantity,
  pub readonly low: Fraction,
  pub readonly high: Fraction,
}
  claim @quantity is :position or @low.sign() <= 0 <= @high.sign()

pub type Statement =
  | travel(Travel)
  | rpm(Rpm)
  | limit(Range, Span)
  | piece(Span, Shape)
  | joint(angle: Fraction, smoothness: u16)
  | other_joints(smoothness: u16)
  | conditions(Side, angle: Fraction, targets: List<Target>)

pub type Unreadable { pub reason: Text }

// Some editors break a line at these, and would show the rest of a comment as a live line.
const hidden_line_breaks = ["\u{b}", "\u{c}", "\u{85}", "\u{2028}", "\u{2029}"]

// Returns none for a line that's blank or only a comment.
pub fn read(line: Str) -> Statement? {
  claim if succeeds and result is some(:conditions(_, angle, _)) { is_in_turn(angle.value()) }

  // Wherever an editor breaks the line, nothing that it shows as live is skipped as a comment.
  claim if succeeds and line.cut('#').1 is some(skipped) {
    every line_break in ["\u{b}", "\u{c}", "\u{85}", "\u{2028}", "\u{2029}"] {
      not skipped.contains(line_break)
    }
  }

  (live, comment) = line.cut('#')
  if comment is some(text) and hidden_line_breaks.any(each => text.contains(each)) {
    fail Unreadable { reason: "a comment has a hidden line break" }
  }

  words = live.words().list()
  keyword = try words.first()
  if Side.from_name(keyword) is some(side) { return read_conditions(side, words[1..]) }

  match words {
    ["travel", low, high] => :travel(read_travel(low, high))
    ["rpm", rpm] => :rpm(read_rpm(rpm))
    ["limit", quantity, low, high] => :limit(read_range(quantity, low, high), Span.whole_turn())
    ["limit", quantity, low, high, "from", from, "to", to] =>
      :limit(read_range(quantity, low, high), read_span(from, to, "limit"))
    ["hold", from, to] => :piece(read_span(from, to, "piece"), :hold)
    ["move", from, to] => :piece(read_span(from, to, "piece"), :move(none))
    ["move", from, to, "degree", degree] =>
      :piece(read_span(from, to, "piece"), :move(read_degree(degree)))
    ["move", from, to, "mirror", angle] =>
      :piece(read_span(from, to, "piece"), :mirror(wrapped(read_angle(angle))))
    ["move", ..] if words.has("mirror") => fail Unreadable {
      reason: "expected move FROM TO mirror ANGLE, with no degree",
    }
    ["joint", angle, smoothness] => :joint(wrapped(read_angle(angle)), read_smoothness(smoothness))
    ["joints", smoothness] => :other_joints(read_smoothness(smoothness))
    else => fail Unreadable { reason: "expected {usage(keyword)}" }
  }
}

table usage(keyword: Str) -> Str {
  "travel" => "travel LOW HIGH"
  "rpm"    => "rpm N, as in rpm 90"
  "limit"  => "limit QUANTITY LOW HIGH, or limit QUANTITY LOW HIGH from A to B"
  "hold"   => "hold FROM TO"
  "move"   => "move FROM TO, or move FROM TO degree N"
  "joint"  => "joint ANGLE SMOOTHNESS, as in joint 120 C2"
  "joints" => "joints SMOOTHNESS, as in joints C2"
  else     => "a line that begins with travel, move, hold, joint, joints, at, before, after, rpm or limit"
}

fn misread(word: Str, wanted: Str) -> Unreadable {
  Unreadable { reason: "expected {wanted}, but found \"{word}\"" }
}

fn read_number(word: Str) -> Fraction {
  fraction.parse(word) else fail misread(word, "a number such as 12, -0.375 or 100/3")
}

fn read_angle(word: Str) -> Fraction {
  claim if succeeds {
    rational.of(0).is_at_most(result.value()) and result.value().is_at_most(rational.of(360))
  }

  angle = read_number(word)
  if angle.sign() < 0 or whole(full_turn).is_below(angle) {
    fail misread(word, "an angle from 0 to 360")
  }

  angle
}

fn read_count(digits: Str) -> u16? { u16.of(try digits.parse_digits(10)) }

fn read_degree(word: Str) -> Degree {
  if read_count(word) is some(count) and Degree.of(count) is some(degree) { return degree }
  fail misread(word, "a degree from 0 to {max_degree}")
}

fn read_smoothness(word: Str) -> u16 {
  if word.strip_prefix("C") is some(digits) and read_count(digits) is some(order) { return order }
  fail misread(word, "a smoothness such as C0, C1 or C2")
}

fn read_rpm(word: Str) -> Rpm {
  Rpm.of(read_number(word)) else fail misread(word, "an rpm above 0")
}

fn read_travel(low: Str, high: Str) -> Travel {
  travel = Travel { low: read_number(low), high: read_number(high) }
  if travel.high.is_below(travel.low) {
    fail Unreadable { reason: "the travel's low end has to come first" }
  }

  travel
}

fn read_range(name: Str, low: Str, high: Str) -> Range {
  quantity =
    Quantity.from_name(name) else fail misread(name, "position, speed, acceleration or jerk")
  (lowest, highest) = (read_number(low), read_number(high))
  if highest.is_below(lowest) {
    fail Unreadable { reason: "the limit's low end has to come first" }
  }

  if quantity is not :position and (lowest.sign() > 0 or highest.sign() < 0) {
    fail Unreadable {
      reason: "a limit on {quantity} has to permit 0, since the machine starts from rest",
    }
  }

  Range { quantity, low: lowest, high: highest }
}

fn read_span(from: Str, to: Str, owner: Str) -> Span {
  Span.between(read_angle(from), read_angle(to))
    else fail Unreadable { reason: "the {owner} has no length" }
}

fn read_conditions(side: Side, words: [Str]) -> Statement {
  if words.size < 3 or words.size % 2 == 0 {
    fail Unreadable { reason: "expected {side} ANGLE QUANTITY VALUE, as in {side} 90 position 20" }
  }

  angle = wrapped(read_angle(words[0]))
  var targets = List<Target>()
  for pair in words[1..].chunks(2) {
    quantity = statable.first_where(each => each.name == pair[0])
      else fail misread(pair[0], "position, speed or acceleration")
    targets.push(Target { quantity, value: read_number(pair[1]) })
  }

  :conditions(side, angle, targets)
}
