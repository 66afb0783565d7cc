// Reads a whole design file. It's refused unless its lines can all be read, and fit together.
import ./design { Condition, Design, Joint, Limit, Refusal }
import ./fraction { Fraction }
import ./layout { Layout, Outline }
import ./span { is_in_turn }
import ./statement { Rpm, Travel }

// The statements of a file, before they're checked against each other.
type Draft {
  travel: (Int, Travel)? = none,
  rpm: (Int, Rpm)? = none,
  outlines: List<Outline> = [],
  joints: Map<Fraction, Joint> = Map(),
  other_joints: Joint? = none,
  conditions: List<Condition> = [],
  limits: List<Limit> = [],
  problems: List<Text> = [],
}
  claim every condition in @conditions { is_in_turn(condition.angle.value()) }

pub fn read(text: Str) -> Design {
  // `lines` doesn't stop at a lone CR, but editors do, so a comment has to end there.
  plain = text.trim_prefix("\u{feff}").replace("\r\n", "\n").replace("\r", "\n")
  var draft = Draft {}
  for index, line in plain.lines() {
    draft.add_line(index + 1, line) catch e { draft.problems.push("line {index + 1}: {e.reason}") }
  }

  // A line that couldn't be read would also be reported as missing, so stop here.
  if not draft.problems.is_empty() { fail Refusal { reasons: draft.problems } }
  draft.finish()
}

fn Draft.add_line(edit self, line: Int, text: Str) {
  match statement.read(text) else return {
    :travel(travel) => {
      if @travel is some((earlier, _)) { fail repeated("the travel", earlier) }
      @travel = (line, travel)
    }
    :rpm(rpm) => {
      if @rpm is some((earlier, _)) { fail repeated("the rpm", earlier) }
      @rpm = (line, rpm)
    }
    :limit(range, span) => @limits.push(Limit { line, range, span })
    :piece(span, shape) => @outlines.push(Outline { line, span, shape })
    :joint(angle, smoothness) => {
      if @joints.get(angle) is some(earlier) { fail repeated("the joint at {angle}", earlier.line) }
      @joints[angle] = Joint { line, smoothness }
    }
    :other_joints(smoothness) => {
      if @other_joints is some(earlier) { fail repeated("the joints' smoothness", earlier.line) }
      @other_joints = Joint { line, smoothness }
    }
    :conditions(side, angle, targets) => for target in targets {
      @conditions.push(Condition { line, side, angle, target })
    }
  }
}

fn repeated(what: Str, earlier_line: Int) -> statement.Unreadable {
  statement.Unreadable { reason: "{what} is already given on line {earlier_line}" }
}

fn Draft.finish(take self) -> Design {
  rpm_problems = @rpm_problems()
  layout = Layout(take @outlines, take @joints, @other_joints)
  problems = layout.problems() + rpm_problems
  some((_, travel)) = @travel
    else fail Refusal { reasons: problems + ["missing: the permitted travel, as in: travel 0 40"] }

  if not problems.is_empty() { fail Refusal { reasons: problems } }
  Design(travel, layout.pieces(), @conditions, @rpm.map(((_, rpm)) => rpm), @limits)
}

// Names each limit that needs an rpm, if there's none.
fn Draft.rpm_problems(self) -> List<Text> {
  claim if result.is_empty() and @rpm is none {
    every limit in @limits { limit.range.quantity is :position }
  }

  if @rpm is not none { return [] }
  @limits
    .filter(limit => limit.range.quantity is not :position)
    .map(limit => "line {limit.line}: a limit on {limit.range.quantity} needs an rpm")
}
