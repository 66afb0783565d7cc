// Solves generated designs, and measures the answers with a model that's written from the README.
import ./design_file
import ./fraction { Fraction, ratio, whole }
import ./helpers { reasons_from }
import ./statement { Quantity, Side }

type Small = Int where 0 <= it <= 3
type Kind = hold | move | cubic | quintic

// A generated piece. It's `extra + 1` steps of 15 degrees long, but the last one fills the turn.
data Sketch { kind: Kind, extra: Small, smoothness: Small }
type Sketches = List<Sketch> where 1 <= it.size <= 4

type Statable = Quantity where it is not :jerk
type Step = Int where 0 <= it < 24
data Wish { side: Side, step: Step, quantity: Statable, value: Small }
type Wishes = List<Wish> where it.size <= 4

// The angles of the joints, with the first repeated a turn later.
fn joint_angles(offset: Step, sketches: Sketches) -> List<Int> {
  var angles: List<Int> = [15 * offset]
  for index, sketch in sketches[..sketches.size - 1] {
    angles.push(angles[index] + 15 * (sketch.extra + 1))
  }

  angles + [15 * offset + 360]
}

fn design_lines(angles: [Int], sketches: Sketches, wishes: [Wish]) -> List<Text> {
  var lines: List<Text> = ["travel -1{"0".repeat(40)} 1{"0".repeat(40)}"]
  for index, sketch in sketches {
    span = "{angles[index] % 360} {(angles[index + 1] - 1) % 360 + 1}"
    lines.push(match sketch.kind {
      :hold => "hold {span}"
      :move => "move {span}"
      :cubic => "move {span} degree 3"
      :quintic => "move {span} degree 5"
    })

    lines.push("joint {angles[index] % 360} C{sketch.smoothness}")
  }

  lines + wishes.map(wish => "{wish.side} {15 * wish.step} {wish.quantity} {wish.value}")
}

// Why the solver refuses the design, if it does.
fn first_reason(lines: [Text]) -> Text? {
  reasons_from(() => solver.solve(design_file.read(lines.join("\n")))).first()
}

// Does what the reasons say: fills in each missing line, and states a degree where one is asked
// for.
fn follow_advice(edit lines: List<Text>, reason: Str) {
  for index, advice in reason.lines()[1..] {
    lines.push(advice.replace("VALUE", "{index}"))
    if advice.split('"').list() is [_, degree, place] {
      line = place.trim_prefix(" added to line ").to_int() else panic("a line is named")
      if not lines[line - 1].contains("degree") { lines[line - 1].add(" {degree}") }
    }
  }
}

// A derivative by the angle, just before or just after it.
fn model_value(cam: Cam, angle: Int, is_before: Bool, order: Int) -> Fraction {
  for index, piece in cam.design.pieces {
    length = piece.span.length.top.to_int() else panic("lengths are small")
    start = piece.span.start.top.to_int() else panic("angles are small")
    into = if is_before {
      (angle - start - 1).floor_mod(360) + 1
    } else {
      (angle - start).floor_mod(360)
    }

    if into > length or (into == length and not is_before) { continue }

    var total = whole(0)
    for power, coefficient in cam.lifts[index].coefficients() {
      var term = coefficient
      for step in 0..order { term = term.mul(ratio(power - step, length)) }
      for _ in order..power { term = term.mul(ratio(into, length)) }
      total = total.add(term)
    }

    return total
  }

  panic("the pieces cover the turn")
}

test "with the missing conditions added, a design solves, and all that it states holds" (
  offset: Step,
  sketches: Sketches,
  wishes: Wishes,
) {
  angles = joint_angles(if sketches.size == 1 { 0 } else { offset }, sketches)
  var lines = design_lines(angles, sketches, wishes)
  if first_reason(lines) is some(reason) {
    if reason.starts_with("conflict: these can't all hold") { return }
    follow_advice(edit lines, reason)
  }

  cam = Cam(design_file.read(lines.join("\n")))
  for wish in wishes {
    for is_before in [true, false] {
      if wish.side == (if is_before { Side.after } else { Side.before }) { continue }
      expect model_value(cam, 15 * wish.step, is_before, wish.quantity.order) == whole(wish.value)
    }
  }

  for index, sketch in sketches {
    joint = angles[index]
    for order in 0..=sketch.smoothness {
      expect model_value(cam, joint, true, order) == model_value(cam, joint, false, order)
    }

    if sketch.kind is :hold { expect model_value(cam, joint + 7, false, 1).is_zero() }
  }
}

// A quantity at one of the quarters of a move from 0 to 120, where symmetry is likely to matter.
type Quarter = Int where 0 <= it <= 4
type Values = Set<(Quarter, Statable)> where it.size <= 4

// The move and a hold, with 1 for the value that's chosen, and 0 for the others.
fn lone_move(start: Small, end: Small, values: [(Quarter, Statable)], chosen: Int) -> List<Text> {
  var lines: List<Text> = [
    "move 0 120",
    "hold 120 360",
    "travel 0 1",
    "joint 0 C{start}",
    "joint 120 C{end}",
    "at 0 position 0",
  ]
  for index, (quarter, quantity) in values {
    side = if quarter == 4 { Side.before } else { Side.after }
    lines.push("{side} {30 * quarter} {quantity} {if index == chosen { 1 } else { 0 }}")
  }

  lines
}

fn has_conflict(lines: [Text]) -> Bool {
  first_reason(lines) is some(reason) and reason.starts_with("conflict:")
}

test "a degree that's left to the program is the lowest that takes any values on the move" (
  start: Small,
  end: Small,
  drawn: Values,
) {
  // The hold would conflict with a value that a joint carries over to it.
  values = drawn.keys().filter(((quarter, quantity)) => {
    not (quarter == 0 and quantity.order <= start) and not (quarter == 4 and quantity.order <= end)
  })

  // Any choice of values is a sum of multiples of these.
  choices = List.filled_by(values.size, chosen => lone_move(start, end, values, chosen))
  expect not choices.any(choice => has_conflict(choice))

  var lines = copy choices.first() else return
  if first_reason(lines) is some(reason) { follow_advice(edit lines, reason) }

  degree = solver.solve(design_file.read(lines.join("\n")))[0].numerator.degree()
  lower: List<Text> = ["move 0 120 degree {degree - 1}"]
  expect choices.any(choice => has_conflict(lower + choice[1..]))
}
