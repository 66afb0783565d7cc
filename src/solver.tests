import ./helpers { pusher, pusher_with, reasons_from, with_travel }

// Each piece's coefficients, with the constant first.
pub fn solved(text: Str) -> List<Text> {
  lifts = solve(design.read(with_travel(text)))
  lifts.map(lift => lift.coefficients().map(number => number.as_ratio()).join(" "))
}

pub fn refusal(text: Str) -> Text { reasons_from(() => solved(text)).join("\n") }

test "between holds, the moves are the textbook's 2-3, 3-4-5 and 4-5-6-7 polynomials" {
  expect solved(pusher_with("", joints: "C0")) == ["0 40", "40", "40 -40", "0"]
  expect solved(pusher_with("", joints: "C1")) == ["0 0 120 -80", "40", "40 0 -120 80", "0"]
  expect solved(pusher) == ["0 0 0 400 -600 240", "40", "40 0 0 -400 600 -240", "0"]
  expect solved(pusher_with("", joints: "C3"))[0] == "0 0 0 0 1400 -3360 2800 -800"
}

test "a rise and fall in one move is the textbook's 3-4-5-6 polynomial" {
  expect solved("joints C2\nmove 270 90\nhold 90 270\nat 100 position 0\nat 0 position 1")
    == ["0", "0 0 0 64 -192 192 -64"]
}

test "a periodic cubic spline is smooth where the turn wraps around" {
  moves = "joints C2\nmove 0 120 degree 3\nmove 120 360 degree 3\n"
  expect solved("{moves}at 0 position 0\nat 120 position 6") == ["0 3 9 -6", "6 6 -36 24"]
}

test "one piece is joined to itself" {
  expect solved("joints C2\nmove 0 360 degree 4\nat 0 position 0\nat 180 position 1")
    == ["0 0 16 -32 16"]
}

test "speeds and accelerations are per degree, and may differ across a joint" {
  moves = "joints C0\nmove 0 10\nmove 10 360\nat 0 position 0\nat 10 position 5\n"
  expect solved("{moves}before 10 speed 1") == ["0 0 5", "5 -5"]
  expect solved("{moves}at 5 acceleration 1/3") == ["0 -35/3 50/3", "5 -5"]
  expect solved("{moves}at 10 speed 1") == ["0 0 5", "5 350 -355"]
}

test "a condition that the others imply is accepted" {
  expect solved(pusher_with("at 60 position 20\nat 150 position 40 speed 0"))[0]
    == "0 0 0 400 -600 240 0"
}

test "a speed that a move has anyway still raises its degree, unless that's stated" {
  text = pusher_with("at 60 speed 5/8")
  expect refusal(text).starts_with("missing: 1 condition")
  expect solved(text.replace("move 0 120", "move 0 120 degree 5"))[0] == "0 0 0 400 -600 240"
}

test "a hold can't be given a speed, or two positions" {
  expect refusal(pusher_with("at 150 speed 1")) == """
    conflict: these can't all hold
      line 5: the hold from 120 to 180 stays still
      line 12: speed is 1 at 150
    """
  expect refusal(pusher_with("at 150 position 40.000000000000000000001")) == """
    conflict: these can't all hold
      line 5: the hold from 120 to 180 stays still
      line 11: position is 40 at 120
      line 12: position is 40.000000000000000000001 at 150
    """
}

test "a conflict across the wrap names that joint, once" {
  expect refusal(pusher_with("at 330 position 1")) == """
    conflict: these can't all hold
      line 4: the move from 0 to 120 has degree 5
      line 7: the hold from 300 to 360 stays still
      line 8: position is continuous at 0
      line 10: position is 0 at 0
      line 12: position is 1 at 330
    """
}

test "a degree that's too low is named" {
  expect refusal(pusher_with("", joints: "C1").replace("move 0 120", "move 0 120 degree 2")) == """
    conflict: these can't all hold
      line 4: the move from 0 to 120 has degree 2
      line 5: the hold from 120 to 180 stays still
      line 7: the hold from 300 to 360 stays still
      line 8: position is continuous at 120
      line 8: speed is continuous at 120
      line 8: speed is continuous at 0
      line 10: position is 0 at 0
      line 11: position is 40 at 120
    """
}

test "separate conflicts are all named" {
  expect refusal(pusher_with("at 150 speed 1\nat 330 acceleration 1")).count("conflict:") == 2
}

test "a hold with no height is named" {
  expect refusal(pusher.replace("at 120 position 40", "")) == """
    missing: 1 condition, such as
      at 180 position VALUE  # for the move from 180 to 300
    """
}

test "two moves that meet need the values that they share" {
  expect refusal("joints C2\nmove 0 90\nmove 90 180\nhold 180 0\nat 0 position 0\nat 90 position 9")
    == """
      missing: 2 conditions, such as
        at 90 speed VALUE  # for the move from 90 to 180
        at 90 acceleration VALUE  # for the move from 90 to 180
      """
}

test "a conflict doesn't hide what's missing, even when the counts match" {
  // The seventh coefficient adds a symmetric bump, which has no speed in the middle.
  text = refusal(pusher_with("at 60 speed 1").replace("move 0 120", "move 0 120 degree 6"))
  expect text.starts_with("conflict:") and text.contains("the move from 0 to 120 has degree 6")
  expect text.ends_with("at 60 position VALUE  # for the move from 0 to 120")
}

test "the highest degree is answered at once" {
  text = refusal(pusher.replace("move 0 120", "move 0 120 degree 100"))
  expect text.starts_with("missing: 95 conditions") and text.ends_with("\n  and 80 more")
}

test "a missing position is named even where the design has one at every sixteenth of the move" {
  var text = "joints C2\nmove 0 160 degree 21\nhold 160 360\nat 0 position 0\n"
  for sixteenth in 1..16 { text.add("at {10 * sixteenth} position 1\n") }
  expect refusal(text) == """
    missing: 1 condition, such as
      at 5 position VALUE  # for the move from 0 to 160
    """
}

// Positions on a move that's 320 degrees long, in tens of degrees.
type Ten = Int where 1 <= it < 32
type Lacking = Int where 1 <= it <= 20

test "whichever positions a move has, what it lacks is named, 15 at a time, until it's solved" (
  given: Set<Ten>,
  lacking: Lacking,
) {
  // The hold fixes six of the move's coefficients, and each position one more.
  degree = 5 + given.size + lacking
  var text = "joints C2\nmove 0 320 degree {degree}\nhold 320 360\nat 0 position 0\n"
  for ten in given { text.add("at {10 * ten} position 1\n") }

  for left in [lacking, lacking - 15].filter(count => count > 0) {
    reason = refusal(text)
    advice = reason.lines().filter(line => line.contains("VALUE"))
    expect reason.starts_with("missing: {left} condition")
    expect advice.size == min(left, 15)
    for index, line in advice { text.add("{line.replace("VALUE", "{index}")}\n") }
  }

  expect refusal(text) == ""
}

test "one mistake in a spline doesn't bury the designer in conflicts" {
  var text = "joints C3\n"
  for angle in 0..360 by 10 {
    text.add("move {angle} {angle + 10} degree 3\nat {angle} position {angle * angle % 17}\n")
  }

  reasons = refusal(text)
  expect reasons.count("conflict:") == 5
  expect reasons.ends_with("\nand 30 more conflicts")
}

// An angle on the pusher's upper hold.
type Held = Int where 120 < it < 180

test "the first five conflicts are named whole, the rest are counted, and what's missing follows" (
  mistakes: Set<Held>,
  is_open: Bool,
) {
  // Each speed on the hold is a conflict by itself.
  var text = "{pusher}", expected = List<Text>()
  if is_open { text = text.replace("at 120 position 40", "") }
  for index, angle in mistakes.keys() {
    text.add("at {angle} speed 1\n")
    expected.push("""
      conflict: these can't all hold
        line 5: the hold from 120 to 180 stays still
        line {12 + index}: speed is 1 at {angle}
      """)
  }

  expected.truncate(5)
  if mistakes.size == 6 { expected.push("and 1 more conflict") }
  if mistakes.size > 6 { expected.push("and {mistakes.size - 5} more conflicts") }
  if is_open {
    expected.push("missing: 1 condition, such as")
    expected.push("  at 180 position VALUE  # for the move from 180 to 300")
  }

  expect refusal(text) == expected.join("\n")
}
