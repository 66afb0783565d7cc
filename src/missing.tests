import ./helpers { pusher, solved, solver_refusal }

test "a hold with no height is named" {
  expect solver_refusal(pusher.replace("at 120 position 40", "")) == """
    missing: 1 condition, such as
      at 180 position VALUE  # for the move from 180 to 300
    """
}

test "two moves that meet need the values that they share" {
  expect solver_refusal(
    "joints C2\nmove 0 90\nmove 90 180\nhold 180 0\nat 0 position 0\nat 90 position 9"
  ) == """
    missing: 2 conditions, such as
      at 90 speed VALUE  # for the move from 90 to 180
      at 90 acceleration VALUE  # for the move from 90 to 180
    """
}

test "the highest degree is answered at once" {
  text = solver_refusal(pusher.replace("move 0 120", "move 0 120 degree 100"))
  expect text.starts_with("missing: 95 conditions") and text.ends_with("\n  and 80 more")
}

test "a missing position is named even where the design has one at every sixteenth of the move" {
  var text = "joints C2\nmove 0 160 degree 21\nhold 160 360\nat 0 position 0\n"
  for sixteenth in 1..16 { text.add("at {10 * sixteenth} position 1\n") }
  expect solver_refusal(text) == """
    missing: 1 condition, such as
      at 5 position VALUE  # for the move from 0 to 160
    """
}

// Positions on a move that's 320 degrees long, in tens of degrees.
type Ten = Int where 1 <= it < 32
type Lacking = Int where 1 <= it <= 20

test "whichever positions a move has, what it lacks is named, 15 at a time, until it's solved" (
  given: Set<Ten>,
  lacking: Lacking,
) {
  // The hold fixes six of the move's coefficients, and each position one more.
  degree = 5 + given.size + lacking
  var text = "joints C2\nmove 0 320 degree {degree}\nhold 320 360\nat 0 position 0\n"
  for ten in given { text.add("at {10 * ten} position 1\n") }

  for left in [lacking, lacking - 15].filter(count => count > 0) {
    reason = solver_refusal(text)
    advice = reason.lines().filter(line => line.contains("VALUE"))
    expect reason.starts_with("missing: {left} condition")
    expect advice.size == min(left, 15)
    for index, line in advice { text.add("{line.replace("VALUE", "{index}")}\n") }
  }

  expect solver_refusal(text) == ""
}
