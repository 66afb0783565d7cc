import ./helpers { pusher, pusher_with, solver_refusal }

test "a hold can't be given a speed, or two positions" {
  expect solver_refusal(pusher_with("at 150 speed 1")) == """
    conflict: these can't all hold
      line 5: the hold from 120 to 180 stays still
      line 12: speed is 1 at 150
    """
  expect solver_refusal(pusher_with("at 150 position 40.000000000000000000001")) == """
    conflict: these can't all hold
      line 5: the hold from 120 to 180 stays still
      line 11: position is 40 at 120
      line 12: position is 40.000000000000000000001 at 150
    """
}

test "a conflict across the wrap names that joint, once" {
  expect solver_refusal(pusher_with("at 330 position 1")) == """
    conflict: these can't all hold
      line 4: the move from 0 to 120 has degree 5
      line 7: the hold from 300 to 360 stays still
      line 8: position is continuous at 0
      line 10: position is 0 at 0
      line 12: position is 1 at 330
    """
}

test "a degree that's too low is named" {
  expect solver_refusal(pusher_with("", joints: "C1").replace("move 0 120", "move 0 120 degree 2"))
    == """
      conflict: these can't all hold
        line 4: the move from 0 to 120 has degree 2
        line 5: the hold from 120 to 180 stays still
        line 7: the hold from 300 to 360 stays still
        line 8: position is continuous at 120
        line 8: speed is continuous at 120
        line 8: speed is continuous at 0
        line 10: position is 0 at 0
        line 11: position is 40 at 120
      """
}

test "two separate conflicts are both named" {
  expect solver_refusal(pusher_with("at 150 speed 1\nat 330 acceleration 1")).count("conflict:")
    == 2
}

test "a conflict doesn't hide what's missing, even when the counts match" {
  // The seventh coefficient adds a symmetric bump, which has no speed in the middle.
  text = solver_refusal(pusher_with("at 60 speed 1").replace("move 0 120", "move 0 120 degree 6"))
  expect text.starts_with("conflict:") and text.contains("the move from 0 to 120 has degree 6")
  expect text.ends_with("at 60 position VALUE  # for the move from 0 to 120")
}

test "one mistake in a spline doesn't bury the designer in conflicts" {
  var text = "joints C3\n"
  for angle in 0..360 by 10 {
    text.add("move {angle} {angle + 10} degree 3\nat {angle} position {angle * angle % 17}\n")
  }

  reasons = solver_refusal(text)
  expect reasons.count("conflict:") == 5
  expect reasons.ends_with("\nand 30 more conflicts")
}

// An angle on the pusher's upper hold.
type Held = Int where 120 < it < 180

test "the first five conflicts are named whole, the rest are counted, and what's missing follows" (
  mistakes: Set<Held>,
  is_open: Bool,
) {
  // Each speed on the hold is a conflict by itself.
  var text = "{pusher}", expected = List<Text>()
  if is_open { text = text.replace("at 120 position 40", "") }
  for index, angle in mistakes.keys() {
    text.add("at {angle} speed 1\n")
    expected.push("""
      conflict: these can't all hold
        line 5: the hold from 120 to 180 stays still
        line {12 + index}: speed is 1 at {angle}
      """)
  }

  expected.truncate(5)
  if mistakes.size == 6 { expected.push("and 1 more conflict") }
  if mistakes.size > 6 { expected.push("and {mistakes.size - 5} more conflicts") }
  if is_open {
    expected.push("missing: 1 condition, such as")
    expected.push("  at 180 position VALUE  # for the move from 180 to 300")
  }

  expect solver_refusal(text) == expected.join("\n")
}
