import server/scenarios
import ./design_file
import ./helpers { pusher_with, refused, run }
import ./solver

fn overshoots(text: Str) -> List<Text> {
  design = design_file.read(text)
  explain_all(design, solver.solve(design))
}

// Its peak is exactly 4, a third of the way along.
const lopsided = """
  move 0 90 degree 3
  hold 90 360
  joint 0 C0
  joint 90 C1
  at 0 position 0
  at 45 position 27/8

  """

test "touching a limit is allowed" { expect overshoots("{lopsided}travel 0 4") == [] }

test "the least overshoot between the stated points is caught" {
  expect overshoots("{lopsided}travel 0 3.99999999999999999999") == [
    "overshoot: line 1: the move from 0 to 90 goes above 3.99999999999999999999, and reaches 3.999999999999999999999999 near 30 degrees",
  ]
}

test "a hold outside the travel is caught too" {
  expect overshoots("{lopsided}travel 1 4") == [
    "overshoot: line 1: the move from 0 to 90 goes below 1, and reaches 0 near 0 degrees",
    "overshoot: line 2: the hold from 90 to 360 goes below 1, and reaches 0 near 90 degrees",
  ]
}

test "a dip at an irrational angle is found" {
  expect overshoots("travel -6.9282 7\njoints C1\nmove 0 360\nat 0 position 0 speed 0.2") == [
    "overshoot: line 3: the move from 0 to 360 goes below -6.9282, and reaches -6.928203 near 283.923 degrees",
  ]
}

test "on a piece that runs through 360, the angle starts again from 0" {
  moves = "move 345 75\nhold 75 345\njoint 345 C0\njoint 75 C1\nat 75 position 0\n"
  expect overshoots("{moves}at 30 position 27/8\ntravel 0 3.5") == [
    "overshoot: line 1: the move from 345 to 75 goes above 3.5, and reaches 3.999999 near 15 degrees",
  ]
}

test "every overshoot is named, however many there are" with scenarios {
  var text = "travel 0 1\njoints C0\nat 0 position 2\n"
  for angle in 0..360 by 45 { text.add("hold {angle} {angle + 45}\n") }
  expect run(text).stderr.count("overshoot:") == 8
}

test "a cam that overshoots gets no table to be cut from" with scenarios {
  expect run(pusher_with("at 60 position 39")) == refused(
    "overshoot: line 4: the move from 0 to 120 goes above 40, and reaches 44.950113 near 79.737 degrees"
  )
}

test "a refusal has six places, whatever --places is" with scenarios {
  expect run(pusher_with("at 60 position 39"), "--places {each(2, 20)}") == refused(
    "overshoot: line 4: the move from 0 to 120 goes above 40, and reaches 44.950113 near 79.737 degrees"
  )
}
