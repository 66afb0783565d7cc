// The bounds on speed and acceleration, and the angle that's given for a peak.
import server/scenarios
import ./helpers { cam_from, corners, pusher, pusher_with, quick_return, run, whole_report }
import ./report

fn bounds(text: Str, places: Size) -> List<Text> {
  report.peak_bounds(cam_from(text), places).lines()[1..].map(line => "{line.trim()}")
}

test "the peaks of a 3-4-5 return are 15/8 h/L and 10/sqrt(3) h/L^2" {
  // Its two peaks of acceleration tie, and the upward one is the one that's shown.
  expect bounds(quick_return, 8) == [
    "speed per degree: at most 1.25000000, and reaches 1.25000000 near 270 degrees",
    "acceleration per degree^2: at most 0.06415003, and reaches 0.06415002 near 287.321 degrees",
  ]
}

test "a peak that's a hair above a round number gets the next bound" {
  // The speed peaks a third of the way along, which halving never samples.
  design = "{corners}move 0 90\nmove 90 0\nat 90 position 60.00000000000000000001\n"
  expect bounds("{design}at 30 speed 1.000000000000000000001 acceleration 0", 2)[0]
    .starts_with("speed per degree: at most 1.01, and reaches 0.99 near ")
  expect bounds("{design}at 30 speed 1 acceleration 0", 2)[0]
    .starts_with("speed per degree: at most 1.00, and reaches 0.99 near ")
}

test "where the speed jumps, no bound on acceleration is promised" {
  expect bounds(
    "{corners}move 0 90\nmove 90 180\nmove 180 0\nat 90 position 9\nat 180 position 18",
    1,
  )
    == [
      "speed per degree: at most 0.1, and reaches 0.1 near 0 degrees",
      "acceleration per degree^2: unbounded, since the speed jumps at 0, 180",
      "between the jumps: at most 0.0, and reaches 0.0 near 0 degrees",
    ]
}

test "of two equal peaks on one move, the upward one is named" with scenarios {
  // The return's acceleration peaks downward at 252.679, and upward at 287.321.
  ended = run(quick_return, "--step 90 --places 8")
  expect ended.stdout.contains("at most 0.06415003, and reaches 0.06415002 near 287.321 degrees\n")
  expect ended == whole_report("quick_return")
}

test "speeds that differ across a joint leave the acceleration unbounded" with scenarios {
  moves = "travel 0 30\nmove 0 90\nmove 90 360\njoints C0\nat 0 position 0\nat 90 position 30\n"
  ended = run("{moves}before 90 speed 0\nafter 90 speed -1/18\n", "--step 90 --places 4")
  expect ended.stdout.contains("unbounded, since the speed jumps at 0, 90\n")
  expect ended == whole_report("speed_jumps")
}

test "a pusher that never moves has its peaks at 0" with scenarios {
  still = "travel 5 5\nhold 0 360\njoints C2\nat 10 position 5\nrpm 90\nlimit jerk 0 0\n"
  expect run(still, "--step 180 --places 1") == whole_report("still")

  // That's so even if no piece starts there.
  expect run(still.replace("hold 0 360", "hold 30 200\nhold 200 30")).stdout
      .count(" near 0 degrees\n")
    == 2
}

test "the pusher's peak is at the same angle, whatever the lift's unit and the places"
    with scenarios {
  text = pusher.replace(" 40", " {each("40", "0.04", "0.00000000004")}")
  printed = run(text, "--places {each(0, 2, 6)}").stdout
  expect printed.contains(" near 60 degrees\n") and printed.contains(" near 25.359 degrees\n")
}

test "a refusal's worst place is at the same angle, whatever the lift's unit" with scenarios {
  unit = each("", "/1000", "/1000000000000")
  text = pusher_with("at 60 position 39{unit}\nlimit position -2 -1 from 10 to 100")
  reasons = run(text.replace(" 40\n", " 40{unit}\n")).stderr.lines()[1..]
  expect reasons.map(reason => reason.ends_with(" near 79.737 degrees")) == [true, true]
}

const in_metres = """
  travel 0 0.04
  move 0 120
  hold 120 180
  move 180 340
  hold 340 360
  joints C2
  at 0 position 0
  at 120 position 0.04

  """

test "a small lift's peaks have their own angles" with scenarios {
  text = "{in_metres}at 60 position 0.025"
  ended = run(text, "--step 90 --places 2")
  expect ended.stdout.contains("near 49.751 degrees")
    and ended.stdout.contains("near 19.308 degrees")
  expect ended == whole_report("small_lift")
}

test "with no places, the higher of two small peaks is still the one that's named" with scenarios {
  text = "{in_metres}at 60 position 0.017"
  ended = run(text, "--step 180 --places 0")
  expect ended.stdout.contains("near 66.745 degrees")
    and ended.stdout.contains("near 99.102 degrees")
  expect ended == whole_report("two_small_peaks")
}
