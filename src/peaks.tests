import server/scenarios
import ./helpers { quick_return, run, whole_report }

test "of two equal peaks on one move, the upward one is named" with scenarios {
  // The return's acceleration peaks downward at 252.679, and upward at 287.321.
  ended = run(quick_return, "--step 90 --places 8")
  expect ended.stdout.contains("at most 0.06415003, and reaches 0.06415002 near 287.321 degrees\n")
  expect ended == whole_report("quick_return")
}

test "speeds that differ across a joint leave the acceleration unbounded" with scenarios {
  moves = "travel 0 30\nmove 0 90\nmove 90 360\njoints C0\nat 0 position 0\nat 90 position 30\n"
  ended = run("{moves}before 90 speed 0\nafter 90 speed -1/18\n", "--step 90 --places 4")
  expect ended.stdout.contains("unbounded, since the speed jumps at 0, 90\n")
  expect ended == whole_report("speed_jumps")
}

test "a pusher that never moves has its peaks at 0" with scenarios {
  still = "travel 5 5\nhold 0 360\njoints C2\nat 10 position 5\nrpm 90\nlimit jerk 0 0\n"
  expect run(still, "--step 180 --places 1") == whole_report("still")

  // That's so even if no piece starts there.
  expect run(still.replace("hold 0 360", "hold 30 200\nhold 200 30")).stdout
      .count(" near 0 degrees\n")
    == 2
}
