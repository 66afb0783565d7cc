import server/scenarios
import ./design_file
import ./helpers { pusher_report, pusher_with, refused, run }
import ./solver

// The pusher at 90 rpm, where its acceleration peaks at 4676.5371804… The limits start on line 13.
fn broken(limits: Str, joints: Str = "C2") -> List<Text> {
  design = design_file.read(pusher_with("rpm 90\n{limits}", joints))
  explain_all(design, solver.solve(design), design.checked_rpm())
}

test "touching a limit is allowed" {
  expect broken(
    each(
      "limit position 0 40",
      "limit position 40 40 from 120 to 180",
      "limit position 0 20 from 240 to 60",
      "limit speed -337.5 337.5",
      "limit speed 0 337.5 from 300 to 180",
      "limit acceleration 0 4677 from 240 to 60",
      "limit jerk -218700 218700",
    )
  ) == []
}

test "a limit on position needs no rpm, and changes nothing in the report" with scenarios {
  expect run(pusher_with("limit position 0 20 from 240 to 60")) == pusher_report()
  expect run(pusher_with("limit speed -400 400"))
    == refused("line 12: a limit on speed needs an rpm")
}

test "the least excess is caught, even at an irrational angle" {
  expect broken("limit acceleration -4676.537180435969 5000 from 0 to 120") == []
  expect broken("limit acceleration -4676.537180435968 5000 from 0 to 120") == [
    "limit: line 13: the acceleration goes below -4676.537180435968, and reaches -4676.537180435968692524105122 near 94.641 degrees",
  ]
  expect broken("limit position 0 20 from 240 to 60.00000001")
    == ["limit: line 13: the position goes above 20, and reaches 20.000000006249 near 60 degrees"]
}

test "limits come in the order of their lines, each with its worst below and then above" {
  expect broken("limit speed -300 100\nlimit speed -400 400\nlimit position 25 35 from 60 to 200")
    == [
      "limit: line 13: the speed goes below -300, and reaches -337.5 near 240 degrees",
      "limit: line 13: the speed goes above 100, and reaches 337.5 near 60 degrees",
      "limit: line 15: the position goes below 25, and reaches 20 near 60 degrees",
      "limit: line 15: the position goes above 35, and reaches 40 near 120 degrees",
    ]
}

test "at a joint on a limit's end, both sides count" {
  expect broken("limit jerk 0 0 from 121 to 179") == []
  expect broken("limit jerk 0 0 from 120 to 180") == [
    "limit: line 13: the jerk goes below 0, and reaches -218700 near 180 degrees",
    "limit: line 13: the jerk goes above 0, and reaches 218700 near 120 degrees",
  ]
  expect broken("limit jerk 0 0 from 310 to {each(0, 360)}")
    == ["limit: line 13: the jerk goes above 0, and reaches 218700 near 0 degrees"]
}

test "a limit can cover both ends of a piece, and not its middle" {
  expect broken("limit speed -400 189.84375 from 90 to 30") == []
  expect broken("limit speed -400 189.84375 from 80 to 30")
    == ["limit: line 13: the speed goes above 189.84375, and reaches 266.666666 near 80 degrees"]
}

test "a jump in acceleration breaks a limit on jerk, which then says nothing else" {
  expect broken("limit acceleration -5000 5000\nlimit jerk -1 1", joints: "C1")
    == ["limit: line 14: the jerk is unbounded at 0, 120, 180, 300"]
}

test "a jump in speed breaks the limits on acceleration and jerk that cover it" {
  // Each move is a straight line, so no acceleration jumps.
  quantity = each("acceleration", "jerk")
  expect broken("limit speed -180 180\nlimit {quantity} 0 0 from 1 to 119", joints: "C0") == []
  expect broken("limit {quantity} -1 1 from 180 to 360", joints: "C0")
    == ["limit: line 13: the {quantity} is unbounded at 0, 180, 300"]
}

test "jolts break a limit on jerk, however slow the shaft is" with scenarios {
  text = pusher_with("rpm 1\nlimit jerk -1000000 1000000 from 300 to 120", joints: "C1")
  expect run(text) == refused("limit: line 13: the jerk is unbounded at 0, 120, 300")
}
