// These tests run the real main on a simulated machine.
import server/scenarios { CommandResult, start_command }
import ./helpers {
  mirrored_pusher_with, pusher, pusher_report, pusher_with, refused, run, whole_report,
}

test "the pusher passes, from a file or from standard input" with scenarios {
  expect run("", "pusher.cam", [("pusher.cam", pusher)]) == pusher_report()
  expect run(pusher) == pusher_report()
  expect run(concat([pusher, "# 120", [0xb0]])) == pusher_report()
}

test "a file may start with a byte-order mark, and end its lines with CR LF" with scenarios {
  spline = """
    travel -5 30
    move 0 90 degree 3
    move 90 200 degree 3
    move 200 360 degree 3
    joints C2
    at 0 position 0
    at 90 position 20
    at 200 position 12

    """
  saved = "\u{feff}{spline.replace("\n", "\r\n")}"
  expect run("", "spline.cam --step 45 --places 3", [("spline.cam", saved)])
    == whole_report("spline")
}

test "a refused design prints only the reasons" with scenarios {
  expect run("hold\nmove 0 400") == refused(
    "line 1: expected hold FROM TO\nline 2: expected an angle from 0 to 360, but found \"400\""
  )
}

test "a file that can't be read exits with 2" with scenarios {
  name = each("x", "absent.cam")
  expect run("", name)
    == CommandResult { exit_code: 2, stderr: "cam: \"{name}\": no such file or folder\n" }
}

test "a damaged design is passed or refused" (position: u16, new_byte: u8?) with scenarios {
  var input = copy pusher.bytes
  index = Int(position) % input.size
  if new_byte is some(byte) { input[index] = byte } else { input.truncate(index) }
  ended = run(input)
  expect (ended.exit_code, ended.stdout.is_empty(), ended.stderr.is_empty()) is (0, false, true)
    | (1, true, false)
}

test "a reader that goes away ends the tool with 141" with scenarios {
  scenarios.run(main, autostart: false, files: [("pusher.cam", pusher)], () => {
    process = start_command("pusher.cam")
    process.close_output()
    expect process.wait_for_exit(1m) == 141
  })
}

test "the table's step and places can be chosen" with scenarios {
  rows = run(pusher, "--step 100/3 --places 1").stdout.cut_text("Lift table\n").1 else ""
  expect rows.lines().size == 12
  expect rows.lines()[2].words().list() == ["100/3", "5.4", "0.4", "0.0"]
  expect run(pusher, "--step 360 --places 100").stdout.ends_with(" 0.{"0".repeat(100)}\n")
  expect run(pusher, "--step {each("0", "-1", "x")}").exit_code == 2
}

test "a cam that overshoots gets no table to be cut from" with scenarios {
  expect run(pusher_with("at 60 position 39")) == refused(
    "overshoot: line 4: the move from 0 to 120 goes above 40, and reaches 44.950113 near 79.737 degrees"
  )
}

test "a speed in the middle of the rise lacks a position, and doesn't conflict" with scenarios {
  text = pusher_with("at 60 speed {each("0.55", "5/8")}")
  expect run(text) == refused("""
    missing: 1 condition, such as
      at 60 position VALUE  # for the move from 0 to 120, with "degree 7" added to line 4
    """)

  advised = "{text.replace("move 0 120", "move 0 120 degree 7")}at 60 position 20"
  expect run(advised).exit_code == 0
}

test "so does a position with an acceleration there" with scenarios {
  expect run(pusher_with("at 60 position 21 acceleration 0")) == refused("""
    missing: 1 condition, such as
      at 30 position VALUE  # for the move from 0 to 120, with "degree 8" added to line 4
    """)
}

test "a mistyped degree makes its line unreadable" with scenarios {
  degree = each(101, 55555, 555555)
  text = pusher.replace("move 0 120", "move 0 120 degree {degree}")
  expect run(text) == refused("line 4: expected a degree from 0 to 100, but found \"{degree}\"")
}

test "each move that a mistyped smoothness would take above degree 100 is named" with scenarios {
  expect run(pusher_with("", joints: each("C50", "C65535"))) == refused("""
    line 4: the move from 0 to 120 needs a degree above 100
    line 6: the move from 180 to 300 needs a degree above 100
    """)
}

test "a mistyped number of places is a wrong option" with scenarios {
  places = each("101", "65535", "65536", "99999999999999999999", "-1")
  expect run(pusher, "--places {places}")
    == CommandResult { exit_code: 2, stderr: "cam: --places must be from 0 to 100 (see --help)\n" }
}

test "too high a degree is reported after the layout, and before conflicts" with scenarios {
  text = pusher_with("joint 120 C99\nat 150 speed 1")
  expect run(text) == refused("line 4: the move from 0 to 120 needs a degree above 100")
  expect run("{text}joint 5 C1") == refused("line 14: no piece starts at 5")
}

test "every overshoot is named, however many there are" with scenarios {
  var text = "travel 0 1\njoints C0\nat 0 position 2\n"
  for angle in 0..360 by 45 { text.add("hold {angle} {angle + 45}\n") }
  expect run(text).stderr.count("overshoot:") == 8
}

test "a limit on position needs no rpm, and changes nothing in the report" with scenarios {
  expect run(pusher_with("limit position 0 20 from 240 to 60")) == pusher_report()
  expect run(pusher_with("limit speed -400 400"))
    == refused("line 12: a limit on speed needs an rpm")
}

test "a broken limit follows the overshoots" with scenarios {
  expect run(pusher_with("at 60 position 39\nlimit position 0 5 from 290 to 40")) == refused("""
      overshoot: line 4: the move from 0 to 120 goes above 40, and reaches 44.950113 near 79.737 degrees
      limit: line 13: the position goes above 5, and reaches 21.739368 near 40 degrees
      """)
}

test "jolts break a limit on jerk, however slow the shaft is" with scenarios {
  text = pusher_with("rpm 1\nlimit jerk -1000000 1000000 from 300 to 120", joints: "C1")
  expect run(text) == refused("limit: line 13: the jerk is unbounded at 0, 120, 300")
}

test "a refusal ends with the highest rpm that would pass" with scenarios {
  expect run(pusher_with("rpm 100\nlimit acceleration -4000 6000 from 0 to 120")) == refused("""
      limit: line 13: the acceleration goes below -4000, and reaches -5773.502691 near 94.641 degrees
      it passes at up to 83.235 rpm
      """)
}

test "a highest rpm below 0.001 keeps its extra places" with scenarios {
  ended = run(mirrored_pusher_with("rpm 90\nlimit speed -0.001 0.001"))
  expect ended.exit_code == 1 and ended.stderr.ends_with("\nit passes at up to 0.000266 rpm\n")
}
