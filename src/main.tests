// The command itself: its input, its options, its exit codes, and the order of a refusal's reasons.
// The tests of each rule are beside its module, or in a file that's named for the rule.
import server/scenarios { CommandResult, start_command }
import ./helpers { pusher, pusher_report, pusher_with, refused, run, whole_report }

test "the pusher passes, from a file or from standard input" with scenarios {
  expect run("", "pusher.cam", [("pusher.cam", pusher)]) == pusher_report()
  expect run(pusher) == pusher_report()
  expect run(concat([pusher, "# 120", [0xb0]])) == pusher_report()
}

test "a file may start with a byte-order mark, and end its lines with CR LF" with scenarios {
  spline = """
    travel -5 30
    move 0 90 degree 3
    move 90 200 degree 3
    move 200 360 degree 3
    joints C2
    at 0 position 0
    at 90 position 20
    at 200 position 12

    """
  saved = "\u{feff}{spline.replace("\n", "\r\n")}"
  expect run("", "spline.cam --step 45 --places 3", [("spline.cam", saved)])
    == whole_report("spline")
}

test "the table's step and places can be chosen" with scenarios {
  rows = run(pusher, "--step 100/3 --places 1").stdout.cut_text("Lift table\n").1 else ""
  expect rows.lines().size == 12
  expect rows.lines()[2].words().list() == ["100/3", "5.4", "0.4", "0.0"]
  expect run(pusher, "--step 360 --places 100").stdout.ends_with(" 0.{"0".repeat(100)}\n")
  expect run(pusher, "--step {each("0", "-1", "x")}").exit_code == 2
}

test "a mistyped number of places is a wrong option" with scenarios {
  places = each("101", "65535", "65536", "99999999999999999999", "-1")
  expect run(pusher, "--places {places}")
    == CommandResult { exit_code: 2, stderr: "cam: --places must be from 0 to 100 (see --help)\n" }
}

test "a file that can't be read exits with 2" with scenarios {
  name = each("x", "absent.cam")
  expect run("", name)
    == CommandResult { exit_code: 2, stderr: "cam: \"{name}\": no such file or folder\n" }
}

test "a reader that goes away ends the tool with 141" with scenarios {
  scenarios.run(main, autostart: false, files: [("pusher.cam", pusher)], () => {
    process = start_command("pusher.cam")
    process.close_output()
    expect process.wait_for_exit(1m) == 141
  })
}

test "a damaged design is passed or refused" (position: u16, new_byte: u8?) with scenarios {
  var input = copy pusher.bytes
  index = Int(position) % input.size
  if new_byte is some(byte) { input[index] = byte } else { input.truncate(index) }
  ended = run(input)
  expect (ended.exit_code, ended.stdout.is_empty(), ended.stderr.is_empty()) is (0, false, true)
    | (1, true, false)
}

test "a refused design prints only the reasons" with scenarios {
  expect run("hold\nmove 0 400") == refused(
    "line 1: expected hold FROM TO\nline 2: expected an angle from 0 to 360, but found \"400\""
  )
}

test "too high a degree is reported after the layout, and before conflicts" with scenarios {
  text = pusher_with("joint 120 C99\nat 150 speed 1")
  expect run(text) == refused("line 4: the move from 0 to 120 needs a degree above 100")
  expect run("{text}joint 5 C1") == refused("line 14: no piece starts at 5")
}

test "a broken limit follows the overshoots" with scenarios {
  expect run(pusher_with("at 60 position 39\nlimit position 0 5 from 290 to 40")) == refused("""
    overshoot: line 4: the move from 0 to 120 goes above 40, and reaches 44.950113 near 79.737 degrees
    limit: line 13: the position goes above 5, and reaches 21.739368 near 40 degrees
    """)
}
