// These tests run the real main on a simulated machine.
import server/scenarios { CommandResult, run_command, start_command }

const pusher: [u8] = embed "../examples/pusher.cam"
const pusher_report: [u8] = embed "../examples/pusher.out"

fn with_tool(scene: fn()) {
  scenarios.run(main, autostart: false, files: [("pusher.cam", pusher.utf8_lossy())], scene)
}

fn refused(reasons: Str) -> CommandResult {
  CommandResult { exit_code: 1, stderr: "cam: the design is refused\n{reasons}\n" }
}

test "the pusher passes, from a file or from standard input" with scenarios {
  with_tool(() => {
    passed = CommandResult { stdout: pusher_report.utf8_lossy() }
    expect run_command("pusher.cam") == passed
    expect run_command("", input: pusher) == passed
    expect run_command("", input: concat([pusher, "# 120", [0xb0]])) == passed
  })
}

test "a refused design prints only the reasons" with scenarios {
  with_tool(() => {
    expect run_command("", input: "hold\nmove 0 400") == refused(
      "line 1: expected hold FROM TO\nline 2: expected an angle from 0 to 360, but found \"400\""
    )
  })
}

test "a file that can't be read exits with 2" with scenarios {
  with_tool(() => {
    expect run_command("x")
      == CommandResult { exit_code: 2, stderr: "cam: \"x\": no such file or folder\n" }
  })
}

test "a damaged design is passed or refused" (position: u16, new_byte: u8?) with scenarios {
  var input = copy pusher
  index = Int(position) % input.size
  if new_byte is some(byte) { input[index] = byte } else { input.truncate(index) }
  with_tool(() => {
    ended = run_command("", input: input)
    expect (ended.exit_code, ended.stdout.is_empty(), ended.stderr.is_empty()) is (0, false, true)
      | (1, true, false)
  })
}

test "a reader that goes away ends the tool with 141" with scenarios {
  with_tool(() => {
    process = start_command("pusher.cam")
    process.close_output()
    expect process.wait_for_exit(1m) == 141
  })
}

test "the table's step and places can be chosen" with scenarios {
  with_tool(() => {
    rows =
      run_command("pusher.cam --step 100/3 --places 1").stdout.cut_text("Lift table\n").1 else ""
    expect rows.lines().size == 12
    expect rows.lines()[2].words().list() == ["100/3", "5.4", "0.4", "0.0"]
    expect run_command("pusher.cam --step 360 --places 100").stdout
      .ends_with(" 0.{"0".repeat(100)}\n")
    expect run_command("pusher.cam --step {each("0", "-1", "x")}").exit_code == 2
  })
}

test "a cam that overshoots gets no table to be cut from" with scenarios {
  with_tool(() => {
    expect run_command("", input: concat([pusher, "at 60 position 39"])) == refused(
      "overshoot: line 4: the move from 0 to 120 goes above 40, and reaches 44.950113 near 79.737 degrees"
    )
  })
}

test "a comment that ends with a lone CR doesn't hide the condition after it" with scenarios {
  with_tool(() => {
    expect run_command("", input: concat([pusher, "# Clear the guide.\rat 60 position 39"]))
      == run_command("", input: concat([pusher, "# Clear the guide.\nat 60 position 39"]))
  })
}

test "a speed in the middle of the rise lacks a position, and doesn't conflict" with scenarios {
  with_tool(() => {
    text = "{pusher.utf8_lossy()}at 60 speed {each("0.55", "5/8")}\n"
    expect run_command("", input: text) == refused("""
      missing: 1 condition, such as
        at 60 position VALUE  # for the move from 0 to 120, with "degree 7" added to line 4
      """)

    advised = "{text.replace("move 0 120", "move 0 120 degree 7")}at 60 position 20"
    expect run_command("", input: advised).exit_code == 0
  })
}

test "so does a position with an acceleration there" with scenarios {
  with_tool(() => {
    expect run_command("", input: concat([pusher, "at 60 position 21 acceleration 0"]))
      == refused("""
        missing: 1 condition, such as
          at 30 position VALUE  # for the move from 0 to 120, with "degree 8" added to line 4
        """)
  })
}

test "a mistyped degree makes its line unreadable" with scenarios {
  with_tool(() => {
    degree = each(101, 55555, 555555)
    text = pusher.utf8_lossy().replace("move 0 120", "move 0 120 degree {degree}")
    expect run_command("", input: text)
      == refused("line 4: expected a degree from 0 to 100, but found \"{degree}\"")
  })
}

test "each move that a mistyped smoothness would take above degree 100 is named" with scenarios {
  with_tool(() => {
    expect run_command("", input: pusher.utf8_lossy().replace("C2", each("C50", "C65535")))
      == refused("""
        line 4: the move from 0 to 120 needs a degree above 100
        line 6: the move from 180 to 300 needs a degree above 100
        """)
  })
}

test "a mistyped number of places is a wrong option" with scenarios {
  with_tool(() => {
    places = each("101", "65535", "65536", "99999999999999999999", "-1")
    expect run_command("pusher.cam --places {places}") == CommandResult {
      exit_code: 2,
      stderr: "cam: --places must be from 0 to 100 (see --help)\n",
    }
  })
}

test "too high a degree is reported after the layout, and before conflicts" with scenarios {
  with_tool(() => {
    text = "{pusher.utf8_lossy()}joint 120 C99\nat 150 speed 1\n"
    expect run_command("", input: text)
      == refused("line 4: the move from 0 to 120 needs a degree above 100")
    expect run_command("", input: "{text}joint 5 C1") == refused("line 14: no piece starts at 5")
  })
}

test "every overshoot is named, however many there are" with scenarios {
  var text = "travel 0 1\njoints C0\nat 0 position 2\n"
  for angle in 0..360 by 45 { text.add("hold {angle} {angle + 45}\n") }
  with_tool(() => {
    expect run_command("", input: text).stderr.count("overshoot:") == 8
  })
}

fn with_lines(lines: Str) -> Text { "{pusher.utf8_lossy()}{lines}\n" }

test "a limit on position needs no rpm, and changes nothing in the report" with scenarios {
  with_tool(() => {
    expect run_command("", input: with_lines("limit position 0 20 from 240 to 60"))
      == CommandResult { stdout: pusher_report.utf8_lossy() }
    expect run_command("", input: with_lines("limit speed -400 400"))
      == refused("line 12: a limit on speed needs an rpm")
  })
}

test "a broken limit follows the overshoots" with scenarios {
  with_tool(() => {
    expect run_command(
      "",
      input: with_lines("at 60 position 39\nlimit position 0 5 from 290 to 40"),
    )
      == refused("""
        overshoot: line 4: the move from 0 to 120 goes above 40, and reaches 44.950113 near 79.737 degrees
        limit: line 13: the position goes above 5, and reaches 21.739368 near 40 degrees
        """)
  })
}

test "jolts break a limit on jerk, however slow the shaft is" with scenarios {
  with_tool(() => {
    text = with_lines("rpm 1\nlimit jerk -1000000 1000000 from 300 to 120").replace("C2", "C1")
    expect run_command("", input: text)
      == refused("limit: line 13: the jerk is unbounded at 0, 120, 300")
  })
}

// The report is the one without the rpm and the limits, with this section before its table.
fn expect_section(options: Str, text: Str, section: Str) {
  plain = text.lines().filter(line => not line.starts_with("rpm") and not line.starts_with("limit"))
  without = run_command(options, input: plain.join("\n")).stdout
  expect run_command(options, input: text)
    == CommandResult { stdout: without.replace("Lift table", "{section}\nLift table") }
}

test "the section for an rpm comes between the peaks and the table" with scenarios {
  with_tool(() => {
    text = with_lines("rpm 90\nlimit speed -400 400\nlimit acceleration -5000 6000")
    expect_section("--step 120", text, """
      At 90 rpm, per second
        move from 0 to 120
          speed: 0.000000 to 337.500000
          acceleration: -4676.537181 to 4676.537181
          jerk: -109350.000000 to 218700.000000
        move from 180 to 300
          speed: -337.500000 to 0.000000
          acceleration: -4676.537181 to 4676.537181
          jerk: -218700.000000 to 109350.000000
        it passes at up to 93.060 rpm

      """)
  })
}

test "a cam that touches its limits passes, at up to its own rpm" with scenarios {
  with_tool(() => {
    text = with_lines(
      "rpm 90\nlimit speed -337.5 337.5\nlimit position 0 20 from 240 to 60\nlimit jerk 0 0 from 121 to 179"
    )
    expect_section("--step 180 --places 0", text, """
      At 90 rpm, per second
        move from 0 to 120
          speed: 0 to 338
          acceleration: -4677 to 4677
          jerk: -109350 to 218700
        move from 180 to 300
          speed: -338 to 0
          acceleration: -4677 to 4677
          jerk: -218700 to 109350
        it passes at up to 90.000 rpm

      """)
  })
}

test "jolts that no limit covers are listed, and passed" with scenarios {
  with_tool(() => {
    text = with_lines(
      "joint 0 C0\njoint 120 C0\nrpm 62.5\nlimit jerk -50000 50000 from 190 to 290\nlimit acceleration -9000 9000 from 130 to 350"
    ).replace("C2", "C1")
    expect_section("--step 120 --places 2", text, """
      At 62.5 rpm, per second
        move from 0 to 120
          speed: 125.00 to 125.00
          acceleration: 0.00 to 0.00
          jerk: 0.00 to 0.00
        move from 180 to 300
          speed: -187.50 to 0.00
          acceleration: -2343.75 to 2343.75
          jerk: 14648.43 to 14648.44
        jolt at 0: the speed jumps
        jolt at 120: the speed jumps
        jolt at 180: the acceleration jumps
        jolt at 300: the acceleration jumps
        it passes at up to 94.103 rpm

      """)
  })
}

test "with no limit, a cam passes at any rpm" with scenarios {
  with_tool(() => {
    text = with_lines("at 0 acceleration 0\nat 120 acceleration 0\nrpm 100/3").replace("C2", "C1")
    expect_section("--step 360 --places 3", text, """
      At 100/3 rpm, per second
        move from 0 to 120
          speed: 0.000 to 125.000
          acceleration: -641.501 to 641.501
          jerk: -5555.556 to 11111.112
        move from 180 to 300
          speed: -100.000 to 0.000
          acceleration: -666.667 to 666.667
          jerk: 2222.222 to 2222.223
        jolt at 180: the acceleration jumps
        jolt at 300: the acceleration jumps
        it passes at any rpm

      """)
  })
}

test "a refusal ends with the highest rpm that would pass" with scenarios {
  with_tool(() => {
    expect run_command(
      "",
      input: with_lines("rpm 100\nlimit acceleration -4000 6000 from 0 to 120"),
    )
      == refused("""
        limit: line 13: the acceleration goes below -4000, and reaches -5773.502691 near 94.641 degrees
        it passes at up to 83.235 rpm
        """)
  })
}
