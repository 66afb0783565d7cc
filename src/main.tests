// These tests run the real main on a simulated machine.
import server/scenarios { CommandResult, run_command, start_command }
import ./helpers { refused, run, whole_report }

const pusher: [u8] = embed "../examples/pusher.cam"
const pusher_report: [u8] = embed "../examples/pusher.out"

fn with_tool(scene: fn()) {
  scenarios.run(main, autostart: false, files: [("pusher.cam", pusher.utf8_lossy())], scene)
}

test "the pusher passes, from a file or from standard input" with scenarios {
  with_tool(() => {
    passed = CommandResult { stdout: pusher_report.utf8_lossy() }
    expect run_command("pusher.cam") == passed
    expect run_command("", input: pusher) == passed
    expect run_command("", input: concat([pusher, "# 120", [0xb0]])) == passed
  })
}

test "a file may start with a byte-order mark, and end its lines with CR LF" with scenarios {
  spline = """
    travel -5 30
    move 0 90 degree 3
    move 90 200 degree 3
    move 200 360 degree 3
    joints C2
    at 0 position 0
    at 90 position 20
    at 200 position 12

    """
  saved = "\u{feff}{spline.replace("\n", "\r\n")}"
  expect run("", "spline.cam --step 45 --places 3", [("spline.cam", saved)])
    == whole_report("spline")
}

test "a refused design prints only the reasons" with scenarios {
  with_tool(() => {
    expect run_command("", input: "hold\nmove 0 400") == refused(
      "line 1: expected hold FROM TO\nline 2: expected an angle from 0 to 360, but found \"400\""
    )
  })
}

test "a file that can't be read exits with 2" with scenarios {
  name = each("x", "absent.cam")
  expect run("", name)
    == CommandResult { exit_code: 2, stderr: "cam: \"{name}\": no such file or folder\n" }
}

test "a damaged design is passed or refused" (position: u16, new_byte: u8?) with scenarios {
  var input = copy pusher
  index = Int(position) % input.size
  if new_byte is some(byte) { input[index] = byte } else { input.truncate(index) }
  with_tool(() => {
    ended = run_command("", input: input)
    expect (ended.exit_code, ended.stdout.is_empty(), ended.stderr.is_empty()) is (0, false, true)
      | (1, true, false)
  })
}

test "a reader that goes away ends the tool with 141" with scenarios {
  with_tool(() => {
    process = start_command("pusher.cam")
    process.close_output()
    expect process.wait_for_exit(1m) == 141
  })
}

test "the table's step and places can be chosen" with scenarios {
  with_tool(() => {
    rows =
      run_command("pusher.cam --step 100/3 --places 1").stdout.cut_text("Lift table\n").1 else ""
    expect rows.lines().size == 12
    expect rows.lines()[2].words().list() == ["100/3", "5.4", "0.4", "0.0"]
    expect run_command("pusher.cam --step 360 --places 100").stdout
      .ends_with(" 0.{"0".repeat(100)}\n")
    expect run_command("pusher.cam --step {each("0", "-1", "x")}").exit_code == 2
  })
}

test "a cam that overshoots gets no table to be cut from" with scenarios {
  with_tool(() => {
    expect run_command("", input: concat([pusher, "at 60 position 39"])) == refused(
      "overshoot: line 4: the move from 0 to 120 goes above 40, and reaches 44.950113 near 79.737 degrees"
    )
  })
}

test "a comment that ends with a lone CR doesn't hide the condition after it" with scenarios {
  with_tool(() => {
    expect run_command("", input: concat([pusher, "# Clear the guide.\rat 60 position 39"]))
      == run_command("", input: concat([pusher, "# Clear the guide.\nat 60 position 39"]))
  })
}

test "a speed in the middle of the rise lacks a position, and doesn't conflict" with scenarios {
  with_tool(() => {
    text = "{pusher.utf8_lossy()}at 60 speed {each("0.55", "5/8")}\n"
    expect run_command("", input: text) == refused("""
      missing: 1 condition, such as
        at 60 position VALUE  # for the move from 0 to 120, with "degree 7" added to line 4
      """)

    advised = "{text.replace("move 0 120", "move 0 120 degree 7")}at 60 position 20"
    expect run_command("", input: advised).exit_code == 0
  })
}

test "so does a position with an acceleration there" with scenarios {
  with_tool(() => {
    expect run_command("", input: concat([pusher, "at 60 position 21 acceleration 0"]))
      == refused("""
        missing: 1 condition, such as
          at 30 position VALUE  # for the move from 0 to 120, with "degree 8" added to line 4
        """)
  })
}

test "a mistyped degree makes its line unreadable" with scenarios {
  with_tool(() => {
    degree = each(101, 55555, 555555)
    text = pusher.utf8_lossy().replace("move 0 120", "move 0 120 degree {degree}")
    expect run_command("", input: text)
      == refused("line 4: expected a degree from 0 to 100, but found \"{degree}\"")
  })
}

test "each move that a mistyped smoothness would take above degree 100 is named" with scenarios {
  with_tool(() => {
    expect run_command("", input: pusher.utf8_lossy().replace("C2", each("C50", "C65535")))
      == refused("""
        line 4: the move from 0 to 120 needs a degree above 100
        line 6: the move from 180 to 300 needs a degree above 100
        """)
  })
}

test "a mistyped number of places is a wrong option" with scenarios {
  with_tool(() => {
    places = each("101", "65535", "65536", "99999999999999999999", "-1")
    expect run_command("pusher.cam --places {places}") == CommandResult {
      exit_code: 2,
      stderr: "cam: --places must be from 0 to 100 (see --help)\n",
    }
  })
}

test "too high a degree is reported after the layout, and before conflicts" with scenarios {
  with_tool(() => {
    text = "{pusher.utf8_lossy()}joint 120 C99\nat 150 speed 1\n"
    expect run_command("", input: text)
      == refused("line 4: the move from 0 to 120 needs a degree above 100")
    expect run_command("", input: "{text}joint 5 C1") == refused("line 14: no piece starts at 5")
  })
}

test "every overshoot is named, however many there are" with scenarios {
  var text = "travel 0 1\njoints C0\nat 0 position 2\n"
  for angle in 0..360 by 45 { text.add("hold {angle} {angle + 45}\n") }
  with_tool(() => {
    expect run_command("", input: text).stderr.count("overshoot:") == 8
  })
}

fn with_lines(lines: Str) -> Text { "{pusher.utf8_lossy()}{lines}\n" }

test "a limit on position needs no rpm, and changes nothing in the report" with scenarios {
  with_tool(() => {
    expect run_command("", input: with_lines("limit position 0 20 from 240 to 60"))
      == CommandResult { stdout: pusher_report.utf8_lossy() }
    expect run_command("", input: with_lines("limit speed -400 400"))
      == refused("line 12: a limit on speed needs an rpm")
  })
}

test "a broken limit follows the overshoots" with scenarios {
  with_tool(() => {
    expect run_command(
      "",
      input: with_lines("at 60 position 39\nlimit position 0 5 from 290 to 40"),
    )
      == refused("""
        overshoot: line 4: the move from 0 to 120 goes above 40, and reaches 44.950113 near 79.737 degrees
        limit: line 13: the position goes above 5, and reaches 21.739368 near 40 degrees
        """)
  })
}

test "jolts break a limit on jerk, however slow the shaft is" with scenarios {
  with_tool(() => {
    text = with_lines("rpm 1\nlimit jerk -1000000 1000000 from 300 to 120").replace("C2", "C1")
    expect run_command("", input: text)
      == refused("limit: line 13: the jerk is unbounded at 0, 120, 300")
  })
}

// The report is the one without the rpm and the limits, with this section before its table.
fn expect_section(options: Str, text: Str, section: Str) {
  plain = text.lines().filter(line => not line.starts_with("rpm") and not line.starts_with("limit"))
  without = run_command(options, input: plain.join("\n")).stdout
  expect run_command(options, input: text)
    == CommandResult { stdout: without.replace("Lift table", "{section}\nLift table") }
}

test "the section for an rpm comes between the peaks and the table" with scenarios {
  with_tool(() => {
    text = with_lines("rpm 90\nlimit speed -400 400\nlimit acceleration -5000 6000")
    expect_section("--step 120", text, """
      At 90 rpm, per second
        move from 0 to 120
          speed: 0.000000 to 337.500000
          acceleration: -4676.537181 to 4676.537181
          jerk: -109350.000000 to 218700.000000
        move from 180 to 300
          speed: -337.500000 to 0.000000
          acceleration: -4676.537181 to 4676.537181
          jerk: -218700.000000 to 109350.000000
        it passes at up to 93.060 rpm

      """)
  })
}

test "a cam that touches its limits passes, at up to its own rpm" with scenarios {
  with_tool(() => {
    text = with_lines(
      "rpm 90\nlimit speed -337.5 337.5\nlimit position 0 20 from 240 to 60\nlimit jerk 0 0 from 121 to 179"
    )
    expect_section("--step 180 --places 0", text, """
      At 90 rpm, per second
        move from 0 to 120
          speed: 0 to 338
          acceleration: -4677 to 4677
          jerk: -109350 to 218700
        move from 180 to 300
          speed: -338 to 0
          acceleration: -4677 to 4677
          jerk: -218700 to 109350
        it passes at up to 90.000 rpm

      """)
  })
}

test "jolts that no limit covers are listed, and passed" with scenarios {
  with_tool(() => {
    text = with_lines(
      "joint 0 C0\njoint 120 C0\nrpm 62.5\nlimit jerk -50000 50000 from 190 to 290\nlimit acceleration -9000 9000 from 130 to 350"
    ).replace("C2", "C1")
    expect_section("--step 120 --places 2", text, """
      At 62.5 rpm, per second
        move from 0 to 120
          speed: 125.00 to 125.00
          acceleration: 0.00 to 0.00
          jerk: 0.00 to 0.00
        move from 180 to 300
          speed: -187.50 to 0.00
          acceleration: -2343.75 to 2343.75
          jerk: 14648.43 to 14648.44
        jolt at 0: the speed jumps
        jolt at 120: the speed jumps
        jolt at 180: the acceleration jumps
        jolt at 300: the acceleration jumps
        it passes at up to 94.103 rpm

      """)
  })
}

test "with no limit, a cam passes at any rpm" with scenarios {
  with_tool(() => {
    text = with_lines("at 0 acceleration 0\nat 120 acceleration 0\nrpm 100/3").replace("C2", "C1")
    expect_section("--step 360 --places 3", text, """
      At 100/3 rpm, per second
        move from 0 to 120
          speed: 0.000 to 125.000
          acceleration: -641.501 to 641.501
          jerk: -5555.556 to 11111.112
        move from 180 to 300
          speed: -100.000 to 0.000
          acceleration: -666.667 to 666.667
          jerk: 2222.222 to 2222.223
        jolt at 180: the acceleration jumps
        jolt at 300: the acceleration jumps
        it passes at any rpm

      """)
  })
}

test "a refusal ends with the highest rpm that would pass" with scenarios {
  with_tool(() => {
    expect run_command(
      "",
      input: with_lines("rpm 100\nlimit acceleration -4000 6000 from 0 to 120"),
    )
      == refused("""
        limit: line 13: the acceleration goes below -4000, and reaches -5773.502691 near 94.641 degrees
        it passes at up to 83.235 rpm
        """)
  })
}

test "a return mirrors its rise" with scenarios {
  with_tool(() => {
    text = """
      travel 0 40
      move 0 120
      hold 120 180
      move 180 300 mirror 0
      hold 300 360
      joints C2
      at 0 position 0
      at 120 position 40
      at 40 position 10 speed 0.55
      """
    expect run_command("--step 20", input: text) == CommandResult {
      stdout: """
        Pieces (u runs from 0 to 1 across each)
          move from 0 to 120: lift = 4487/8 u^3 - 2253/2 u^4 + 3417/4 u^5 - 585/2 u^6 + 351/8 u^7
          hold from 120 to 180: lift = 40
          move from 180 to 300: lift = 40 - 283 u^3 + 2343/8 u^4 - 165/8 u^5 + 117/8 u^6 - 351/8 u^7
          hold from 300 to 360: lift = 0

        Turning points
          top from 120 to 180: lift 40
          bottom from 300 to 360: lift 0

        Peaks, in either direction
          speed per degree: at most 0.628848, and reaches 0.628847 near 54.776 degrees
          acceleration per degree^2: at most 0.017958, and reaches 0.017957 near 21.241 degrees

        Lift table
            angle          lift         speed  acceleration
                0      0.000000      0.000000      0.000000
               20      1.831175      0.241292      0.017912
               40     10.000000      0.550000      0.010540
               60     22.170898      0.619287     -0.003618
               80     33.049383      0.435648     -0.013399
              100     38.913303      0.151955     -0.012999
              120     40.000000      0.000000      0.000000
              140     40.000000      0.000000      0.000000
              160     40.000000      0.000000      0.000000
              180     40.000000      0.000000      0.000000
              200     38.913303     -0.151955     -0.012999
              220     33.049383     -0.435648     -0.013399
              240     22.170898     -0.619287     -0.003618
              260     10.000000     -0.550000      0.010540
              280      1.831175     -0.241292      0.017912
              300      0.000000      0.000000      0.000000
              320      0.000000      0.000000      0.000000
              340      0.000000      0.000000      0.000000

        """,
    }
  })
}

test "a shorter mirror is faster, and its limits are checked" with scenarios {
  with_tool(() => {
    text = """
      travel 0 40
      move 0 120
      hold 120 180
      move 180 270 mirror 0
      hold 270 360
      joints C2
      at 0 position 0
      at 120 position 40
      at 40 position 10 speed 0.55
      rpm 60
      limit speed -400 300
      """
    expect run_command("--step 30 --places 3", input: text) == CommandResult {
      stdout: """
        Pieces (u runs from 0 to 1 across each)
          move from 0 to 120: lift = 4487/8 u^3 - 2253/2 u^4 + 3417/4 u^5 - 585/2 u^6 + 351/8 u^7
          hold from 120 to 180: lift = 40
          move from 180 to 270: lift = 40 - 283 u^3 + 2343/8 u^4 - 165/8 u^5 + 117/8 u^6 - 351/8 u^7
          hold from 270 to 360: lift = 0

        Turning points
          top from 120 to 180: lift 40
          bottom from 270 to 360: lift 0

        Peaks, in either direction
          speed per degree: at most 0.839, and reaches 0.838 near 228.918 degrees
          acceleration per degree^2: at most 0.032, and reaches 0.031 near 254.07 degrees

        At 60 rpm, per second
          move from 0 to 120
            speed: 0.000 to 226.386
            acceleration: -1902.893 to 2327.324
            jerk: -34093.446 to 90861.750
          move from 180 to 270
            speed: -301.848 to 0.000
            acceleration: -3382.921 to 4137.465
            jerk: -215376.000 to 80814.093
          it passes at up to 79.510 rpm

        Lift table
            angle          lift         speed  acceleration
                0         0.000         0.000         0.000
               30         5.129         0.415         0.016
               60        22.171         0.619        -0.004
               90        36.703         0.293        -0.015
              120        40.000         0.000         0.000
              150        40.000         0.000         0.000
              180        40.000         0.000         0.000
              210        33.049        -0.581        -0.024
              240        10.000        -0.733         0.019
              270         0.000         0.000         0.000
              300         0.000         0.000         0.000
              330         0.000         0.000         0.000

        """,
    }
  })
}

test "a mirror may come first, and run through 360" with scenarios {
  with_tool(() => {
    text = """
      travel 5 25
      move 300 40 mirror 100
      hold 40 100
      move 100 250
      hold 250 300
      joints C1
      at 100 position 5
      at 175 position 17
      at 250 position 25
      """
    expect run_command("--step 25", input: text) == CommandResult {
      stdout: """
        Pieces (u runs from 0 to 1 across each)
          hold from 40 to 100: lift = 5
          move from 100 to 250: lift = 5 + 92 u^2 - 104 u^3 + 32 u^4
          hold from 250 to 300: lift = 25
          move from 300 to 40: lift = 25 - 28 u^2 - 24 u^3 + 32 u^4

        Turning points
          top from 250 to 300: lift 25
          bottom from 40 to 100: lift 5

        Peaks, in either direction
          speed per degree: at most 0.318991, and reaches 0.318990 near 1.293 degrees
          acceleration per degree^2: at most 0.018400, and reaches 0.018400 near 40 degrees

        Lift table
            angle          lift         speed  acceleration
                0     13.883200     -0.318720     -0.000416
               25      6.735200     -0.210120      0.009904
               50      5.000000      0.000000      0.000000
               75      5.000000      0.000000      0.000000
              100      5.000000      0.000000      0.008178
              125      7.098765      0.150617      0.004030
              150     11.765432      0.209383      0.000830
              175     17.000000      0.200000     -0.001422
              200     21.395062      0.146173     -0.002726
              225     24.135802      0.071605     -0.003081
              250     25.000000      0.000000      0.000000
              275     25.000000      0.000000      0.000000
              300     25.000000      0.000000     -0.005600
              325     23.000000     -0.165000     -0.006800
              350     17.000000     -0.300000     -0.003200

        """,
    }
  })
}

test "several mirrors may copy one move" with scenarios {
  with_tool(() => {
    text = """
      travel 0 10
      move 0 60
      move 60 120 mirror 360
      hold 120 150
      move 150 210
      hold 210 240
      move 240 330 mirror 0
      hold 330 360
      joints C2
      at 0 position 0
      at 30 position 6
      at 60 position 10 speed 0 acceleration 0
      at 210 position 10
      """
    expect run_command("--step 15 --places 4", input: text) == CommandResult {
      stdout: """
        Pieces (u runs from 0 to 1 across each)
          move from 0 to 60: lift = 164 u^3 - 342 u^4 + 252 u^5 - 64 u^6
          move from 60 to 120: lift = 10 - 36 u^3 - 42 u^4 + 132 u^5 - 64 u^6
          hold from 120 to 150: lift = 0
          move from 150 to 210: lift = 100 u^3 - 150 u^4 + 60 u^5
          hold from 210 to 240: lift = 10
          move from 240 to 330: lift = 10 - 36 u^3 - 42 u^4 + 132 u^5 - 64 u^6
          hold from 330 to 360: lift = 0

        Turning points
          top at 60: lift 10
          bottom from 120 to 150: lift 0
          top from 210 to 240: lift 10
          bottom from 330 to 360: lift 0

        Peaks, in either direction
          speed per degree: at most 0.3273, and reaches 0.3272 near 25.694 degrees
          acceleration per degree^2: at most 0.0200, and reaches 0.0199 near 10.007 degrees

        Lift table
            angle          lift         speed  acceleration
                0        0.0000        0.0000        0.0000
               15        1.4570        0.2320        0.0169
               30        6.0000        0.3125       -0.0067
               45        9.3867        0.1195       -0.0144
               60       10.0000        0.0000        0.0000
               75        9.3867       -0.1195       -0.0144
               90        6.0000       -0.3125       -0.0067
              105        1.4570       -0.2320        0.0169
              120        0.0000        0.0000        0.0000
              135        0.0000        0.0000        0.0000
              150        0.0000        0.0000        0.0000
              165        1.0352        0.1758        0.0156
              180        5.0000        0.3125        0.0000
              195        8.9648        0.1758       -0.0156
              210       10.0000        0.0000        0.0000
              225       10.0000        0.0000        0.0000
              240       10.0000        0.0000        0.0000
              255        9.8165       -0.0369       -0.0048
              270        8.6036       -0.1295       -0.0067
              285        6.0000       -0.2083       -0.0030
              300        2.8011       -0.1997        0.0043
              315        0.5264       -0.0917        0.0089
              330        0.0000        0.0000        0.0000
              345        0.0000        0.0000        0.0000

        """,
    }
  })
}

fn with_mirror(lines: Str) -> Text {
  with_lines(lines).replace("move 180 300", "move 180 300 mirror 0")
}

test "a mirror can't copy itself, a hold, a mirror or the middle of a piece" with scenarios {
  with_tool(() => {
    text = """
      travel 0 40
      move 0 90 mirror 0
      hold 90 120
      move 120 180 mirror 90
      move 180 270 mirror 45
      move 270 360 mirror 120
      joints C2
      """
    expect run_command("", input: text) == refused("""
      line 2: no move to mirror starts at 0
      line 4: no move to mirror starts at 90
      line 5: no move to mirror starts at 45
      line 6: no move to mirror starts at 120
      """)
  })
}

test "a missing condition is counted once, and named for the original move" with scenarios {
  with_tool(() => {
    expect run_command("", input: with_mirror("").replace("move 0 120", "move 0 120 degree 6"))
      == refused("""
        missing: 1 condition, such as
          at 60 position VALUE  # for the move from 0 to 120
        """)
  })
}

test "a mirror with a degree is unreadable" with scenarios {
  with_tool(() => {
    expect run_command("", input: with_mirror("").replace("mirror 0", "mirror 0 degree 5"))
      == refused("line 6: expected move FROM TO mirror ANGLE, with no degree")
  })
}

test "a highest rpm below 0.001 keeps its extra places" with scenarios {
  with_tool(() => {
    ended = run_command("", input: with_mirror("rpm 90\nlimit speed -0.001 0.001"))
    expect ended.exit_code == 1 and ended.stderr.ends_with("\nit passes at up to 0.000266 rpm\n")
  })
}

test "a comment with a line separator in it can't hide a limit" with scenarios {
  with_tool(() => {
    expect run_command("", input: with_lines("# carton\u{2028}limit position 0 1"))
      == refused("line 12: a comment has a hidden line break")

    // The separator is found after a byte that isn't UTF-8, too.
    expect run_command("", input: concat([pusher, "# 120", [each(0xb0, 0xe2)], "\u{2028}rpm 90"]))
      == refused("line 12: a comment has a hidden line break")
  })
}

test "a hidden line break is its line's only message, in order among the others" with scenarios {
  with_tool(() => {
    text = with_lines("# a\u{c}rpm 90\nrpm\nrpm 90 # b\u{b}\n# c\u{85}d\nnonsense # e\u{2029}f")
    expect run_command("", input: text) == refused("""
      line 12: a comment has a hidden line break
      line 13: expected rpm N, as in rpm 90
      line 14: a comment has a hidden line break
      line 15: a comment has a hidden line break
      line 16: a comment has a hidden line break
      """)
  })
}

test "other text in a comment is only text, and a form feed outside one is a space" with scenarios {
  with_tool(() => {
    text = with_lines("# – Å, µm, … and °\n\u{c}\n\u{c}limit position 0 40\u{c}# fine")
    expect run_command("", input: concat([text, "# 120", [0x85]]))
      == CommandResult { stdout: pusher_report.utf8_lossy() }
  })
}

test "the pusher's peak is at the same angle, whatever the lift's unit and the places"
    with scenarios {
  with_tool(() => {
    text = pusher.utf8_lossy().replace(" 40", " {each("40", "0.04", "0.00000000004")}")
    report = run_command("--places {each(0, 2, 6)}", input: text).stdout
    expect report.contains(" near 60 degrees\n") and report.contains(" near 25.359 degrees\n")
  })
}

test "so is a refusal's worst place" with scenarios {
  with_tool(() => {
    unit = each("", "/1000", "/1000000000000")
    text = with_lines("at 60 position 39{unit}\nlimit position -2 -1 from 10 to 100")
    reasons = run_command("", input: text.replace(" 40\n", " 40{unit}\n")).stderr.lines()[1..]
    expect reasons.map(reason => reason.ends_with(" near 79.737 degrees")) == [true, true]
  })
}

const in_metres = """
  travel 0 0.04
  move 0 120
  hold 120 180
  move 180 340
  hold 340 360
  joints C2
  at 0 position 0
  at 120 position 0.04

  """

test "a small lift's peaks have their own angles" with scenarios {
  with_tool(() => {
    text = "{in_metres}at 60 position 0.025"
    expect run_command("--step 90 --places 2", input: text) == CommandResult {
      stdout: """
        Pieces (u runs from 0 to 1 across each)
          move from 0 to 120: lift = 18/25 u^3 - 39/25 u^4 + 6/5 u^5 - 8/25 u^6
          hold from 120 to 180: lift = 1/25
          move from 180 to 340: lift = 1/25 - 2/5 u^3 + 3/5 u^4 - 6/25 u^5
          hold from 340 to 360: lift = 0

        Turning points
          top from 120 to 180: lift 0.04
          bottom from 340 to 360: lift 0

        Peaks, in either direction
          speed per degree: at most 0.01, and reaches 0.00 near 49.751 degrees
          acceleration per degree^2: at most 0.01, and reaches 0.00 near 19.308 degrees

        Lift table
            angle          lift         speed  acceleration
                0          0.00          0.00          0.00
               90          0.04          0.00          0.00
              180          0.04          0.00          0.00
              270          0.02          0.00          0.00

        """,
    }
  })
}

test "with no places, the higher of two small peaks is still the one that's named" with scenarios {
  with_tool(() => {
    text = "{in_metres}at 60 position 0.017"
    expect run_command("--step 180 --places 0", input: text) == CommandResult {
      stdout: """
        Pieces (u runs from 0 to 1 across each)
          move from 0 to 120: lift = 26/125 u^3 - 3/125 u^4 - 42/125 u^5 + 24/125 u^6
          hold from 120 to 180: lift = 1/25
          move from 180 to 340: lift = 1/25 - 2/5 u^3 + 3/5 u^4 - 6/25 u^5
          hold from 340 to 360: lift = 0

        Turning points
          top from 120 to 180: lift 0.04
          bottom from 340 to 360: lift 0

        Peaks, in either direction
          speed per degree: at most 1, and reaches 0 near 66.745 degrees
          acceleration per degree^2: at most 1, and reaches 0 near 99.102 degrees

        Lift table
            angle          lift         speed  acceleration
                0             0             0             0
              180             0             0             0

        """,
    }
  })
}
