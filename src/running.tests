// The report's section for the running speed: each move's ranges, and the jolts.
import server/scenarios { CommandResult }
import ./fraction { whole }
import ./helpers { cam_from, corners, pusher_with, quick_return, run }
import ./report { Places }
import ./statement { Rpm }

fn running(text: Str, rpm: Rpm, places: Places) -> List<Text> {
  report.at_speed(cam_from(text), rpm, places).lines().map(line => "{line.trim()}")
}

fn jolts(text: Str) -> List<Text> {
  running(text, whole(90), 0).filter(line => line.starts_with("jolt"))
}

// The report is the one without the rpm and the limits, with this section before its table.
fn expect_section(options: Str, text: Str, section: Str) {
  plain = text.lines().filter(line => not line.starts_with("rpm") and not line.starts_with("limit"))
  without = run(plain.join("\n"), options).stdout
  expect run(text, options)
    == CommandResult { stdout: without.replace("Lift table", "{section}\nLift table") }
}

test "the section for an rpm comes between the peaks and the table" with scenarios {
  text = pusher_with("rpm 90\nlimit speed -400 400\nlimit acceleration -5000 6000")
  expect_section("--step 120", text, """
    At 90 rpm, per second
      move from 0 to 120
        speed: 0.000000 to 337.500000
        acceleration: -4676.537181 to 4676.537181
        jerk: -109350.000000 to 218700.000000
      move from 180 to 300
        speed: -337.500000 to 0.000000
        acceleration: -4676.537181 to 4676.537181
        jerk: -218700.000000 to 109350.000000
      it passes at up to 93.060 rpm

    """)
}

test "each move has its own signed ranges, per second, and a hold has none" {
  // The return is twice as fast as the rise, so it has 2, 4 and 8 times its values.
  expect running(quick_return, whole(90), 2)[..9] == [
    "At 90 rpm, per second",
    "move from 0 to 120",
    "speed: 0.00 to 337.50",
    "acceleration: -4676.54 to 4676.54",
    "jerk: -109350.00 to 218700.00",
    "move from 240 to 300",
    "speed: -675.00 to 0.00",
    "acceleration: -18706.15 to 18706.15",
    "jerk: -1749600.00 to 874800.00",
  ]
}

test "a range that's a hair wider than a round number gets the next one" {
  // At 1/6 rpm, a degree takes a second. The speed peaks at 30, which halving never samples.
  sign = each("", "-")
  design =
    "{corners}move 0 90\nmove 90 0\nat 90 position {sign}60\nat 30 acceleration 0 speed {sign}"
  rpm = fraction.ratio(1, 6)
  (round, wider) = (running("{design}1", rpm, 2), running("{design}1.{"0".repeat(20)}1", rpm, 2))
  expect round[2] == if sign == "" { "speed: -0.34 to 1.00" } else { "speed: -1.00 to 0.34" }
  expect wider[2] == if sign == "" { "speed: -0.34 to 1.01" } else { "speed: -1.01 to 0.34" }
}

test "a jolt is where the speed or the acceleration really jumps, whatever was asked for" {
  expect jolts(quick_return) == []
  expect jolts("{quick_return}\njoint 0 C0\nat 0 speed 0 acceleration 0") == []
  expect jolts("{quick_return}\njoint 300 C0\njoint 0 C1")
    == ["jolt at 0: the acceleration jumps", "jolt at 300: the speed jumps"]
}

test "a move that takes the whole turn can jolt where it meets itself" {
  expect jolts("joints C1\nmove 0 360\nat 0 position 0 speed 0.2")
    == ["jolt at 0: the acceleration jumps"]
}

test "jolts that no limit covers are listed, and passed" with scenarios {
  text = pusher_with(
    "joint 0 C0\njoint 120 C0\nrpm 62.5\nlimit jerk -50000 50000 from 190 to 290\nlimit acceleration -9000 9000 from 130 to 350",
    joints: "C1",
  )
  expect_section("--step 120 --places 2", text, """
    At 62.5 rpm, per second
      move from 0 to 120
        speed: 125.00 to 125.00
        acceleration: 0.00 to 0.00
        jerk: 0.00 to 0.00
      move from 180 to 300
        speed: -187.50 to 0.00
        acceleration: -2343.75 to 2343.75
        jerk: 14648.43 to 14648.44
      jolt at 0: the speed jumps
      jolt at 120: the speed jumps
      jolt at 180: the acceleration jumps
      jolt at 300: the acceleration jumps
      it passes at up to 94.103 rpm

    """)
}

test "a cam that touches its limits passes, at up to its own rpm" with scenarios {
  text = pusher_with(
    "rpm 90\nlimit speed -337.5 337.5\nlimit position 0 20 from 240 to 60\nlimit jerk 0 0 from 121 to 179"
  )
  expect_section("--step 180 --places 0", text, """
    At 90 rpm, per second
      move from 0 to 120
        speed: 0 to 338
        acceleration: -4677 to 4677
        jerk: -109350 to 218700
      move from 180 to 300
        speed: -338 to 0
        acceleration: -4677 to 4677
        jerk: -218700 to 109350
      it passes at up to 90.000 rpm

    """)
}

test "with no limit, a cam passes at any rpm" with scenarios {
  text = pusher_with("at 0 acceleration 0\nat 120 acceleration 0\nrpm 100/3", joints: "C1")
  expect_section("--step 360 --places 3", text, """
    At 100/3 rpm, per second
      move from 0 to 120
        speed: 0.000 to 125.000
        acceleration: -641.501 to 641.501
        jerk: -5555.556 to 11111.112
      move from 180 to 300
        speed: -100.000 to 0.000
        acceleration: -666.667 to 666.667
        jerk: 2222.222 to 2222.223
      jolt at 180: the acceleration jumps
      jolt at 300: the acceleration jumps
      it passes at any rpm

    """)
}
