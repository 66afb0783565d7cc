import ./design
import ./helpers { quick_return, with_travel }

fn cam(text: Str) -> Cam { Cam(design.read(with_travel(text))) }

fn turns(text: Str) -> List<Text> {
  turning_points(cam(text), 3).lines()[1..].map(line => "{line.trim()}")
}

const corners = "joints C0\nat 0 position 0\n"

test "coefficients are printed as exact ratios" {
  expect pieces(cam("{corners}move 0 90\nmove 90 0\nat 90 position -0.5")).lines()[1..]
    == ["  move from 0 to 90: lift = -1/2 u", "  move from 90 to 360: lift = -1/2 + 1/2 u"]
}

test "a corner is a turning point, even at the wrap" {
  expect turns("{corners}move 0 90\nmove 90 0\nat 90 position 2")
    == ["top at 90: lift 2", "bottom at 0: lift 0"]
}

test "a pause on the way up isn't a turning point, and two holds in a row are one" {
  moves = "move 0 60\nhold 60 90\nmove 90 150\nhold 150 160\nhold 160 200\nmove 200 360\n"
  expect turns("{corners}{moves}at 60 position 1\nat 150 position 2")
    == ["top from 150 to 200: lift 2", "bottom at 0: lift 0"]
}

test "a moment's rest inside a move isn't a turning point" {
  expect turns("{corners}move 0 90\nmove 90 0\nat 90 position 2\nat 45 position 1 speed 0")
    == ["top at 90: lift 2", "bottom at 0: lift 0"]
}

test "a turning point inside a move is exact if its angle can be printed" {
  moves = "move 345 75\nhold 75 345\njoint 345 C0\njoint 75 C1\nat 75 position 0\n"
  expect turns("{moves}at 30 position 27/8")
    == ["top at 15: lift 4", "bottom from 75 to 345: lift 0"]
}

test "any other is bracketed by the last place" {
  // 72 u (1 - u) (1 - 2 u) turns at u = 1/2 -+ sqrt(3) / 6, where it's +-4 sqrt(3).
  expect turns("joints C1\nmove 0 360\nat 0 position 0 speed 0.2") == [
    "top between 76.076 and 76.077: lift about 6.928",
    "bottom between 283.923 and 283.924: lift about -6.928",
  ]
}

expect turns("{corners}hold 0 360") == ["none, since the pusher never moves"]

fn bounds(text: Str, places: Size) -> List<Text> {
  peak_bounds(cam(text), places).lines()[1..].map(line => "{line.trim()}")
}

test "the peaks of a 3-4-5 return are 15/8 h/L and 10/sqrt(3) h/L^2" {
  // Its two peaks of acceleration tie, and the upward one is the one that's shown.
  expect bounds(quick_return, 8) == [
    "speed per degree: at most 1.25000000, and reaches 1.25000000 near 270 degrees",
    "acceleration per degree^2: at most 0.06415003, and reaches 0.06415002 near 287.321 degrees",
  ]
}

test "a peak that's a hair above a round number gets the next bound" {
  // The speed peaks a third of the way along, which halving never samples.
  design = "{corners}move 0 90\nmove 90 0\nat 90 position 60.00000000000000000001\n"
  expect bounds("{design}at 30 speed 1.000000000000000000001 acceleration 0", 2)[0]
    .starts_with("speed per degree: at most 1.01, and reaches 0.99 near ")
  expect bounds("{design}at 30 speed 1 acceleration 0", 2)[0]
    .starts_with("speed per degree: at most 1.00, and reaches 0.99 near ")
}

test "where the speed jumps, no bound on acceleration is promised" {
  expect bounds(
    "{corners}move 0 90\nmove 90 180\nmove 180 0\nat 90 position 9\nat 180 position 18",
    1,
  )
    == [
      "speed per degree: at most 0.1, and reaches 0.1 near 0 degrees",
      "acceleration per degree^2: unbounded, since the speed jumps at 0, 180",
      "between the jumps: at most 0.0, and reaches 0.0 near 0 degrees",
    ]
}

fn running(text: Str, rpm: Rpm, places: Places) -> List<Text> {
  at_speed(cam(text), rpm, places).lines().map(line => "{line.trim()}")
}

test "each move has its own signed ranges, per second, and a hold has none" {
  // The return is twice as fast as the rise, so it has 2, 4 and 8 times its values.
  expect running(quick_return, whole(90), 2)[..9] == [
    "At 90 rpm, per second",
    "move from 0 to 120",
    "speed: 0.00 to 337.50",
    "acceleration: -4676.54 to 4676.54",
    "jerk: -109350.00 to 218700.00",
    "move from 240 to 300",
    "speed: -675.00 to 0.00",
    "acceleration: -18706.15 to 18706.15",
    "jerk: -1749600.00 to 874800.00",
  ]
}

test "a range that's a hair wider than a round number gets the next one" {
  // At 1/6 rpm, a degree takes a second. The speed peaks at 30, which halving never samples.
  sign = each("", "-")
  design =
    "{corners}move 0 90\nmove 90 0\nat 90 position {sign}60\nat 30 acceleration 0 speed {sign}"
  rpm = fraction.ratio(1, 6)
  (round, wider) = (running("{design}1", rpm, 2), running("{design}1.{"0".repeat(20)}1", rpm, 2))
  expect round[2] == if sign == "" { "speed: -0.34 to 1.00" } else { "speed: -1.00 to 0.34" }
  expect wider[2] == if sign == "" { "speed: -0.34 to 1.01" } else { "speed: -1.01 to 0.34" }
}

fn jolts(text: Str) -> List<Text> {
  running(text, whole(90), 0).filter(line => line.starts_with("jolt"))
}

test "a jolt is where the speed or the acceleration really jumps, whatever was asked for" {
  expect jolts(quick_return) == []
  expect jolts("{quick_return}\njoint 0 C0\nat 0 speed 0 acceleration 0") == []
  expect jolts("{quick_return}\njoint 300 C0\njoint 0 C1")
    == ["jolt at 0: the acceleration jumps", "jolt at 300: the speed jumps"]
}

test "a move that takes the whole turn can jolt where it meets itself" {
  expect jolts("joints C1\nmove 0 360\nat 0 position 0 speed 0.2")
    == ["jolt at 0: the acceleration jumps"]
}

test "the table starts at 0, even inside a piece, and has the values after each joint" {
  var text = List<u8>()
  wrapping = cam("joints C0\nmove 270 90\nmove 90 270\nat 270 position 0\nat 90 position 60")
  lift_table(wrapping, whole(90), 2, line => text.extend(line))
  expect text.utf8_lossy().lines()[2..].map(row => row.words().list().join(" "))
    == ["0 30.00 0.33 0.00", "90 60.00 -0.33 0.00", "180 30.00 -0.33 0.00", "270 0.00 0.33 0.00"]
}
