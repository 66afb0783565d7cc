import server/scenarios
import ./design_file
import ./helpers { pusher, pusher_with, reasons_from, refused, run, with_travel }

const wrapping = "joints C1\nmove 30 300\nhold 300 30\n"

fn chosen(text: Str) -> List<Degree> { choose(design_file.read(with_travel(text))) }

fn too_high(text: Str) -> List<Text> { reasons_from(() => chosen(text)) }

const mirrored = "joints C1\nmove 0 90 mirror 180\nhold 90 180\nmove 180 300\nhold 300 360\n"

test "a move's degree follows from its joints and conditions" {
  expect chosen(wrapping) == [3, 0]
  expect chosen("{wrapping}joint 300 C2") == [4, 0]
  expect chosen("{wrapping}at 30 position 0 speed 0\nat 0 position 0") == [3, 0]
  expect chosen("{wrapping}at 30 acceleration 0\nbefore 300 acceleration 0") == [5, 0]
  expect chosen("{wrapping}at 90 position 1 speed 0\nat 90 speed 0") == [5, 0]
  expect chosen("joints C1\nmove 0 360 degree 9") == [9]
}

test "it's higher only where one coefficient for each value can't meet them all" {
  expect chosen("{wrapping}at 164 speed 1") == [4, 0]
  expect chosen("{wrapping}at 165 speed 1") == [5, 0]
  expect chosen("{wrapping}at 165 speed 1\njoint 300 C2") == [5, 0]

  // The bump that a cubic adds has no speed at a third of the move, once it's flat at the end.
  expect chosen("joint 0 C0\njoint 90 C1\nmove 0 90\nhold 90 0\nat 30 speed 1") == [4, 0]

  // A move that's joined to itself counts each of its ends.
  expect chosen("joints C2\nmove 0 360\nat 180 speed 1") == [7]
}

test "a speed in the middle of the rise lacks a position, and doesn't conflict" with scenarios {
  text = pusher_with("at 60 speed {each("0.55", "5/8")}")
  expect run(text) == refused("""
    missing: 1 condition, such as
      at 60 position VALUE  # for the move from 0 to 120, with "degree 7" added to line 4
    """)

  advised = "{text.replace("move 0 120", "move 0 120 degree 7")}at 60 position 20"
  expect run(advised).exit_code == 0
}

test "a position with an acceleration in the middle of the rise lacks one too" with scenarios {
  expect run(pusher_with("at 60 position 21 acceleration 0")) == refused("""
    missing: 1 condition, such as
      at 30 position VALUE  # for the move from 0 to 120, with "degree 8" added to line 4
    """)
}

test "a stated degree is never raised" {
  expect chosen("joints C1\nmove 0 360 degree 4\nat 180 speed 1") == [4]
}

test "a degree may be 100, and no more, whatever it comes from" {
  expected: List<Text> = ["line 2: the move from 0 to 120 needs a degree above 100"]
  rise = "move 0 120\nhold 120 360\njoint 0 C49\n"
  expect chosen("{rise}joint 120 C50") == [100, 0]
  expect too_high("{rise}joint 120 C51") == expected
  expect chosen("{rise}joint 120 C49\nat 59 speed 1") == [100, 0]
  expect too_high("{rise}joint 120 C49\nat 60 speed 1") == expected

  var points = "{rise}joint 120 C0\n"
  for angle in 1..=50 { points.add("at {angle} position 1\n") }
  expect chosen(points) == [100, 0]
  expect too_high("{points}at 51 position 1") == expected

  // These 100 values need one coefficient more than that.
  expect chosen("move 0 120\nhold 120 360\njoints C48\nat 60 position 1 acceleration 0") == [100, 0]
}

test "a mistyped degree makes its line unreadable" with scenarios {
  degree = each(101, 55555, 555555)
  text = pusher.replace("move 0 120", "move 0 120 degree {degree}")
  expect run(text) == refused("line 4: expected a degree from 0 to 100, but found \"{degree}\"")
}

test "each move that a mistyped smoothness would take above degree 100 is named" with scenarios {
  expect run(pusher_with("", joints: each("C50", "C65535"))) == refused("""
    line 4: the move from 0 to 120 needs a degree above 100
    line 6: the move from 180 to 300 needs a degree above 100
    """)
}

test "any smoothness is allowed where it sets no degree" {
  expect chosen("joints C65535\nmove 0 120 degree 100\nhold 120 360") == [100, 0]
}

test "moves that need too high a degree are named in the pieces' order" {
  expect too_high("joints C50\nmove 300 30\nmove 30 90 degree 3\nmove 90 300") == [
    "line 5: the move from 90 to 300 needs a degree above 100",
    "line 3: the move from 300 to 30 needs a degree above 100",
  ]
}

test "a mirror has its move's degree, which is high enough for the values on both" {
  expect chosen(mirrored) == [3, 0, 3, 0]
  expect chosen("{mirrored}at 210 position 1") == [4, 0, 4, 0]
  expect chosen("{mirrored}at 30 position 1") == [4, 0, 4, 0]
  expect chosen("{mirrored}at 30 position 1\nat 220 position 1") == [5, 0, 5, 0]
  expect chosen("{mirrored}at 45 speed 1") == [5, 0, 5, 0]
  expect chosen("{mirrored}joint 90 C3") == [5, 0, 5, 0]
  expect chosen("{mirrored}joint 90 C2\njoint 300 C2") == [5, 0, 5, 0]
}

test "a value on both a move and its mirror counts once" {
  expect chosen("{mirrored}at 30 position 1\nat 260 position 1") == [4, 0, 4, 0]
  expect chosen("{mirrored}joint 90 C2\njoint 180 C2") == [4, 0, 4, 0]
  expect chosen("{mirrored}joint 90 C2\nafter 180 acceleration 0") == [4, 0, 4, 0]
  expect chosen("{mirrored}joint 180 C2\nbefore 90 acceleration 0") == [4, 0, 4, 0]
}

test "a mirror doesn't raise a stated degree, or take one above 100" {
  text = "{mirrored}joint 90 C99"
  expect chosen(text.replace("move 180 300", "move 180 300 degree 2")) == [2, 0, 2, 0]
  expect too_high(text) == ["line 5: the move from 180 to 300 needs a degree above 100"]
}
