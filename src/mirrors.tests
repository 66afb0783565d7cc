// A move that's another played backward. degrees.tests has how mirrors count toward a degree.
import server/scenarios
import ./helpers {
  mirrored_pusher_with, pusher, refused, run, solved, solver_refusal, whole_report,
}

test "a return mirrors its rise" with scenarios {
  text = mirrored_pusher_with("at 40 position 10 speed 0.55")
  ended = run(text, "--step 20")
  expect ended.stdout.contains("\n       40     10.000000      0.550000 ")
  expect ended.stdout.contains("\n      260     10.000000     -0.550000 ")
  expect ended == whole_report("mirror")
}

test "a shorter mirror is faster, and its limits are checked" with scenarios {
  text = mirrored_pusher_with("at 40 position 10 speed 0.55\nrpm 60\nlimit speed -400 300")
    .replace("300 mirror", "270 mirror")
    .replace("hold 300", "hold 270")
  ended = run(text, "--step 30 --places 3")
  expect ended.stdout.contains("speed: 0.000 to 226.386\n")
  expect ended.stdout.contains("speed: -301.848 to 0.000\n")
  expect ended.stdout.contains("it passes at up to 79.510 rpm\n")
  expect ended == whole_report("shorter_mirror")
}

test "a mirror may come first, and run through 360" with scenarios {
  text = """
    travel 5 25
    move 300 40 mirror 100
    hold 40 100
    move 100 250
    hold 250 300
    joints C1
    at 100 position 5
    at 175 position 17
    at 250 position 25
    """
  ended = run(text, "--step 25")
  expect ended.stdout.contains("move from 300 to 40: lift = 25 - 28 u^2 - 24 u^3 + 32 u^4\n")
  expect ended == whole_report("mirror_through_360")
}

test "several mirrors may copy one move" with scenarios {
  text = """
    travel 0 10
    move 0 60
    move 60 120 mirror 360
    hold 120 150
    move 150 210
    hold 210 240
    move 240 330 mirror 0
    hold 330 360
    joints C2
    at 0 position 0
    at 30 position 6
    at 60 position 10 speed 0 acceleration 0
    at 210 position 10
    """
  ended = run(text, "--step 15 --places 4")
  expect ended.stdout.count("lift = 10 - 36 u^3 - 42 u^4 + 132 u^5 - 64 u^6\n") == 2
  expect ended == whole_report("two_mirrors")
}

test "a value that's stated on a mirror holds, at the mirror's own length" {
  rise = "joints C2\nmove 0 120 degree 7\nhold 120 180\nhold 270 360\nat 0 position 0\nat 120 position 40\n"
  on_rise = "at 40 position 10 speed 0.55\n"
  on_return = "at 240 position 10 speed -11/15\n"
  by_hand = solved("{rise}move 180 270\n{on_rise}{on_return}")
  expect solved("{rise}move 180 270 mirror 0\n{each(on_rise, on_return, on_rise + on_return)}")
    == by_hand
}

test "a mirror's own position or smoother joint shapes its move too, and doesn't conflict" {
  expect solved(mirrored_pusher_with("at 270 position 5"))
    == solved(mirrored_pusher_with("at 30 position 5"))
  expect solved(mirrored_pusher_with("joint 180 C2\njoint 300 C2", joints: "C1")) == solved(pusher)
}

test "a move that meets its own mirror smoothly has to stop there" {
  expect solved(
    "joint 0 C0\njoint 90 C1\nmove 0 90\nmove 90 0 mirror 0\nat 0 position 0\nat 90 position 1"
  ) == ["0 2 -1", "1 0 -1"]
}

test "a mirror can't copy itself, a hold, a mirror or the middle of a piece" with scenarios {
  text = """
    travel 0 40
    move 0 90 mirror 0
    hold 90 120
    move 120 180 mirror 90
    move 180 270 mirror 45
    move 270 360 mirror 120
    joints C2
    """
  expect run(text) == refused("""
    line 2: no move to mirror starts at 0
    line 4: no move to mirror starts at 90
    line 5: no move to mirror starts at 45
    line 6: no move to mirror starts at 120
    """)
}

test "a mirror with a degree is unreadable" with scenarios {
  expect run(mirrored_pusher_with("").replace("mirror 0", "mirror 0 degree 5"))
    == refused("line 6: expected move FROM TO mirror ANGLE, with no degree")
}

test "a conflict on a mirror names the mirror and its move" {
  expect solver_refusal(mirrored_pusher_with("at 30 position 5\nat 270 position 6")) == """
    conflict: these can't all hold
      line 4: the move from 0 to 120 has degree 6
      line 6: the move from 180 to 300 mirrors the move from 0 to 120
      line 12: position is 5 at 30
      line 13: position is 6 at 270
    """
}

test "the move is named even where all of the conflict is on its mirror" {
  text = mirrored_pusher_with("at 200 speed -1/3\nat 220 speed -1", joints: "C0")
  expect solver_refusal(
    text.replace("move 0 120", "move 0 120 degree 1").replace("at 120 position 40", "")
  ) == """
    conflict: these can't all hold
      line 4: the move from 0 to 120 has degree 1
      line 6: the move from 180 to 300 mirrors the move from 0 to 120
      line 12: speed is -1/3 at 200
      line 13: speed is -1 at 220
    """
}

test "a mirror that can't meet the next piece is refused" {
  pieces = "move 0 90 degree 1\nmove 90 180 mirror 0\nmove 180 360 mirror 0\n"
  expect solver_refusal("{pieces}joints C0\nafter 0 speed 1\nat 45 position 1") == """
    conflict: these can't all hold
      line 2: the move from 0 to 90 has degree 1
      line 3: the move from 90 to 180 mirrors the move from 0 to 90
      line 4: the move from 180 to 360 mirrors the move from 0 to 90
      line 5: position is continuous at 180
      line 6: speed is 1 after 0
    """
}

test "a missing condition is counted once, and named for the original move" with scenarios {
  expect run(mirrored_pusher_with("").replace("move 0 120", "move 0 120 degree 6")) == refused("""
    missing: 1 condition, such as
      at 60 position VALUE  # for the move from 0 to 120
    """)
}

test "a height that a mirrored move lacks is named for it, and not for its mirror or a hold" {
  angle = each(0, 120)
  text = mirrored_pusher_with("").replace("at {angle} position", "# at {angle} position")
  expect solver_refusal(text) == """
    missing: 1 condition, such as
      at {angle} position VALUE  # for the move from 0 to 120
    """
}

test "what a move lacks is counted once, even if its mirrors come first, and before the others'" {
  pieces =
    "move 0 60\nmove 60 120 mirror 240\nmove 120 180\nmove 180 240 mirror 240\nmove 240 360\n"
  expect solver_refusal("joints C0\n{pieces}".replace("120 180", "120 180 degree 2")) == """
    missing: 3 conditions, such as
      at 240 position VALUE  # for the move from 240 to 360
      at 0 position VALUE  # for the move from 240 to 360
      after 120 speed VALUE  # for the move from 120 to 180
    """
}
