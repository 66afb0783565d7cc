// The report's pieces, turning points and table. peaks.tests and running.tests have the rest.
import ./helpers { cam_from, corners }

fn turns(text: Str) -> List<Text> {
  turning_points(cam_from(text), 3).lines()[1..].map(line => "{line.trim()}")
}

test "coefficients are printed as exact ratios" {
  expect pieces(cam_from("{corners}move 0 90\nmove 90 0\nat 90 position -0.5")).lines()[1..]
    == ["  move from 0 to 90: lift = -1/2 u", "  move from 90 to 360: lift = -1/2 + 1/2 u"]
}

test "a corner is a turning point, even at the wrap" {
  expect turns("{corners}move 0 90\nmove 90 0\nat 90 position 2")
    == ["top at 90: lift 2", "bottom at 0: lift 0"]
}

test "a pause on the way up isn't a turning point, and two holds in a row are one" {
  moves = "move 0 60\nhold 60 90\nmove 90 150\nhold 150 160\nhold 160 200\nmove 200 360\n"
  expect turns("{corners}{moves}at 60 position 1\nat 150 position 2")
    == ["top from 150 to 200: lift 2", "bottom at 0: lift 0"]
}

test "a moment's rest inside a move isn't a turning point" {
  expect turns("{corners}move 0 90\nmove 90 0\nat 90 position 2\nat 45 position 1 speed 0")
    == ["top at 90: lift 2", "bottom at 0: lift 0"]
}

test "a turning point inside a move is exact if its angle can be printed" {
  moves = "move 345 75\nhold 75 345\njoint 345 C0\njoint 75 C1\nat 75 position 0\n"
  expect turns("{moves}at 30 position 27/8")
    == ["top at 15: lift 4", "bottom from 75 to 345: lift 0"]
}

test "any other is bracketed by the last place" {
  // 72 u (1 - u) (1 - 2 u) turns at u = 1/2 -+ sqrt(3) / 6, where it's +-4 sqrt(3).
  expect turns("joints C1\nmove 0 360\nat 0 position 0 speed 0.2") == [
    "top between 76.076 and 76.077: lift about 6.928",
    "bottom between 283.923 and 283.924: lift about -6.928",
  ]
}

expect turns("{corners}hold 0 360") == ["none, since the pusher never moves"]

test "the table starts at 0, even inside a piece, and has the values after each joint" {
  var text = List<u8>()
  wrapping = cam_from("joints C0\nmove 270 90\nmove 90 270\nat 270 position 0\nat 90 position 60")
  lift_table(wrapping, whole(90), 2, line => text.extend(line))
  expect text.utf8_lossy().lines()[2..].map(row => row.words().list().join(" "))
    == ["0 30.00 0.33 0.00", "90 60.00 -0.33 0.00", "180 30.00 -0.33 0.00", "270 0.00 0.33 0.00"]
}
