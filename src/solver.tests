import ./helpers { pusher, pusher_with, solved, solver_refusal }

test "between holds, the moves are the textbook's 2-3, 3-4-5 and 4-5-6-7 polynomials" {
  expect solved(pusher_with("", joints: "C0")) == ["0 40", "40", "40 -40", "0"]
  expect solved(pusher_with("", joints: "C1")) == ["0 0 120 -80", "40", "40 0 -120 80", "0"]
  expect solved(pusher) == ["0 0 0 400 -600 240", "40", "40 0 0 -400 600 -240", "0"]
  expect solved(pusher_with("", joints: "C3"))[0] == "0 0 0 0 1400 -3360 2800 -800"
}

test "a rise and fall in one move is the textbook's 3-4-5-6 polynomial" {
  expect solved("joints C2\nmove 270 90\nhold 90 270\nat 100 position 0\nat 0 position 1")
    == ["0", "0 0 0 64 -192 192 -64"]
}

test "a periodic cubic spline is smooth where the turn wraps around" {
  moves = "joints C2\nmove 0 120 degree 3\nmove 120 360 degree 3\n"
  expect solved("{moves}at 0 position 0\nat 120 position 6") == ["0 3 9 -6", "6 6 -36 24"]
}

test "one piece is joined to itself" {
  expect solved("joints C2\nmove 0 360 degree 4\nat 0 position 0\nat 180 position 1")
    == ["0 0 16 -32 16"]
}

test "speeds and accelerations are per degree, and may differ across a joint" {
  moves = "joints C0\nmove 0 10\nmove 10 360\nat 0 position 0\nat 10 position 5\n"
  expect solved("{moves}before 10 speed 1") == ["0 0 5", "5 -5"]
  expect solved("{moves}at 5 acceleration 1/3") == ["0 -35/3 50/3", "5 -5"]
  expect solved("{moves}at 10 speed 1") == ["0 0 5", "5 350 -355"]
}

test "a condition that the others imply is accepted" {
  expect solved(pusher_with("at 60 position 20\nat 150 position 40 speed 0"))[0]
    == "0 0 0 400 -600 240 0"
}

test "a speed that a move has anyway still raises its degree, unless that's stated" {
  text = pusher_with("at 60 speed 5/8")
  expect solver_refusal(text).starts_with("missing: 1 condition")
  expect solved(text.replace("move 0 120", "move 0 120 degree 5"))[0] == "0 0 0 400 -600 240"
}
