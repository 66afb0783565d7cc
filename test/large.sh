#!/bin/sh
# Runs designs that are far larger than a real cam's through the built program.
set -eu

# A periodic quintic spline through a point at every degree, which ties 2,160 coefficients together.
{
  echo "joints C4"
  for angle in $(seq 0 359); do
    echo "move $angle $((angle + 1)) degree 5"
    echo "at $angle position $((angle * angle * (360 - angle) * (360 - angle)))/1000000"
  done
} > spline

{ cat spline; echo "travel -1 1050"; } | "$PROGRAM" --step 0.01 > out
[ "$(grep -c '^  move' out)" = 360 ]
[ "$(sed '1,/^Lift table/d' out | wc -l)" = 36001 ]
grep -qxF '  top at 180: lift 1049.76' out

expect_refusal() {
  code=0
  "$PROGRAM" > out 2> err || code=$?
  [ "$code" = 1 ] && [ ! -s out ] && grep -q "$1" err
}

{ cat spline; echo "travel -1 1049.759999"; } | expect_refusal '^overshoot: .* near 180 degrees'
{ cat spline; echo "travel -1 1050"; echo "at 0.5 position 1"; } | expect_refusal '^conflict:'
{ grep -v '^at 7 ' spline; echo "travel -1 1050"; } | expect_refusal '^missing: 1 condition'

# A limit of its own on every piece, which also covers an end of each neighbor.
{
  cat spline
  echo "travel -1 1050"
  for angle in $(seq 0 359); do echo "limit speed -5000 5000 from $angle to $((angle + 1))"; done
} > limited
{ cat limited; echo "rpm 90"; } | "$PROGRAM" > out
[ "$(grep -c '^    jerk: ' out)" = 360 ]
grep -qxF '  it passes at up to 92.809 rpm' out
{ cat limited; echo "rpm 92.81"; } | expect_refusal '^it passes at up to 92.809 rpm$'

# C3 on a cubic spline is one mistake, which conflicts at nearly every joint.
{ sed 's/C4/C3/; s/degree 5/degree 3/' spline; echo "travel -1 1050"; } > cubic
expect_refusal '^and [0-9]* more conflicts$' < cubic
[ "$(grep -c '^conflict:' err)" = 5 ]

# Moves of degree 81.
pusher=$(dirname "$0")/../examples/pusher.cam
sed 's/C2/C40/' "$pusher" | "$PROGRAM" > out
grep -qF 'u^81' out

# The highest degree and the most places.
{ sed 's/C2/C49/' "$pusher"; echo "joint 120 C50"; } | "$PROGRAM" --places 100 > out
grep -qF 'u^100' out

# The same degree, with limits that end inside its moves.
{
  sed 's/C2/C49/' "$pusher"
  echo "joint 120 C50"
  echo "rpm 90"
  for quantity in speed acceleration jerk; do echo "limit $quantity -100 100 from 10.5 to 290.25"; done
} | expect_refusal '^it passes at up to '
[ "$(grep -c '^limit:' err)" = 6 ]

# The highest smoothness on every move of the spline.
{ sed 's/C4/C65535/; s/ degree 5//' spline; echo "travel -1 1050"; } | expect_refusal '^line 2: '
[ "$(grep -c 'needs a degree above 100$' err)" = 360 ]

# The spline is symmetric, so it's the same with each move of its second half as a mirror.
{
  awk '$2 < 180 || $1 == "joints" || ($1 == "at" && $2 == 180)' spline
  for angle in $(seq 180 359); do echo "move $angle $((angle + 1)) mirror $((359 - angle))"; done
  echo "travel -1 1050"
} > mirrored
{ cat spline; echo "travel -1 1050"; } | "$PROGRAM" > by_hand
"$PROGRAM" mirrored | diff by_hand -
grep -v '^at 7 ' mirrored | expect_refusal '^missing: 1 condition'

# A mirror of the highest degree.
{ sed 's/C2/C49/; s/move 180 300/& mirror 0/' "$pusher"; echo "joint 120 C50"; } | "$PROGRAM" > out
[ "$(grep -cF 'u^100' out)" = 2 ]
