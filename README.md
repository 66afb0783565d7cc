# cam

A packaging machine's cam has to lift a pusher, hold it still and bring it back, all without a jolt.
Its designer knows where the pusher must be at a few angles, and how smooth the motion must be. The
curves between those angles still have to be worked out, and a curve that meets every stated point can
swing outside the pusher's travel on the way.

`cam` is a command that works out those curves, as one polynomial for each piece of the turn, and
checks them at every angle. If the cam passes, it prints the exact coefficients, the turning points,
guaranteed bounds on speed and acceleration, and a lift table. If it doesn't, it says why. All its
arithmetic is in exact fractions.

## A first cam

This design is in [examples/pusher.cam](examples/pusher.cam):

    # Lift a pusher by 40 mm, hold it, return it and rest.
    travel 0 40

    move 0 120
    hold 120 180
    move 180 300
    hold 300 360
    joints C2

    at 0 position 0
    at 120 position 40

The pusher rises over the first 120 degrees, waits, returns and rests, and has to stay between 0 and
40. `joints C2` asks that its position, speed and acceleration never jump where two pieces meet.

Build the command, and run it on that design. The commands on this page are all run from the project's
top folder.

    stet release -o out/cam

    $ out/cam examples/pusher.cam --step 60
    Pieces (u runs from 0 to 1 across each)
      move from 0 to 120: lift = 400 u^3 - 600 u^4 + 240 u^5
      hold from 120 to 180: lift = 40
      move from 180 to 300: lift = 40 - 400 u^3 + 600 u^4 - 240 u^5
      hold from 300 to 360: lift = 0

    Turning points
      top from 120 to 180: lift 40
      bottom from 300 to 360: lift 0

    Peaks, in either direction
      speed per degree: at most 0.625000, and reaches 0.625000 near 60 degrees
      acceleration per degree^2: at most 0.016038, and reaches 0.016037 near 25.359 degrees

    Lift table
        angle          lift         speed  acceleration
            0      0.000000      0.000000      0.000000
           60     20.000000      0.625000      0.000000
          120     40.000000      0.000000      0.000000
          180     40.000000      0.000000      0.000000
          240     20.000000     -0.625000      0.000000
          300      0.000000      0.000000      0.000000

Now add a line to the end of that design, which asks for a lift of 39 halfway through the rise. Every
stated position is inside the travel, but the motion between them isn't:

    $ { cat examples/pusher.cam; echo "at 60 position 39"; } | out/cam
    cam: the design is refused
    overshoot: line 4: the move from 0 to 120 goes above 40, and reaches 44.950113 near 79.737 degrees

It's proved that a cam which passes keeps its holds still, and stays within its travel, its limits and
its printed bounds. Those proofs rest on one step that checks its own answer. The solver is only
tested, but its answer is checked exactly against every condition and joint, on every run. Reading the
design and putting the report together are mostly only tested. [How sure it is](#how-sure-it-is) has
the whole list.

## Running it

    cam [FILE] [--step DEGREES] [--places N]

With no file, it reads the design from standard input. `--step` is the number of degrees between the
table's rows, and is 10 unless you give it.

`--places` is the number of decimal places of what's rounded in the report. It can be from 0 to 100,
and is 6 unless you give it. A refusal ignores it, and rounds to six places, or to more if the excess
is too small to show in six. The angle after "near" is the peak's own, and is always rounded to three
places. The rpm after "up to" doesn't depend on `--places` either.

The command exits with 0 if the cam passes, and with 1 if the design is refused, in which case it
prints only the reasons. It exits with 2 for a wrong option or a file that can't be read. If output was
lost it exits with 3, or with 141 if that's because a pipe was closed.

## Writing a design

| Line | Meaning |
|-|-|
| `travel LOW HIGH` | The lift may touch these, and never pass them. |
| `move FROM TO`, `move FROM TO degree N` | One polynomial piece. The pieces cover the turn once, and one may run through 360, as in `move 300 30`. |
| `move FROM TO mirror ANGLE` | The move that starts at ANGLE, played backward and fitted to this length. |
| `hold FROM TO` | A piece on which the pusher stands still. |
| `joint ANGLE C2` | How smooth a joint is. C0 keeps position continuous, C1 speed too, C2 acceleration too, and so on. |
| `joints C2` | The same, for every joint that has no line of its own. |
| `at ANGLE position 20 speed 1/2 acceleration 0` | Any of these three, at any angle. On a joint, they hold on both sides. |
| `before ANGLE …`, `after ANGLE …` | The same, for one side of a joint. |
| `rpm 90` | The shaft's steady speed, above 0. |
| `limit QUANTITY LOW HIGH` | The position, speed, acceleration or jerk may touch these, and never pass them. |
| `limit QUANTITY LOW HIGH from A to B` | The same, on part of the turn. |

Lines come in any order. Numbers look like `12`, `-0.375` or `100/3`. Angles are in degrees. In a
condition, speeds are per degree, and accelerations per degree squared. Limits are per second, second
squared and second cubed. Jerk is the acceleration's rate of change, and can be limited but not stated.

A comment runs from `#` to the end of its line. Some editors also break a line at a vertical tab, a
form feed, U+0085, U+2028 or U+2029, so a comment with one of those is refused, as in
`line 12: a comment has a hidden line break`.

### The degree of a move

A move with no stated degree counts the values that its two joints keep continuous, and the others
that are stated on it. Its degree is the lowest at which it could, taken alone, meet every choice of
those values. That's nearly always one coefficient for each, so between C2 joints it's a quintic.
Where it's higher, as with `at 60 speed 0.55` in the middle of the pusher's rise, the motion is open,
and the missing conditions are named. A stated degree is never raised. For a cubic spline through
positions alone, write `degree 3` on each move and `joints C2`.

A degree can be at most 100, whether it's stated or follows from the conditions. A smoothness can be
up to C65535, but a move between two C50 joints already needs a degree above 100, and is refused
unless it states a lower one.

### Conflicting and missing conditions

This takes the line `at 120 position 40` out of examples/pusher.cam, so that nothing says how high the
pusher goes. It then adds a line that asks for a speed during a hold, which becomes line 11:

    $ { grep -v "at 120" examples/pusher.cam; echo "at 150 speed 1"; } | out/cam
    cam: the design is refused
    conflict: these can't all hold
      line 5: the hold from 120 to 180 stays still
      line 11: speed is 1 at 150
    missing: 1 condition, such as
      at 180 position VALUE  # for the move from 180 to 300

Only the first five conflicts among conditions are printed. The rest are counted on the next line, as
in `and 2 more conflicts`, and any missing conditions follow. Every overshoot is listed, and every
piece that overlaps another is named at least once.

## A return that mirrors its rise

This design is in [examples/mirror.cam](examples/mirror.cam):

    travel 0 40
    move 0 120
    hold 120 180
    move 180 270 mirror 0
    hold 270 360
    joints C2
    at 0 position 0
    at 120 position 40
    at 40 position 10 speed 0.55

The return's lift at u is the rise's at 1 - u, so nothing has to be stated for it. Here it passes 240
at position 10 and speed -11/15. The report shows it like any other move:

    $ out/cam examples/mirror.cam | head -4
    Pieces (u runs from 0 to 1 across each)
      move from 0 to 120: lift = 4487/8 u^3 - 2253/2 u^4 + 3417/4 u^5 - 585/2 u^6 + 351/8 u^7
      hold from 120 to 180: lift = 40
      move from 180 to 270: lift = 40 - 283 u^3 + 2343/8 u^4 - 165/8 u^5 + 117/8 u^6 - 351/8 u^7

Either piece may come first or run through 360, and several mirrors may copy one move. A hold or
another mirror can't be copied, so `mirror 120` in that design would give
`line 4: no move to mirror starts at 120`.

A mirror has its move's degree, and can't state one. Its joints, and any values that are stated on it,
still hold. So they shape its move too, and count toward that move's degree if it isn't stated. A
missing condition is counted once, and named for the original move. This adds a tenth line to
examples/mirror.cam, which contradicts the ninth:

    $ { cat examples/mirror.cam; echo "at 240 position 12"; } | out/cam
    cam: the design is refused
    conflict: these can't all hold
      line 2: the move from 0 to 120 has degree 7
      line 4: the move from 180 to 270 mirrors the move from 0 to 120
      line 9: position is 10 at 40
      line 10: position is 12 at 240

## At the running speed

[examples/machine.cam](examples/machine.cam) is the first design with four more lines, which are its
lines 12 to 15. They give the machine's speed and limits, and keep the pusher clear of a carton from
240 to 60:

    rpm 90
    limit speed -400 400
    limit acceleration -5000 6000
    limit position 0 25 from 240 to 60

Limits only check the motion, and never change it. They may overlap, and all apply. Their angles may
run through 360, and needn't be joints. Both ends are covered, and at a joint both sides count. A limit
on speed, acceleration or jerk needs an rpm, and has to permit 0, since the machine starts from rest.

With an rpm, the report has one more section. It comes between the peaks and the lift table, which stay
per degree:

    $ out/cam examples/machine.cam | grep -A 9 "^At 90"
    At 90 rpm, per second
      move from 0 to 120
        speed: 0.000000 to 337.500000
        acceleration: -4676.537181 to 4676.537181
        jerk: -109350.000000 to 218700.000000
      move from 180 to 300
        speed: -337.500000 to 0.000000
        acceleration: -4676.537181 to 4676.537181
        jerk: -218700.000000 to 109350.000000
      it passes at up to 93.060 rpm

Each range is the narrowest with `--places` places that has all of that move's values. The last line
has the highest passing rpm, rounded down to three places, or to more if that would be 0. If nothing
limits the rpm, it's `it passes at any rpm`.

A broken limit refuses the design, and is named after any overshoots. It gives its worst place below,
and then its worst above, across all the pieces that it covers. The last line is there just if a slower
shaft would pass. This runs examples/machine.cam at 100 rpm:

    $ sed "s/rpm 90/rpm 100/" examples/machine.cam | out/cam
    cam: the design is refused
    limit: line 14: the acceleration goes below -5000, and reaches -5773.502691 near 94.641 degrees
    it passes at up to 93.060 rpm

A jolt is a joint where the speed or the acceleration really jumps, whatever smoothness was asked for.
That section lists each one after the moves, as in `jolt at 180: the acceleration jumps`. A jolt is
passed unless a limit forbids it. A jump in speed breaks every limit on acceleration or jerk that
covers the joint, and a jump in acceleration breaks those on jerk. This gives examples/machine.cam
`joints C1`, and adds a limit on jerk as line 16:

    $ { sed s/C2/C1/ examples/machine.cam; echo "limit jerk -250000 250000"; } | out/cam
    cam: the design is refused
    limit: line 16: the jerk is unbounded at 0, 120, 180, 300

## How sure it is

The proofs start from the design as it was read, and stop at the numbers and lines that go into the
report. Except as listed below, reading the design and putting the report together are only tested. So
is that a run finishes.

The proofs cover every angle that's a fraction. That's enough, since a polynomial that passes a limit
anywhere also passes it at such an angle. Speed, acceleration and jerk mean the lift's derivatives by
the angle. At N rpm, they're multiplied by 6N, its square and its cube to be per second.

**Checked on every run.** Each of these checks is exact, and it's proved that it can't be skipped.
- Every stated condition holds at its angle, on the sides that it names. Every joint is as smooth as
  it was asked to be, including the one at the wrap. The solver itself is only tested. If its answer
  failed this check, the program would crash and print no cam.
- A cam is refused for overshoot or a broken limit only once a place outside the range, or a forbidden
  jolt, has been found. So a cam that just touches its travel or a limit is never refused for that.
- The rpm after "up to", as it's written, is above 0. The travel and every limit are kept at that rpm
  and at every slower one.
- One step, which divides out a polynomial's repeated roots, checks its own answer and crashes if it's
  wrong. The proofs about the travel, limits, ranges and bounds all rest on that check.

**Proved:**
- The pieces of an accepted design cover the turn, with no gap and no overlap.
- A hold's lift is a constant, with no speed or acceleration.
- In a cam that passes, a mirror is exactly the move that it names, played backward: its lift at every
  u is that move's at 1 - u. It never copies a hold or another mirror.
- The solver is never given a piece with a degree above 100.
- No piece of a cam that passes goes outside the travel.
- A cam that passes keeps every limit wherever that limit applies, including its two ends and both
  sides of a joint. It has no jolt that a limit forbids.
- A move's speed, acceleration and jerk per second never leave the ranges that are written for them.
- "It passes at any rpm" is said only if every limit is kept at every rpm.
- Whether a joint is a jolt, and whether it's the speed that jumps, is decided exactly.
- On every piece, speed and acceleration never exceed the number that's written after "at most".
  Acceleration is called unbounded just when the speed jumps at a joint.
- The coefficients that are worked out for a curve are exact. That the formula printed for a piece is
  that piece's curve, with the right signs and powers, is only tested.
- The three values that are worked out for a row of the lift table are the lift, speed and
  acceleration just after its angle, rounded to the nearest.
- A line is unreadable if its comment has one of the five hidden line breaks. Splitting the design into
  lines, and refusing it for that line, are only tested.
- A number such as `-0.375` or `100/3` is read exactly. A ratio is written exactly, and a number that's
  written to so many places is correctly rounded.

**Only tested:**
- Reading the words and lines of a design. That includes giving each piece its angles, each mirror the
  angle that it names and each joint its smoothness, and keeping the travel, the rpm and every
  condition and limit.
- Choosing the degrees that aren't stated: that each is high enough for the values on its move and
  that move's mirrors, and no higher.
- That a sound design passes, and isn't refused for its layout, a mirror, a degree or its conditions.
- That a design with more than one motion is refused.
- What a refusal says: its overlaps, conflicts, missing conditions, overshoots and broken limits, and
  the count of those left unnamed.
- Putting the report together: that each formula, range and bound is there under the right name, that
  every jolt is listed, and that the table has a row for each step.
- The turning points, each "reaches … near …", and that each bound is the lowest, and each range the
  narrowest, with that many places.
- That the rpm after "up to" is the highest, and that a refusal has it whenever a slower shaft would
  pass.
- Writing an exact number as a decimal, as in the angle of a piece or a joint, or a turning point's
  lift.

test/plain.py runs the built program on 200 random designs, with random options, and checks all that it
prints against a reference solver that works another way. That includes the pieces, values, angles and
conditions that a refusal names. It also fills in the missing conditions, and checks the result. Each
design that it can solve is run again with a random rpm and limits. test/mirrors.py does the same for
120 designs that are drawn with mirrors, and test/small.py for 80 whose lifts are tiny.

## How long it takes

| Design | Seconds |
|-|-:|
| A move through 35 unevenly spaced points, whose angles have three places | under 1 |
| The same through 59 points | 11 |
| The same through 89 points | 95 |
| A quintic spline through 360 evenly spaced points | under 1 |
| The same through uneven angles with one place | 2 |
| The same with three places | 12 |
| The same with six places, which has 29 MB of coefficients | 42 |
| A mirrored move through 19 uneven points, with one limit or one for each degree | under 1 |
| A cubic spline of 3,600 pieces, with an rpm and one limit | 6 |
| The same with a limit on each piece | 8 |
| Moves of degree 100 | under 1 |
| The same with an rpm and three limits | 1.5 |
| The same with `--places 100` too | 16 |

A design is refused for its degree at once, unless that depends on dozens of speeds or accelerations
that have no position beside them, which takes seconds.

test/speed.py checks that moves through up to 35 points take at most 10 seconds. test/tables.py checks
that its tables of limits take at most twice as long as one limit that says the same, or 5 seconds.

## Changing the program

[SPEC.md](SPEC.md) is the owner's brief, and [NOTES.md](NOTES.md) has the rules that must always hold,
with the finer ones that this page leaves out. A change has to pass `stet prove --thorough` and then
`stet test --thorough --scripts`.

A design goes through the modules of src/ in this order. cam.stet is a good place to start reading,
since its claims say what's true of every cam that passes.

| Job | Modules |
|-|-|
| Reading the design | `statement` reads a line, `design_file` reads the file, and `layout` checks how the pieces fit. The result is a `design`, and `spots` finds places on its pieces. |
| Solving it | `degrees`, `equations`, `linear` and `solver` find the curves. If they can't, `conflicts` and `missing` say why. |
| Checking the answer | `cam` runs `audit`, `overshoot` and `limits`. `coverage` finds what a limit covers, `excess` says how far it's broken, and `shaft` finds the highest rpm. |
| Reporting | `report` writes what `turning` and `peaks` find. |

The other modules serve several of those jobs. `span` has the arithmetic of angles, and `motion`
measures a solved motion and finds its jolts. `stretch` decides whether a curve goes past a limit, and
`summit` finds its peak from `samples`. Under those are `curve`, `roots`, `signs`, `squares`,
`polynomial` and `fraction`. Only claims use `rational`, `numerals` and `tiling`.

A module's tests are beside it. Those of mirrors, of comments and of the running speed span several
modules, and have files of their own. What tests share is in src/helpers.tests, and the whole reports
that they compare with are in test/reports. Each file directly in test/ is a script that runs the built
program, and their libraries are in test/support.
