# Reviews

## 2027-01-09, of commit 5181705

I found one bug, which is slowness. I saw no wrong answer and no panic.

### What I tried
- About 2,200 fresh random designs against test/reference.py, two thirds of them with mirrors. Over
  half were drawn on a coarse grid with few values, to give ties, zeros and limits that end on joints.
- Mirrors by hand: of 360, of themselves, through 360, two of one move, next to their move, with a
  degree, with values and smoother joints of their own, and under limits.
- A travel that's passed by 10^-35, a highest rpm below 0.001, and a cam that never moves.
- Odd numbers, spaces and line ends, wrong options, a link, a folder, a full disk, a design given
  twice, the program's own report as a design, and the pusher cut short at every byte. Cut inside its
  last number, it's another valid design, and passes.
- Splines of up to 3,600 pieces, solved, open and conflicting, and moves through up to 94 values.

### Bug: a move through a few dozen measured points takes minutes
This is the pusher with 35 points of a cycloid on its rise. They're about 3.3 degrees apart, and their
angles have three places, as measured ones would:

    {
      sed 's/travel 0 40/travel -1 41/' examples/pusher.cam
      awk -v n=36 'BEGIN { for (i = 1; i < n; i++) {
        a = sprintf("%.3f", 120*i/n + sin(i*i)/2); u = a/120
        printf "at %s position %.6f\n", a, 40*u - 20*sin(6.283185307*u)/3.141592654 } }'
    } | tmp/main

**The right answer** is the report, within seconds. The rise has degree 40, far below the limit, and
the report is 140 KB. A short Python script with exact fractions got the same coefficients, the range
of the lift, and the peak speed and acceleration in 0.8 seconds. README.md warns of minutes only for a
move through 90 points.

**The program** printed nothing for 188 seconds, and then passed the cam, with the same coefficients
and peaks as the script. With `n=30` it took 104 seconds, and with `n=24`, 29. With `n=36` and no
`+ sin(i*i)/2`, so that the points are evenly spaced, it took 6. I stopped a move through 59
uneven points, whose angles had just one place, after 170 seconds.

### For the owner to decide
NOTES.md or README.md names each of these, and each could hurt a designer.

1. **A line about a mirror reshapes its rise, and the report doesn't say so.** Take the pusher with
   `move 180 270 mirror 0`, `hold 270 360` and `rpm 90`. Adding `joint 270 C4`, which touches only the
   return, takes the rise from degree 5 to 7, and its lowest acceleration from -4677 to -8905. Adding
   `at 225 position 25` takes its highest from 4677 to 6156. Both pass. If the rise's own lines set its
   degree, both would be refused as conflicts. This is the open question in NOTES.md.
2. **A true value can get a design refused.** That same return has speed -5/6 at 225. Stating so gives
   `missing: 1 condition`, for the rise. The owner chose this for a move, and it now reaches mirrors.
3. **Not every overlap is listed.** With `move 0 200`, `hold 50 60`, `hold 100 120` and `move 200 360`,
   only the first hold's overlap is named. NOTES.md allows that, but README.md says that overlapping
   pieces are all listed. The design is still refused.
4. **A comment can hide a limit.** With `# carton`, U+2028 and `limit position 0 1` added, the pusher
   passes. A form feed does the same. An editor that breaks the line there shows the limit as live.
5. **An uneven spline can be far slower than README.md's 8 seconds.** A quintic spline through 360
   points took 5 seconds with one place in its angles, 30 with three, and 2 minutes with six. The last
   has 29 MB of exact coefficients, so I don't count it as a bug.

## 2027-01-09, a second look, of commit 9d3d405

I looked where the review above didn't, and found one more bug, which is also slowness. I saw no wrong
answer and no panic. The code hasn't changed, so all that's above still stands.

### What I tried
- About 4,700 designs built from a known lift, with roots that are repeated, irrational or very close
  together. Half had a mirror, and each was run again with an rpm and limits. test/reference.py
  disagreed on 11, each time about the two angles around a turning point. The reference was at fault:
  it agrees on all 11 once it closes in on the turn to 45 more places, and not 12.
- The ticket's "a design without a mirror gets today's report", on about 4,000 random designs against
  a build of 1717561, from before mirrors. The output, errors and exit codes were the same.
- Splines with mirrors and the same ones written out, splines of degree up to 11, and 36,000 straight
  pieces. Splines with the wrong degree or smoothness, and a move with 3,599 points.
- Tables of up to 3,600 limits, steps down to 0.001, numbers with 17 digits, speeds with no positions,
  and lifts in metres.
- A closed input or output, input that comes slowly, UTF-16, a file name that isn't UTF-8, and a
  report appended to its own design.

### Bug: a table of limits takes minutes, where one limit that says the same takes seconds
A designer whose spring force changes around the turn would write a limit for each degree. Here they
all have the same range, so that the answer is known. The cam is the mirrored pusher, with 19 measured
points on its rise:

    {
      sed 's/travel 0 40/travel -1 41/; s/move 180 300/& mirror 0/' examples/pusher.cam
      echo "rpm 90"
      awk -v n=20 'BEGIN { for (i = 1; i < n; i++) {
        a = sprintf("%.3f", 120*i/n + sin(i*i)/2); u = a/120
        printf "at %s position %.6f\n", a, 40*u - 20*sin(6.283185307*u)/3.141592654 } }'
      for a in $(seq 0 359); do echo "limit acceleration -9000 9000 from $a to $((a + 1))"; done
    } | tmp/main

**The right answer** is the report, with `it passes at up to 119.682 rpm`, in about the 20 seconds that
it takes with the one line `limit acceleration -9000 9000` in place of the 360. They cover the same
angles with the same range.

**The program** printed the same report, byte for byte, after 175 seconds.

Mending the first review's bug may shorten that, but it also happens with no high degree and no uneven
angles. This cubic spline has a point and a limit at every tenth of a degree. It takes 93 seconds, and
8 with that one line for its limits. Both give the same report, with 197.849 rpm.

    awk 'BEGIN { print "travel -1 41\njoints C2\nrpm 90"; for (i = 0; i < 3600; i++) {
      a = i/10; b = (i + 1)/10
      printf "move %s %s degree 3\nat %s position %.6f\n", a, b, a, 20 - 20*cos(i*3.141592654/1800)
      print "limit acceleration -9000 9000 from", a, "to", b } }' | tmp/main

### For the owner to decide
1. **With no rpm, a jump in acceleration isn't mentioned.** The pusher with `joints C1` has one at all
   four joints. It passes, and nothing in its report says "jolt" or "jumps". A jump in speed is noted
   with or without an rpm. README.md lists jolts only under the running speed, but SPEC.md is about a
   motion "without a jolt".
2. **A cam whose speed jumps can be offered an rpm.** The pusher with `joints C0`, `rpm 90` and
   `limit speed -200 200` has unbounded acceleration, and gets `it passes at up to 100.000 rpm`. Its
   jolts are listed just above that line, and NOTES.md allows it.
3. **The angle after "near" can be less exact than its three places suggest.** Only "reaches" is
   promised, and that stays true. With the pusher's 40 written as 0.04, the peak acceleration is near
   25.359 degrees by default, 25.547 with `--places 2`, and 15 with `--places 0`.
4. **A refusal ignores `--places`.** With `at 60 position 39`, the overshoot "reaches 44.950113" with
   `--places 2` and with `--places 20`. README.md says that the option sets the places of what's rounded.
