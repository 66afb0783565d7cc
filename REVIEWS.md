# Reviews

## 2027-01-09, of commit 5181705

I found one bug, which is slowness. I saw no wrong answer and no panic.

### What I tried
- About 2,200 fresh random designs against test/reference.py, two thirds of them with mirrors. Over
  half were drawn on a coarse grid with few values, to give ties, zeros and limits that end on joints.
- Mirrors by hand: of 360, of themselves, through 360, two of one move, next to their move, with a
  degree, with values and smoother joints of their own, and under limits.
- A travel that's passed by 10^-35, a highest rpm below 0.001, and a cam that never moves.
- Odd numbers, spaces and line ends, wrong options, a link, a folder, a full disk, a design given
  twice, the program's own report as a design, and the pusher cut short at every byte. Cut inside its
  last number, it's another valid design, and passes.
- Splines of up to 3,600 pieces, solved, open and conflicting, and moves through up to 94 values.

### Bug: a move through a few dozen measured points takes minutes
This is the pusher with 35 points of a cycloid on its rise. They're about 3.3 degrees apart, and their
angles have three places, as measured ones would:

    {
      sed 's/travel 0 40/travel -1 41/' examples/pusher.cam
      awk -v n=36 'BEGIN { for (i = 1; i < n; i++) {
        a = sprintf("%.3f", 120*i/n + sin(i*i)/2); u = a/120
        printf "at %s position %.6f\n", a, 40*u - 20*sin(6.283185307*u)/3.141592654 } }'
    } | tmp/main

**The right answer** is the report, within seconds. The rise has degree 40, far below the limit, and
the report is 140 KB. A short Python script with exact fractions got the same coefficients, the range
of the lift, and the peak speed and acceleration in 0.8 seconds. README.md warns of minutes only for a
move through 90 points.

**The program** printed nothing for 188 seconds, and then passed the cam, with the same coefficients
and peaks as the script. With `n=30` it took 104 seconds, and with `n=24`, 29. With `n=36` and no
`+ sin(i*i)/2`, so that the points are evenly spaced, it took 6. I stopped a move through 59
uneven points, whose angles had just one place, after 170 seconds.

### For the owner to decide
NOTES.md or README.md names each of these, and each could hurt a designer.

1. **A line about a mirror reshapes its rise, and the report doesn't say so.** Take the pusher with
   `move 180 270 mirror 0`, `hold 270 360` and `rpm 90`. Adding `joint 270 C4`, which touches only the
   return, takes the rise from degree 5 to 7, and its lowest acceleration from -4677 to -8905. Adding
   `at 225 position 25` takes its highest from 4677 to 6156. Both pass. If the rise's own lines set its
   degree, both would be refused as conflicts. This is the open question in NOTES.md.
2. **A true value can get a design refused.** That same return has speed -5/6 at 225. Stating so gives
   `missing: 1 condition`, for the rise. The owner chose this for a move, and it now reaches mirrors.
3. **Not every overlap is listed.** With `move 0 200`, `hold 50 60`, `hold 100 120` and `move 200 360`,
   only the first hold's overlap is named. NOTES.md allows that, but README.md says that overlapping
   pieces are all listed. The design is still refused.
4. **A comment can hide a limit.** With `# carton`, U+2028 and `limit position 0 1` added, the pusher
   passes. A form feed does the same. An editor that breaks the line there shows the limit as live.
5. **An uneven spline can be far slower than README.md's 8 seconds.** A quintic spline through 360
   points took 5 seconds with one place in its angles, 30 with three, and 2 minutes with six. The last
   has 29 MB of exact coefficients, so I don't count it as a bug.
