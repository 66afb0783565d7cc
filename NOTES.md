# Notes

## Rules that must always hold
1. Every position, speed and acceleration that I state holds exactly.
2. Every joint is as smooth as I asked, including the one where the turn wraps around.
3. A hold stays perfectly still from its start to its end.
4. A cam that leaves my permitted travel, or breaks a limit at an angle that it covers, is never
   passed, however small the excess is. One that only touches them is passed.
5. The pusher's speed and acceleration never exceed the printed bounds, and no move's speed,
   acceleration or jerk ever leaves its printed range.
6. If my conditions allow no motion, I'm refused, and at least one true conflict is named in full. If
   they allow more than one, I'm told which are missing. An earlier stage may refuse the design first.
7. A move whose degree I left to the program is never too low in degree to meet, by itself, the
   values counted on it.
8. At the rpm after "up to", and at every slower one, the design passes.
9. A mirror is exactly its move played backward, at every angle.
10. No vertical tab, form feed, U+0085, U+2028 or U+2029 can hide a line in a comment.

## Other rules

### Reading a design
- A line, and so a comment, ends at LF, CR LF or CR, and at no other character. A comment with a
  hidden line break is its line's only message, and the rest of that line isn't read. A byte that
  isn't UTF-8, even 0x85, is never a line break.
- 360 is the same angle as 0. A piece that takes the whole turn is written `0 360`. A piece or a limit
  from 90 to 90 has no length, and is unreadable.
- A second `travel`, `rpm`, `joints` or `joint` at the same angle is refused, even if it agrees. A
  condition that repeats another, or follows from the others, is accepted.
- Toward a degree that isn't stated, each value counts once, even if it's stated both on a move and, at
  1 - u, on its mirror. A value that follows from the others still counts, and so can leave a condition
  missing. A move that takes the whole turn counts the values at its two ends separately.

### A refusal
- Problems are reported in stages, and only those of the first stage that has any:
  1. Unreadable lines.
  2. Gaps and overlaps, then joints, mirrors with no move, limits that need an rpm, and a missing travel.
  3. Each move that needs a degree above 100, in order of their starts. Its mirrors aren't named.
  4. Conflicting and missing conditions.
  5. Overshoots and broken limits.
- Not every pair of overlapping pieces is named. Each line names first a piece that the second starts
  in, and no piece is second twice. A piece that doesn't overlap the one before it in order of their
  starts is second only if no other line would name it. A gap may go unnamed until the overlaps are
  mended.
- Each conflict is a set that can't hold together, but could with any one condition left out, given
  the pieces' degrees and mirrors. Each side of a joint, and each derivative that it keeps continuous,
  counts as one. In a spline, one mistake can give a conflict at every later joint, and each is counted.
- The missing conditions that are named are one choice among many, and take any values. At most 15
  positions are named inside one move, and the rest are counted. Once those are added, the next are
  named. Those for a mirrored move come before any other piece's.

### The numbers that are printed
- A move that passes a neighboring position but stays inside the travel is passed, and the place is
  listed among the turning points. A pause in a rise or a fall isn't a turning point.
- "At most" is rounded up, and "reaches" is rounded so that the cam really goes that far. The table
  rounds to the nearest, with ties to even.
- The angle after "near" may round either way if it's within a millionth of a degree of halfway. Where
  several peaks are equal, or differ by less than both a thousandth of the last place and a billionth
  of their size, any may be named.
- If the highest passing rpm is below 0.001, its three places are doubled until it's above 0, as in
  `it passes at up to 0.000266 rpm`.
- The table runs from 0 to just short of 360. Where a value jumps, its row has the value after the joint.
