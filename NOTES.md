# Notes

## Open questions about the spec
None.

## Rules that must always hold
1. Every position, speed and acceleration that I state holds exactly.
2. Every joint is as smooth as I asked, including the one where the turn wraps around.
3. A hold stays perfectly still from its start to its end.
4. A profile that leaves my permitted travel, anywhere and by however little, is never passed. One
   that only touches the limit is.
5. The pusher's speed and acceleration never exceed the printed bounds.
6. If my conditions allow no motion, I'm refused, and at least one true conflict is named in full. If
   they allow more than one, I'm told which are missing. An earlier stage may refuse the design first.
7. A move whose degree I left to the program is never too low in degree to meet, by itself, the
   values counted on it.
8. A cam that breaks a limit, at any covered angle and by however little, is never passed. One that
   only touches it is.
9. No move's speed, acceleration or jerk ever leaves its printed range.
10. At the rpm after "up to", and at every slower one, the design passes.
11. A mirror is exactly its move played backward, at every angle.
12. No vertical tab, form feed, U+0085, U+2028 or U+2029 can hide a line in a comment.

## Other rules
- The travel is one range for the whole turn. A move that passes a neighboring position but stays
  inside the travel is passed, and the place is listed among the turning points.
- A condition that repeats another is accepted. So is one that follows from the others, but it still
  counts toward a degree that isn't stated, and so can leave a condition missing.
- A move that takes the whole turn counts the values at its two ends separately toward its degree.
- A mirror's joints, and the values that are stated on it, count toward its move's unstated degree, at
  1 - u. A value that's stated on both counts once.
- A second `travel`, `rpm`, `joints` or `joint` at the same angle is refused, even if it agrees.
- Jerk can be limited, but can't be stated as a condition.
- A line, and so a comment, ends at LF, CR LF or CR, and at no other character. A comment with a
  hidden line break is its line's only message, and the rest of that line isn't read. A byte that
  isn't UTF-8, even 0x85, is never a line break.
- 360 is the same angle as 0. A piece that takes the whole turn is written `0 360`. A limit
  `from 90 to 90` has no length, and is unreadable, as such a piece is.
- Position is continuous at every joint. A jump in speed that a C0 joint allows is passed, unless a
  limit forbids it. A jump in jerk alone isn't a jolt.
- Problems are reported in stages: unreadable lines, then the layout of pieces and joints with any
  limits that need an rpm, then each move that needs a degree above 100, in order of their starts, then
  conflicting and missing conditions, and then overshoots with broken limits. A gap may go unnamed
  until the overlaps are mended.
- Every piece that overlaps another is named at least once, though not every such pair is. Each line
  names first a piece that the second starts in, and no piece is second twice. A piece that doesn't
  overlap the one before it in order of their starts is second only if no other line would name it.
- Among the layout's problems, mirrors with no move come after the joints, and before the limits. If a
  move and its mirrors need a degree above 100, only the move is named.
- A broken limit names one worst place on each side, across all the pieces that it covers.
- A refusal offers no slower rpm if there's an overshoot, a broken limit on position, a forbidden jolt,
  or a value beyond an end of a range that's 0, since no rpm mends those.
- If the highest passing rpm is below 0.001, its three places are doubled until it's above 0, as in
  `it passes at up to 0.000266 rpm`.
- Each conflict is a set that can't hold together, but could with any one condition left out, given
  the pieces' degrees and mirrors. Each side of a joint, and each derivative that it keeps continuous,
  counts as one. In a spline, one mistake can give a conflict at every later joint, and each is counted.
- The missing conditions that are named are one choice among many, and take any values. At most 15
  positions are named inside one move, and the rest are counted. Once those are added, the next are
  named. None is named for a mirror. One that would fix a mirrored move is named for that move, before
  any other piece's.
- A pause in a rise or a fall isn't a turning point.
- "At most" is rounded up, and "reaches" is rounded so that the cam really goes that far.
  The table rounds to the nearest, with ties to even.
- The angle after "near" is the peak's own, or the worst place's, rounded to three places. Within a
  millionth of a degree of halfway, it may round either way. Where several peaks are equal, or differ
  by less than both a thousandth of the last place and a billionth of their size, any may be named.
- The table runs from 0 to just short of 360. Where a value jumps, its row has the value after the joint.
