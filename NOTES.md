# Notes

## Open questions about the spec
- **What is the permitted travel?** The spec doesn't say where it comes from. Here the design states
  it, once for the whole turn. A move that passes a neighboring position but stays inside the travel
  is passed, and the place is listed among the turning points.
- **Who chooses a piece's degree?** The designer may. Otherwise a move gets one coefficient for each
  value that its joints and conditions speak of. The solver never picks one of several motions.
- **Speed in what unit?** The spec gives no shaft speed, so speeds are per degree of cam angle.

## Rules that must always hold
1. Every position, speed and acceleration that I state holds exactly.
2. Every joint is as smooth as I asked, including the one where the turn wraps around.
3. A hold stays perfectly still from its start to its end.
4. A profile that leaves my permitted travel, anywhere and by however little, is never passed. One
   that only touches the limit is.
5. The pusher's speed and acceleration never exceed the printed bounds.
6. If my conditions allow no motion, or more than one, I'm told which conflict or are missing.
