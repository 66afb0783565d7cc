Pieces (u runs from 0 to 1 across each)
  move from 0 to 90: lift = 60 u - 30 u^2
  move from 90 to 360: lift = 30 - 15 u - 15 u^2

Turning points
  top at 90: lift 30
  bottom at 0: lift 0

Peaks, in either direction
  speed per degree: at most 0.6667, and reaches 0.6666 near 0 degrees
  acceleration per degree^2: unbounded, since the speed jumps at 0, 90
    between the jumps: at most 0.0075, and reaches 0.0074 near 0 degrees

Lift table
    angle          lift         speed  acceleration
        0        0.0000        0.6667       -0.0074
       90       30.0000       -0.0556       -0.0004
      180       23.3333       -0.0926       -0.0004
      270       13.3333       -0.1296       -0.0004
