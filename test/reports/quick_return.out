Pieces (u runs from 0 to 1 across each)
  move from 0 to 120: lift = 400 u^3 - 600 u^4 + 240 u^5
  hold from 120 to 240: lift = 40
  move from 240 to 300: lift = 40 - 400 u^3 + 600 u^4 - 240 u^5
  hold from 300 to 360: lift = 0

Turning points
  top from 120 to 240: lift 40
  bottom from 300 to 360: lift 0

Peaks, in either direction
  speed per degree: at most 1.25000000, and reaches 1.25000000 near 270 degrees
  acceleration per degree^2: at most 0.06415003, and reaches 0.06415002 near 287.321 degrees

Lift table
    angle            lift           speed    acceleration
        0      0.00000000      0.00000000      0.00000000
       90     35.85937500      0.35156250     -0.01562500
      180     40.00000000      0.00000000      0.00000000
      270     20.00000000     -1.25000000      0.00000000
