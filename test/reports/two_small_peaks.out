Pieces (u runs from 0 to 1 across each)
  move from 0 to 120: lift = 26/125 u^3 - 3/125 u^4 - 42/125 u^5 + 24/125 u^6
  hold from 120 to 180: lift = 1/25
  move from 180 to 340: lift = 1/25 - 2/5 u^3 + 3/5 u^4 - 6/25 u^5
  hold from 340 to 360: lift = 0

Turning points
  top from 120 to 180: lift 0.04
  bottom from 340 to 360: lift 0

Peaks, in either direction
  speed per degree: at most 1, and reaches 0 near 66.745 degrees
  acceleration per degree^2: at most 1, and reaches 0 near 99.102 degrees

Lift table
    angle          lift         speed  acceleration
        0             0             0             0
      180             0             0             0
