Pieces (u runs from 0 to 1 across each)
  move from 0 to 120: lift = 18/25 u^3 - 39/25 u^4 + 6/5 u^5 - 8/25 u^6
  hold from 120 to 180: lift = 1/25
  move from 180 to 340: lift = 1/25 - 2/5 u^3 + 3/5 u^4 - 6/25 u^5
  hold from 340 to 360: lift = 0

Turning points
  top from 120 to 180: lift 0.04
  bottom from 340 to 360: lift 0

Peaks, in either direction
  speed per degree: at most 0.01, and reaches 0.00 near 49.751 degrees
  acceleration per degree^2: at most 0.01, and reaches 0.00 near 19.308 degrees

Lift table
    angle          lift         speed  acceleration
        0          0.00          0.00          0.00
       90          0.04          0.00          0.00
      180          0.04          0.00          0.00
      270          0.02          0.00          0.00
