Pieces (u runs from 0 to 1 across each)
  move from 0 to 120: lift = 4487/8 u^3 - 2253/2 u^4 + 3417/4 u^5 - 585/2 u^6 + 351/8 u^7
  hold from 120 to 180: lift = 40
  move from 180 to 300: lift = 40 - 283 u^3 + 2343/8 u^4 - 165/8 u^5 + 117/8 u^6 - 351/8 u^7
  hold from 300 to 360: lift = 0

Turning points
  top from 120 to 180: lift 40
  bottom from 300 to 360: lift 0

Peaks, in either direction
  speed per degree: at most 0.628848, and reaches 0.628847 near 54.776 degrees
  acceleration per degree^2: at most 0.017958, and reaches 0.017957 near 21.241 degrees

Lift table
    angle          lift         speed  acceleration
        0      0.000000      0.000000      0.000000
       20      1.831175      0.241292      0.017912
       40     10.000000      0.550000      0.010540
       60     22.170898      0.619287     -0.003618
       80     33.049383      0.435648     -0.013399
      100     38.913303      0.151955     -0.012999
      120     40.000000      0.000000      0.000000
      140     40.000000      0.000000      0.000000
      160     40.000000      0.000000      0.000000
      180     40.000000      0.000000      0.000000
      200     38.913303     -0.151955     -0.012999
      220     33.049383     -0.435648     -0.013399
      240     22.170898     -0.619287     -0.003618
      260     10.000000     -0.550000      0.010540
      280      1.831175     -0.241292      0.017912
      300      0.000000      0.000000      0.000000
      320      0.000000      0.000000      0.000000
      340      0.000000      0.000000      0.000000
