Pieces (u runs from 0 to 1 across each)
  move from 0 to 120: lift = 4487/8 u^3 - 2253/2 u^4 + 3417/4 u^5 - 585/2 u^6 + 351/8 u^7
  hold from 120 to 180: lift = 40
  move from 180 to 270: lift = 40 - 283 u^3 + 2343/8 u^4 - 165/8 u^5 + 117/8 u^6 - 351/8 u^7
  hold from 270 to 360: lift = 0

Turning points
  top from 120 to 180: lift 40
  bottom from 270 to 360: lift 0

Peaks, in either direction
  speed per degree: at most 0.839, and reaches 0.838 near 228.918 degrees
  acceleration per degree^2: at most 0.032, and reaches 0.031 near 254.07 degrees

At 60 rpm, per second
  move from 0 to 120
    speed: 0.000 to 226.386
    acceleration: -1902.893 to 2327.324
    jerk: -34093.446 to 90861.750
  move from 180 to 270
    speed: -301.848 to 0.000
    acceleration: -3382.921 to 4137.465
    jerk: -215376.000 to 80814.093
  it passes at up to 79.510 rpm

Lift table
    angle          lift         speed  acceleration
        0         0.000         0.000         0.000
       30         5.129         0.415         0.016
       60        22.171         0.619        -0.004
       90        36.703         0.293        -0.015
      120        40.000         0.000         0.000
      150        40.000         0.000         0.000
      180        40.000         0.000         0.000
      210        33.049        -0.581        -0.024
      240        10.000        -0.733         0.019
      270         0.000         0.000         0.000
      300         0.000         0.000         0.000
      330         0.000         0.000         0.000
