Pieces (u runs from 0 to 1 across each)
  move from 0 to 90: lift = 272141/18436 u + 62883/3352 u^2 - 498555/36872 u^3
  move from 90 to 200: lift = 20 + 432043/30168 u - 40942/1257 u^2 + 309221/30168 u^3
  move from 200 to 360: lift = 12 - 1211020/41481 u - 17760/4609 u^2 + 873088/41481 u^3

Turning points
  top between 117.406 and 117.407: lift about 21.705
  bottom between 318.995 and 318.996: lift about -3.186

Peaks, in either direction
  speed per degree: at most 0.261, and reaches 0.260 near 41.623 degrees
  acceleration per degree^2: at most 0.006, and reaches 0.005 near 90 degrees

Lift table
    angle          lift         speed  acceleration
        0         0.000         0.164         0.005
       45        10.381         0.260         0.000
       90        20.000         0.130        -0.005
      135        21.109        -0.065        -0.003
      180        15.528        -0.167        -0.001
      225         7.425        -0.180         0.000
      270         0.252        -0.128         0.002
      315        -3.159        -0.013         0.003
