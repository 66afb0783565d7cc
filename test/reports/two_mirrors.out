Pieces (u runs from 0 to 1 across each)
  move from 0 to 60: lift = 164 u^3 - 342 u^4 + 252 u^5 - 64 u^6
  move from 60 to 120: lift = 10 - 36 u^3 - 42 u^4 + 132 u^5 - 64 u^6
  hold from 120 to 150: lift = 0
  move from 150 to 210: lift = 100 u^3 - 150 u^4 + 60 u^5
  hold from 210 to 240: lift = 10
  move from 240 to 330: lift = 10 - 36 u^3 - 42 u^4 + 132 u^5 - 64 u^6
  hold from 330 to 360: lift = 0

Turning points
  top at 60: lift 10
  bottom from 120 to 150: lift 0
  top from 210 to 240: lift 10
  bottom from 330 to 360: lift 0

Peaks, in either direction
  speed per degree: at most 0.3273, and reaches 0.3272 near 25.694 degrees
  acceleration per degree^2: at most 0.0200, and reaches 0.0199 near 10.007 degrees

Lift table
    angle          lift         speed  acceleration
        0        0.0000        0.0000        0.0000
       15        1.4570        0.2320        0.0169
       30        6.0000        0.3125       -0.0067
       45        9.3867        0.1195       -0.0144
       60       10.0000        0.0000        0.0000
       75        9.3867       -0.1195       -0.0144
       90        6.0000       -0.3125       -0.0067
      105        1.4570       -0.2320        0.0169
      120        0.0000        0.0000        0.0000
      135        0.0000        0.0000        0.0000
      150        0.0000        0.0000        0.0000
      165        1.0352        0.1758        0.0156
      180        5.0000        0.3125        0.0000
      195        8.9648        0.1758       -0.0156
      210       10.0000        0.0000        0.0000
      225       10.0000        0.0000        0.0000
      240       10.0000        0.0000        0.0000
      255        9.8165       -0.0369       -0.0048
      270        8.6036       -0.1295       -0.0067
      285        6.0000       -0.2083       -0.0030
      300        2.8011       -0.1997        0.0043
      315        0.5264       -0.0917        0.0089
      330        0.0000        0.0000        0.0000
      345        0.0000        0.0000        0.0000
