Pieces (u runs from 0 to 1 across each)
  move from 0 to 120: lift = 400 u^3 - 600 u^4 + 240 u^5
  hold from 120 to 180: lift = 40
  move from 180 to 300: lift = 40 - 400 u^3 + 600 u^4 - 240 u^5
  hold from 300 to 360: lift = 0

Turning points
  top from 120 to 180: lift 40
  bottom from 300 to 360: lift 0
