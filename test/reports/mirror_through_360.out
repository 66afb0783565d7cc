Pieces (u runs from 0 to 1 across each)
  hold from 40 to 100: lift = 5
  move from 100 to 250: lift = 5 + 92 u^2 - 104 u^3 + 32 u^4
  hold from 250 to 300: lift = 25
  move from 300 to 40: lift = 25 - 28 u^2 - 24 u^3 + 32 u^4

Turning points
  top from 250 to 300: lift 25
  bottom from 40 to 100: lift 5

Peaks, in either direction
  speed per degree: at most 0.318991, and reaches 0.318990 near 1.293 degrees
  acceleration per degree^2: at most 0.018400, and reaches 0.018400 near 40 degrees

Lift table
    angle          lift         speed  acceleration
        0     13.883200     -0.318720     -0.000416
       25      6.735200     -0.210120      0.009904
       50      5.000000      0.000000      0.000000
       75      5.000000      0.000000      0.000000
      100      5.000000      0.000000      0.008178
      125      7.098765      0.150617      0.004030
      150     11.765432      0.209383      0.000830
      175     17.000000      0.200000     -0.001422
      200     21.395062      0.146173     -0.002726
      225     24.135802      0.071605     -0.003081
      250     25.000000      0.000000      0.000000
      275     25.000000      0.000000      0.000000
      300     25.000000      0.000000     -0.005600
      325     23.000000     -0.165000     -0.006800
      350     17.000000     -0.300000     -0.003200
