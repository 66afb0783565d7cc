Pieces (u runs from 0 to 1 across each)
  move from 0 to 120: lift = 400 u^3 - 600 u^4 + 240 u^5
  hold from 120 to 180: lift = 40
  move from 180 to 300: lift = 40 - 400 u^3 + 600 u^4 - 240 u^5
  hold from 300 to 360: lift = 0

Turning points
  top from 120 to 180: lift 40
  bottom from 300 to 360: lift 0

Peaks, in either direction
  speed per degree: at most 0.625000, and reaches 0.625000 near 60 degrees
  acceleration per degree^2: at most 0.016038, and reaches 0.016037 near 25.359 degrees

Lift table
    angle          lift         speed  acceleration
        0      0.000000      0.000000      0.000000
       10      0.203511      0.058353      0.010610
       20      1.419753      0.192901      0.015432
       30      4.140625      0.351562      0.015625
       40      8.395062      0.493827      0.012346
       50     13.864776      0.590760      0.006752
       60     20.000000      0.625000      0.000000
       70     26.135224      0.590760     -0.006752
       80     31.604938      0.493827     -0.012346
       90     35.859375      0.351562     -0.015625
      100     38.580247      0.192901     -0.015432
      110     39.796489      0.058353     -0.010610
      120     40.000000      0.000000      0.000000
      130     40.000000      0.000000      0.000000
      140     40.000000      0.000000      0.000000
      150     40.000000      0.000000      0.000000
      160     40.000000      0.000000      0.000000
      170     40.000000      0.000000      0.000000
      180     40.000000      0.000000      0.000000
      190     39.796489     -0.058353     -0.010610
      200     38.580247     -0.192901     -0.015432
      210     35.859375     -0.351562     -0.015625
      220     31.604938     -0.493827     -0.012346
      230     26.135224     -0.590760     -0.006752
      240     20.000000     -0.625000      0.000000
      250     13.864776     -0.590760      0.006752
      260      8.395062     -0.493827      0.012346
      270      4.140625     -0.351562      0.015625
      280      1.419753     -0.192901      0.015432
      290      0.203511     -0.058353      0.010610
      300      0.000000      0.000000      0.000000
      310      0.000000      0.000000      0.000000
      320      0.000000      0.000000      0.000000
      330      0.000000      0.000000      0.000000
      340      0.000000      0.000000      0.000000
      350      0.000000      0.000000      0.000000
