Pieces (u runs from 0 to 1 across each)
  hold from 0 to 360: lift = 5

Turning points
  none, since the pusher never moves

Peaks, in either direction
  speed per degree: at most 0.0, and reaches 0.0 near 0 degrees
  acceleration per degree^2: at most 0.0, and reaches 0.0 near 0 degrees

At 90 rpm, per second
  it passes at any rpm

Lift table
    angle          lift         speed  acceleration
        0           5.0           0.0           0.0
      180           5.0           0.0           0.0
