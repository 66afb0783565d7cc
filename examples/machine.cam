# Lift a pusher by 40 mm, hold it, return it and rest.
travel 0 40

move 0 120
hold 120 180
move 180 300
hold 300 360
joints C2

at 0 position 0
at 120 position 40
rpm 90
limit speed -400 400
limit acceleration -5000 6000
limit position 0 25 from 240 to 60
