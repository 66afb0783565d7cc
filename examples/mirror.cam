travel 0 40
move 0 120
hold 120 180
move 180 270 mirror 0
hold 270 360
joints C2
at 0 position 0
at 120 position 40
at 40 position 10 speed 0.55
