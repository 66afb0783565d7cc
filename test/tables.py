#!/usr/bin/env python3
"""A table of limits has the report of one limit that says the same, in at most twice its time."""
import random
from math import cos

from support.timing import PUSHER, cycloid_points, run

MIRRORED = PUSHER.replace("move 180 300", "move 180 300 mirror 0") + "rpm 90\n"


def check_table(design, limit, angles):
    """Cuts the limit at the angles, which go once around the turn. Returns the report."""
    expected, seconds = run(f"{design}{limit}\n", 120)
    table = "".join(f"{limit} from {start} to {end}\n" for start, end in zip(angles, angles[1:]))
    report, _ = run(design + table, max(2 * seconds, 5))
    assert report == expected, report[-2000:]
    return report


def spline(angles, degree):
    text = f"travel -1 41\njoints C{degree - 1}\nrpm 90\n"
    for start, end in zip(angles, angles[1:]):
        text += f"move {start} {end} degree {degree}\n"
        text += f"at {start} position {20 - 20 * cos(start * 3.141592654 / 180):.6f}\n"
    return text


def check_reported_tables():
    limit, tenths = "limit acceleration -9000 9000", [i / 10 for i in range(3601)]
    report = check_table(MIRRORED + cycloid_points(19), limit, range(361))
    assert "  it passes at up to 119.682 rpm\n" in report
    assert "  it passes at up to 197.849 rpm\n" in check_table(spline(tenths, 3), limit, tenths)


def check_broken_table():
    table = [f"limit acceleration -9000 9000 from {angle} to {angle + 1}" for angle in range(360)]
    for angle, high in [(30, "5050"), (269, "5000"), (270, "5000")]:
        table[angle] = table[angle].replace(" 9000", f" {high}")
    refusal, _ = run(MIRRORED + cycloid_points(15) + "\n".join(table), 5)
    assert refusal.splitlines() == [
        "cam: the design is refused",
        "limit: line 58: the acceleration goes above 5050, and reaches 5089.382418 near 30 degrees",
        "limit: line 297: the acceleration goes above 5000, and reaches 5089.382418 near 270 degrees",
        "limit: line 298: the acceleration goes above 5000, and reaches 5089.382418 near 270 degrees",
        "it passes at up to 89.206 rpm",
    ], refusal


def check_drawn_table(rng):
    """Hundreds of limits on a few hard pieces, or thousands on many easy ones, cut anywhere."""
    def draw_angles(count):
        hundredths = sorted(rng.sample(range(36000), count))
        return [each / 100 for each in hundredths + hundredths[:1]]

    if rng.random() < 0.5:
        design, angles = MIRRORED + cycloid_points(rng.randint(24, 27)), draw_angles(360)
        limit = f"limit {rng.choice(['speed', 'acceleration', 'jerk'])} -9000000 9000000"
    else:
        joints = draw_angles(3000)
        design, angles = spline(joints, 1), rng.choice([joints, draw_angles(3000)])
        limit = rng.choice(["limit position 0 40", "limit speed -200 200"])
    assert "\nLift table\n" in check_table(design, limit, angles)


check_reported_tables()
check_broken_table()
for seed in range(6):
    check_drawn_table(random.Random(seed))
