#!/usr/bin/env python3
"""Times the built program on designs that a designer waits for, in seconds of processor time."""
import random
import re
import sys
from fractions import Fraction
from hashlib import sha256
from math import pi, sin

from support.algebra import value
from support.timing import PUSHER, cycloid_points, run


def check_measured_pusher():
    """Exact coefficients make these reports about 100 KB, so they're compared by their hashes."""
    for count, expected in [
        (29, "d3a15145859dea4663a940e05e81b92dac7c862cf208c926743e075f47c33dc7"),
        (35, "cfd5fae8d0859b431d75c67c7ceb750c1676410c0487cbd69a3bbd6ba454b6cb"),
    ]:
        report, _ = run(PUSHER + cycloid_points(count), 10, "--step", "30")
        assert sha256(report.encode()).hexdigest() == expected, report[-2000:]


def draw_measured(rng):
    """A move up and down through uneven points, and those points. It may touch its travel."""
    count, places, smoothness = rng.randint(24, 35), rng.choice([2, 3, 4]), rng.randint(0, 3)
    angles = [240 * (i + rng.uniform(-0.15, 0.15)) / (count + 1) for i in range(1, count + 1)]
    points = [
        (f"{angle:.{places}f}", f"{40 * sin(pi * round(angle, places) / 240) ** 4:.10f}")
        for angle in angles if abs(angle - 120) > 2
    ]
    lines = [
        f"travel -1 {rng.choice([40, 41])}",
        "move 0 240",
        *rng.choice([["hold 240 360"], ["hold 240 250", "move 250 350 mirror 0", "hold 350 360"]]),
        f"joints C{smoothness}",
        "at 0 position 0",
        "at 120 position 40 speed 0",
        "at 240 position 0",
        *(f"at {angle} position {lift}" for angle, lift in points),
        *rng.choice([[], ["rpm 90", "limit position -1 40 from 100.5 to 300"]]),
    ]
    return "\n".join(lines) + "\n", points


def check_drawn_moves():
    for seed in range(8):
        text, points = draw_measured(random.Random(seed))
        report, _ = run(text, 10)
        formula = re.search(r"move from 0 to 240: lift = (.*)", report)[1].replace("- ", "-")
        lift = [0] * 101
        for number, u, power in re.findall(r"(-?[\d/]+)( u)?(?:\^(\d+))?", formula):
            lift[int(power or bool(u))] = Fraction(number)
        for angle, position in points:
            assert value(lift, Fraction(angle) / 240) == Fraction(position), text
        assert "\n  top at 120: lift 40\n" in report, text


sys.set_int_max_str_digits(0)
check_measured_pusher()
check_drawn_moves()
