#!/usr/bin/env python3
"""Checks all that the built program prints for random designs against a plain reference.

The reference works another way: dense elimination, and Sturm's theorem for roots. A polynomial is
a list of Fractions in u, with the constant first.
"""
import os
import random
import re
import subprocess
from collections import Counter
from fractions import Fraction
from math import perm

QUANTITIES = ["position", "speed", "acceleration"]
LAST_PLACE = Fraction(1, 10**6)


def value(p, u):
    return sum(c * u**i for i, c in enumerate(p))


def rate(p, length=1):
    return [i * c / length for i, c in enumerate(p)][1:] or [Fraction(0)]


def divide(p, q):
    p, quotient = list(p), []
    while len(p) >= len(q):
        quotient.insert(0, p[-1] / q[-1])
        p = [a - quotient[0] * b for a, b in zip(p, [0] * (len(p) - len(q)) + q)][:-1]
    return quotient, trimmed(p)


def trimmed(p):
    return trimmed(p[:-1]) if p and p[-1] == 0 else p


def signs(p):
    """The signs that p takes from 0 to 1, in order, with its zeros left out."""
    p = trimmed(p)
    if not p:
        return []
    for end, factor in [(0, [0, 1]), (1, [1, -1])]:
        while value(p, end) == 0:
            p = divide(p, factor)[0]
    chain = [p, trimmed(rate(p))]
    while chain[-1]:
        chain.append([-c for c in divide(chain[-2], chain[-1])[1]])

    def changes(u):
        seen = [v > 0 for q in chain if (v := value(q, u))]
        return sum(a != b for a, b in zip(seen, seen[1:]))

    def separators(low, high):
        if changes(low) - changes(high) <= 1:
            return [low, high]
        middle = (low + high) / 2
        while value(p, middle) == 0:
            middle = (low + middle) / 2
        return separators(low, middle) + separators(middle, high)

    return [1 if value(p, u) > 0 else -1 for u in separators(Fraction(0), Fraction(1))]


def stays_within(curves, low, high):
    return all(
        -1 not in signs([p[0] - low] + p[1:]) and 1 not in signs([p[0] - high] + p[1:])
        for p in curves
    )


def eliminate(rows, pivots={}):
    """Returns the reduced rows, by their first columns."""
    for row in rows:
        for column, pivot in pivots.items():
            row = [a - row[column] * b for a, b in zip(row, pivot)] if row[column] else row
        first = next((i for i, a in enumerate(row) if a), None)
        if first is not None:
            row = [Fraction(a) / row[first] for a in row]
            pivots = {c: [a - p[first] * b for a, b in zip(p, row)] for c, p in pivots.items()}
            pivots[first] = row
    return pivots


class Design:
    def __init__(self, rng):
        self.starts = sorted(rng.sample(range(0, 360, 15), rng.randint(2, 4)))
        ends = self.starts[1:] + self.starts[:1]
        self.lengths = [(end - start) % 360 for start, end in zip(self.starts, ends)]
        self.degrees = [rng.choice([0, 2, 3, 3, 5, 6]) for _ in self.starts]
        self.size = sum(self.degrees) + len(self.degrees)
        self.lines, rows = [], []
        for i, (start, end, degree) in enumerate(zip(self.starts, ends, self.degrees)):
            smoothness = rng.choice([0, 1, 1, 2, 2])
            piece = f"move {start} {end} degree {degree}" if degree else f"hold {start} {end}"
            self.lines += [piece, f"joint {start} C{smoothness}"]
            for order in range(smoothness + 1):
                arriving, leaving = self.row((i - 1) % len(ends), 1, order), self.row(i, 0, order)
                rows.append([a - b for a, b in zip(arriving, leaving)] + [0])

        wanted = self.size - (rng.random() < 0.1)
        self.pivots = eliminate(rows)
        while len(self.pivots) < wanted:
            angle, order = rng.randrange(0, 360, 5), rng.choice([0, 0, 0, 1, 2])
            target = Fraction(rng.randint(-20, 20), 50**order)
            row = self.row(*self.locate(angle), order) + [target]
            pivots = eliminate([row], self.pivots)
            if self.size not in pivots or self.size in self.pivots or rng.random() < 0.02:
                self.pivots = pivots
                self.lines.append(f"after {angle} {QUANTITIES[order]} {target}")

    def locate(self, angle):
        for i, (start, length) in enumerate(zip(self.starts, self.lengths)):
            if (angle - start) % 360 < length:
                return i, Fraction((angle - start) % 360) / length

    def row(self, piece, u, order):
        return [
            perm(power, order) * Fraction(u) ** (power - order) / self.lengths[i] ** order
            if i == piece and power >= order else 0
            for i, degree in enumerate(self.degrees) for power in range(degree + 1)
        ]

    def run(self, low, high):
        text = "\n".join(self.lines + [f"travel {low} {high}"])
        ended = subprocess.run([os.environ["PROGRAM"]], input=text, capture_output=True, text=True)
        assert ended.returncode == (0 if ended.stdout else 1), ended
        return ended


def check_report(design, lifts, report):
    pieces, turns, peaks, table = report.split("\n\n")
    for line, lift in zip(pieces.splitlines()[1:], lifts, strict=True):
        printed = [0] * len(lift)
        for term in line.split(" = ")[1].replace("- ", "+ -").split(" + "):
            number, has_u, power = term.partition(" u")
            printed[int(power[1:] or 1) if has_u else 0] = Fraction(number)
        assert printed == lift, line

    speeds = list(map(rate, lifts, design.lengths))
    accelerations = list(map(rate, speeds, design.lengths))
    directions = [sign for speed in speeds for sign in signs(speed)]
    expected = [
        "top" if a > 0 else "bottom"
        for a, b in zip(directions, directions[1:] + directions[:1]) if a != b
    ]
    assert re.findall("top|bottom", turns) == expected, turns
    for kind, low, high, lift in re.findall(r"(\w+) between (\S+) and (\S+): lift about (\S+)", turns):
        piece, u = design.locate(Fraction(low))
        later = u + (Fraction(high) - Fraction(low)) / design.lengths[piece]
        sign = 1 if kind == "top" else -1
        assert sign * value(speeds[piece], u) > 0 > sign * value(speeds[piece], later), turns
        for _ in range(40):  # A steep lift changes by more than its last place across the bracket.
            middle = (u + later) / 2
            u, later = (middle, later) if sign * value(speeds[piece], middle) > 0 else (u, middle)
        assert abs(value(lifts[piece], u) - Fraction(lift)) <= LAST_PLACE, turns

    bounds = re.findall(r"at most (\S+), and reaches (\S+)", peaks)
    for curves, pair in zip([speeds, accelerations], bounds, strict=True):
        bound, reached = map(Fraction, pair)
        assert stays_within(curves, -bound, bound), peaks
        assert not stays_within(curves, LAST_PLACE - bound, bound - LAST_PLACE), peaks
        assert bound - 2 * LAST_PLACE <= reached <= bound, peaks
    jumps = any(value(speeds[i - 1], 1) != speed[0] for i, speed in enumerate(speeds))
    assert ("unbounded" in peaks) == jumps, peaks

    for line, angle in zip(table.splitlines()[2:], range(0, 360, 10), strict=True):
        piece, u = design.locate(angle)
        row = [round(value(curves[piece], u), 6) for curves in [lifts, speeds, accelerations]]
        assert list(map(Fraction, line.split())) == [angle] + row, line


def check(design):
    pivots = design.pivots
    conflicts, free = design.size in pivots, design.size - sum(c < design.size for c in pivots)
    if conflicts or free:
        message = design.run(0, 0).stderr
        assert ("conflict:" in message) == conflicts, message
        assert re.findall(r"missing: (\d+)", message) == ([str(free)] if free else []), message
        assert message.count("VALUE") == free, message
        return ["conflict" if conflicts else "missing"]

    values = iter(pivots[column][-1] for column in range(design.size))
    lifts = [[next(values) for _ in range(degree + 1)] for degree in design.degrees]

    # The travel that a close look at the lift would suggest is too small if it turns in between.
    seen = [value(lift, Fraction(i, 64)) for lift in lifts for i in range(65)]
    outcomes = []
    for margin in [0, (max(seen) - min(seen)) / 10]:
        low, high = min(seen) - margin, max(seen) + margin
        ended = design.run(low, high)
        if stays_within(lifts, low, high):
            check_report(design, lifts, ended.stdout)
            outcomes.append("passed with room" if margin else "touched")
        else:
            assert ended.returncode == 1 and "overshoot:" in ended.stderr, ended
            outcomes.append("overshoot")
    return outcomes


tally = Counter()
for seed in range(int(os.environ.get("DESIGNS", 120))):
    design = Design(random.Random(seed))
    try:
        tally.update(check(design))
    except Exception:
        print("\n".join(design.lines))
        raise
print(dict(tally))
assert len(tally) == 5, "some outcome was never tried"
