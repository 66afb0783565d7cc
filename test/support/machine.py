"""A random rpm and limits for reference.py, with what README.md says they stand for."""
from collections import namedtuple
from fractions import Fraction

from .algebra import rate, restricted, signs, value
from .designs import QUANTITIES, exactly

NAMES = QUANTITIES + ["jerk"]

Limit = namedtuple("Limit", "line order low high start length")
Part = namedtuple("Part", "start length")


class Machine:
    def __init__(self, design, lifts):
        self.design, self.lifts = design, lifts
        rng = design.rng
        self.rpm = rng.choice([Fraction(90), Fraction(100, 3), Fraction(1, 800), Fraction(4001, 2)])
        self.lines, self.limits = [f"rpm {self.rpm}"], []
        for _ in range(rng.choice([0, 1, 1, 2, 3])):
            self.add_limit(rng)

    def add_limit(self, rng):
        design = self.design
        start, end = [
            rng.choice([design.draw_angle(), rng.choice(design.pieces).start]) for _ in range(2)
        ]
        angles = f" from {exactly(start)} to {end or rng.choice([0, 360])}" if start != end else ""
        line = design.text.count("\n") + 2 + len(self.lines)
        order = rng.choice([0, 1, 1, 2, 2, 3])
        limit = Limit(line, order, 0, 0, start, (end - start) % 360 or Fraction(360))

        # Its ends are near the values that are seen, so that many are touched or just missed.
        parts = self.covered(limit, self.rpm)
        seen = [value(p, Fraction(i, 16)) for _, p in parts for i in range(17)] + [0] * (order > 0)
        low, high = [
            Fraction(far) * rng.choice([0, Fraction(1, 2), Fraction(1, 10**4), 1, 1, 1, 1, 2, 2, 3])
            for far in [min(seen), max(seen)]
        ]
        self.limits.append(limit._replace(low=min(low, high), high=max(low, high)))
        self.lines.append(f"limit {NAMES[order]} {min(low, high)} {max(low, high)}{angles}")

    def curve(self, i, order, rpm):
        """A derivative by time, in seconds."""
        p, seconds = self.lifts[i], self.design.pieces[i].length / 360 * 60 / rpm
        for _ in range(order):
            p = rate(p, seconds)
        return p

    def jolts(self):
        """Each one's angle, and the lowest derivative that jumps there."""
        for i, piece in enumerate(self.design.pieces):
            for order in [1, 2]:
                if value(self.curve(i - 1, order, 1), 1) != value(self.curve(i, order, 1), 0):
                    yield piece.start, order
                    break

    def forbidden_jolts(self, limit):
        return [
            angle for angle, order in self.jolts()
            if order < limit.order and (angle - limit.start) % 360 <= limit.length
        ]

    def covered(self, limit, rpm):
        """Cuts each piece at the limit's ends, and keeps the cuts and the parts that are covered."""
        parts = []
        for i, piece in enumerate(self.design.pieces):
            ends = [limit.start, limit.start + limit.length]
            inner = {u for end in ends if (u := (end - piece.start) % 360 / piece.length) < 1}
            cuts = sorted({Fraction(0), Fraction(1)} | inner)
            for low, high in [*zip(cuts, cuts), *zip(cuts, cuts[1:])]:
                if (piece.angle_at((low + high) / 2) - limit.start) % 360 <= limit.length:
                    p = restricted(self.curve(i, limit.order, rpm), low, high)
                    parts.append((Part(piece.angle_at(low), (high - low) * piece.length), p))
        return parts

    def passed_ends(self, limit, rpm):
        parts = self.covered(limit, rpm)
        return [
            (direction, end) for direction, end in [(-1, limit.low), (1, limit.high)]
            if any(direction in signs([p[0] - end] + p[1:]) for _, p in parts)
        ]

    def passes(self, rpm):
        return not any(
            self.forbidden_jolts(limit) or self.passed_ends(limit, rpm) for limit in self.limits
        )
