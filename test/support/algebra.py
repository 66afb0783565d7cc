"""Exact algebra for reference.py: dense elimination, and Sturm's theorem for roots.

A polynomial is a list of Fractions in u, with the constant first. A row is an equation's factors,
and then its total.
"""
from fractions import Fraction
from itertools import chain


def value(p, u):
    return sum(c * u**i for i, c in enumerate(p))


def rate(p, length=1):
    return [i * c / length for i, c in enumerate(p)][1:] or [Fraction(0)]


def divide(p, q):
    p, quotient = list(p), []
    while len(p) >= len(q):
        quotient.insert(0, p[-1] / q[-1])
        p = [a - quotient[0] * b for a, b in zip(p, [0] * (len(p) - len(q)) + q)][:-1]
    return quotient, trimmed(p)


def trimmed(p):
    return trimmed(p[:-1]) if p and p[-1] == 0 else p


def without_end_roots(p):
    """A polynomial that has p's sign between 0 and 1, and isn't zero at either."""
    p = trimmed(p)
    for end, factor in [(0, [0, 1]), (1, [1, -1])]:
        while p and value(p, end) == 0:
            p = divide(p, factor)[0]
    return p


def brackets(p):
    """In order, a pair of numbers around each root between 0 and 1. p isn't zero at either."""
    sturm = [trimmed(p), trimmed(rate(p))]
    while sturm[-1]:
        sturm.append([-c for c in divide(sturm[-2], sturm[-1])[1]])

    def changes(u):
        seen = [v > 0 for q in sturm if (v := value(q, u))]
        return sum(a != b for a, b in zip(seen, seen[1:]))

    def between(low, high):
        if (count := changes(low) - changes(high)) <= 1:
            return [(low, high)] * count
        middle = (low + high) / 2
        while value(p, middle) == 0:
            middle = (low + middle) / 2
        return between(low, middle) + between(middle, high)

    return between(Fraction(0), Fraction(1))


def signs(p):
    """The signs that p takes from 0 to 1, in order, with its zeros left out."""
    p = without_end_roots(p)
    return [1 if value(p, u) > 0 else -1 for u in chain([0], *brackets(p))] if p else []


def stays_within(curves, low, high):
    return all(
        -1 not in signs([p[0] - low] + p[1:]) and 1 not in signs([p[0] - high] + p[1:])
        for p in curves
    )


def restricted(p, low, high):
    """Puts low + (high - low) u in place of u."""
    part = [Fraction(0)]
    for c in reversed(p):
        part = [a * low + b * (high - low) for a, b in zip(part + [0], [0] + part)]
        part[0] += c
    return part


def gets_to(p, level, direction, low=0, high=1):
    """Whether p is at the level or beyond it, somewhere from u = low to u = high."""
    part = restricted(p, low, high)
    part = [direction * c for c in [part[0] - level] + part[1:]]
    return value(part, 0) >= 0 or value(part, 1) >= 0 or bool(brackets(part))


def tops(p, width):
    """Each u where p stops rising and starts to fall, to within this width."""
    slope = without_end_roots(rate(p))
    for low, high in brackets(slope) if slope else []:
        if value(slope, low) > 0 > value(slope, high):
            while high - low > width:
                middle = (low + high) / 2
                low, high = (middle, high) if value(slope, middle) > 0 else (low, middle)
            yield low


def remainder(row, pivots):
    """What's left of a row, once reduced rows have cleared their first columns from it."""
    for column, pivot in pivots.items():
        row = [a - row[column] * b for a, b in zip(row, pivot)] if row[column] else row
    return row


def eliminate(rows, pivots={}):
    """Returns the reduced rows, by their first columns."""
    for row in rows:
        row = remainder(row, pivots)
        first = next((i for i, a in enumerate(row) if a), None)
        if first is not None:
            row = [Fraction(a) / row[first] for a in row]
            pivots = {c: [a - p[first] * b for a, b in zip(p, row)] for c, p in pivots.items()}
            pivots[first] = row
    return pivots


def is_least_conflict(rows):
    """Whether the rows can't all hold, but could without any one of them."""
    size, count = len(rows[0]) - 1, len(rows)
    marked = [row + [int(i == j) for j in range(count)] for i, row in enumerate(rows)]
    # These are the sums of rows that have no unknowns left, with the weight of each row.
    sums = [row for column, row in eliminate(marked).items() if column >= size]
    return len(sums) == 1 and all(sums[0][size:])
