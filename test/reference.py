#!/usr/bin/env python3
"""Checks all that the built program prints for random designs against a plain reference.

The reference works another way: dense elimination, and Sturm's theorem for roots. A polynomial is
a list of Fractions in u, with the constant first.
"""
import os
import random
import re
import subprocess
from collections import Counter, namedtuple
from dataclasses import dataclass
from fractions import Fraction
from itertools import chain, combinations, product
from math import perm

QUANTITIES = ["position", "speed", "acceleration"]
LAST_PLACE = Fraction(1, 10**6)
NEAR = Fraction(1, 2000)  # An angle after "near" is rounded to three places.


def value(p, u):
    return sum(c * u**i for i, c in enumerate(p))


def rate(p, length=1):
    return [i * c / length for i, c in enumerate(p)][1:] or [Fraction(0)]


def divide(p, q):
    p, quotient = list(p), []
    while len(p) >= len(q):
        quotient.insert(0, p[-1] / q[-1])
        p = [a - quotient[0] * b for a, b in zip(p, [0] * (len(p) - len(q)) + q)][:-1]
    return quotient, trimmed(p)


def trimmed(p):
    return trimmed(p[:-1]) if p and p[-1] == 0 else p


def without_end_roots(p):
    """A polynomial that has p's sign between 0 and 1, and isn't zero at either."""
    p = trimmed(p)
    for end, factor in [(0, [0, 1]), (1, [1, -1])]:
        while p and value(p, end) == 0:
            p = divide(p, factor)[0]
    return p


def brackets(p):
    """In order, a pair of numbers around each root between 0 and 1. p isn't zero at either."""
    sturm = [trimmed(p), trimmed(rate(p))]
    while sturm[-1]:
        sturm.append([-c for c in divide(sturm[-2], sturm[-1])[1]])

    def changes(u):
        seen = [v > 0 for q in sturm if (v := value(q, u))]
        return sum(a != b for a, b in zip(seen, seen[1:]))

    def between(low, high):
        if (count := changes(low) - changes(high)) <= 1:
            return [(low, high)] * count
        middle = (low + high) / 2
        while value(p, middle) == 0:
            middle = (low + middle) / 2
        return between(low, middle) + between(middle, high)

    return between(Fraction(0), Fraction(1))


def signs(p):
    """The signs that p takes from 0 to 1, in order, with its zeros left out."""
    p = without_end_roots(p)
    return [1 if value(p, u) > 0 else -1 for u in chain([0], *brackets(p))] if p else []


def stays_within(curves, low, high):
    return all(
        -1 not in signs([p[0] - low] + p[1:]) and 1 not in signs([p[0] - high] + p[1:])
        for p in curves
    )


def gets_to(p, level, direction, low=0, high=1):
    """Whether p is at the level or beyond it, somewhere from u = low to u = high."""
    part = [Fraction(0)]
    for c in reversed(p):  # Puts low + (high - low) u in place of u.
        part = [a * low + b * (high - low) for a, b in zip(part + [0], [0] + part)]
        part[0] += c
    part = [direction * c for c in [part[0] - level] + part[1:]]
    return value(part, 0) >= 0 or value(part, 1) >= 0 or bool(brackets(part))


def gets_to_near(piece, p, level, direction, angle):
    """The same, at an angle on the piece that rounds to this one."""
    assert 0 <= angle < 360 and angle == round(angle, 3), angle
    for lap in [-360, 0, 360, 720]:
        low, high = [(angle + lap + off - piece.start) / piece.length for off in [-NEAR, NEAR]]
        if low <= 1 and high >= 0 and gets_to(p, level, direction, max(low, 0), min(high, 1)):
            return True
    return False


def eliminate(rows, pivots={}):
    """Returns the reduced rows, by their first columns."""
    for row in rows:
        for column, pivot in pivots.items():
            row = [a - row[column] * b for a, b in zip(row, pivot)] if row[column] else row
        first = next((i for i, a in enumerate(row) if a), None)
        if first is not None:
            row = [Fraction(a) / row[first] for a in row]
            pivots = {c: [a - p[first] * b for a, b in zip(p, row)] for c, p in pivots.items()}
            pivots[first] = row
    return pivots


def exactly(number):
    """Writes a number as a decimal if that ends, and otherwise as a ratio."""
    for places in range(number.denominator.bit_length()):
        if 10**places % number.denominator == 0:
            return decimal(number, places)
    return str(number)


def decimal(number, places):
    """Rounds to the nearest, with ties to even."""
    units = round(number * 10**places)
    whole, part = divmod(abs(units), 10**places)
    return "-" * (units < 0) + str(whole) + (f".{part:0{places}}" if places else "")


@dataclass(eq=False)
class Piece:
    start: Fraction
    length: Fraction
    kind: str
    stated_degree: int | None
    smoothness: int  # of the joint at its start

    def angle_at(self, u):
        return (self.start + self.length * u) % 360

    def name(self):
        return f"{self.kind} from {exactly(self.start)} to {exactly(self.angle_at(1) or 360)}"


Condition = namedtuple("Condition", "side angle order target")


class Design:
    """A random design. Most have just enough conditions, and some have too few or too many."""

    def __init__(self, rng):
        self.rng = rng
        count = rng.choice([1, 2, 2, 3, 3, 4, 4, 5, 6])
        starts = sorted({self.draw_angle() for _ in range(count)})
        if len(starts) == 1:
            starts = [Fraction(0)]  # The only way to write a whole turn is 0 360.
        self.pieces = []
        for start, end in zip(starts, starts[1:] + [starts[0] + 360]):
            kind = rng.choice(["hold", "move", "move", "move", "move"])
            degree = rng.choice([None, None, None, 0, 1, 2, 3, 3, 5, 6]) if kind == "move" else None
            smoothness = rng.choice([0, 0, 1, 1, 1, 2, 2, 2, 3, 4])
            self.pieces.append(Piece(start, end - start, kind, degree, smoothness))

        # The first few conditions may raise the degrees that aren't stated. The rest may not.
        self.conditions = [self.draw_condition() for _ in range(rng.choice([0, 0, 1, 2]))]
        self.degrees = self.degrees_with(self.conditions)
        self.size = sum(self.degrees) + len(self.degrees)
        pivots = eliminate(self.rows())
        wanted = self.size + rng.choice([0] * 12 + [-1, -3, 1, 1])
        for _ in range(200):
            condition = self.draw_condition()
            if len(pivots) >= wanted:
                break
            if self.degrees_with(self.conditions + [condition]) != self.degrees:
                continue
            more = eliminate(self.condition_rows(condition), pivots)
            if self.size not in more or rng.random() < (0.3 if wanted > self.size else 0.001):
                pivots = more
                self.conditions.append(condition)
        self.write()

    def draw_angle(self):
        parts = self.rng.choice([1, 1, 2, 3, 7, 10])
        on_grid = Fraction(self.rng.randrange(0, 360, 15))
        return self.rng.choice([on_grid, on_grid, Fraction(self.rng.randrange(360 * parts), parts)])

    def draw_condition(self):
        rng = self.rng
        angle = rng.choice([self.draw_angle(), rng.choice(self.pieces).start])
        order = rng.choice([0, 0, 0, 1, 1, 2])
        target = Fraction(rng.randint(-20, 20), rng.choice([1, 1, 3]) * 50**order)
        return Condition(rng.choice(["at", "at", "before", "after"]), angle, order, target)

    def write(self):
        """Writes the lines in any order, with each number in any of its forms."""
        rng = self.rng

        def number(value):
            return rng.choice([exactly, str])(value)

        def angle(value):
            return number(value or Fraction(rng.choice([0, 360])))

        usual = rng.choice([None, self.pieces[0].smoothness])
        lines = [("travel LOW HIGH", []), ("", []), ("# move 0 90", [])]  # with what each states
        usual_joints = []
        for i, piece in enumerate(self.pieces):
            span = f"{angle(piece.start)} {angle(piece.angle_at(1))}"
            degree = "" if piece.stated_degree is None else f" degree {piece.stated_degree}"
            text = f"{piece.kind} {span if piece.length < 360 else '0 360'}{degree}"
            lines.append((text, [("piece", i)]))
            if piece.smoothness != usual:
                lines.append((f"joint {angle(piece.start)} C{piece.smoothness}", [("joint", i)]))
            else:
                usual_joints.append(("joint", i))
        if usual is not None:
            lines.append((f"joints C{usual}", usual_joints))
        for side, place in dict.fromkeys((c.side, c.angle) for c in self.conditions):
            stated = [c for c in self.conditions if (c.side, c.angle) == (side, place)]
            targets = " ".join(f"{QUANTITIES[c.order]} {number(c.target)}" for c in stated)
            lines.append((f"{side} {angle(place)} {targets}", stated))
        rng.shuffle(lines)
        self.text = "\n".join(text for text, _ in lines)
        self.line_of = {each: line for line, (_, stated) in enumerate(lines, 1) for each in stated}

    def spots(self, side, angle):
        """Each piece that is at this angle, with its u there. The side after a joint comes first."""
        found = [
            (i, u)
            for lap in [0, 360] for i, piece in enumerate(self.pieces)
            if 0 <= (u := (angle + lap - piece.start) / piece.length) <= 1
            and (side, u) not in [("before", 0), ("after", 1)]
        ]
        return sorted(found, key=lambda spot: spot[1])

    def locate(self, angle):
        [spot] = self.spots("after", angle)
        return spot

    def joined(self, i):
        """The values that the joints at a piece's two ends keep continuous, as (u, order)."""
        ends = [self.pieces[i], self.pieces[(i + 1) % len(self.pieces)]]
        return {(u, order) for u, end in enumerate(ends) for order in range(end.smoothness + 1)}

    def degrees_with(self, conditions):
        values = [self.joined(i) for i in range(len(self.pieces))]
        for condition in conditions:
            for i, u in self.spots(condition.side, condition.angle):
                values[i].add((u, condition.order))
        return [
            0 if piece.kind == "hold"
            else len(named) - 1 if piece.stated_degree is None
            else piece.stated_degree
            for piece, named in zip(self.pieces, values)
        ]

    def row(self, piece, u, order):
        return [
            perm(power, order) * Fraction(u) ** (power - order) / self.pieces[i].length ** order
            if i == piece and power >= order else 0
            for i, degree in enumerate(self.degrees) for power in range(degree + 1)
        ]

    def joint_row(self, i, order):
        arriving, leaving = self.row((i - 1) % len(self.pieces), 1, order), self.row(i, 0, order)
        return [a - b for a, b in zip(arriving, leaving)] + [0]

    def condition_rows(self, condition):
        spots = self.spots(condition.side, condition.angle)
        return [self.row(i, u, condition.order) + [condition.target] for i, u in spots]

    def rows(self, left_out=()):
        """`left_out` has pairs of an angle and a derivative."""
        rows = [
            self.joint_row(i, order)
            for i, piece in enumerate(self.pieces) for order in range(piece.smoothness + 1)
            if (piece.start, order) not in left_out
        ]
        for condition in self.conditions:
            if (condition.angle, condition.order) not in left_out:
                rows += self.condition_rows(condition)
        return rows

    def solve(self):
        """Returns the reduced rows, and how many unknowns they leave free."""
        pivots = eliminate(self.rows())
        return pivots, sum(column not in pivots for column in range(self.size))

    def run(self, low, high):
        text = self.text.replace("LOW HIGH", f"{low} {high}")
        ended = subprocess.run([os.environ["PROGRAM"]], input=text, capture_output=True, text=True)
        assert ended.returncode == (0 if ended.stdout else 1), ended
        return ended


def check_report(design, lifts, report):
    pieces, turns, peaks, table = report.split("\n\n")
    for line, lift in zip(pieces.splitlines()[1:], lifts, strict=True):
        printed = [0] * len(lift)
        for term in line.split(" = ")[1].replace("- ", "+ -").split(" + "):
            number, has_u, power = term.partition(" u")
            printed[int(power[1:] or 1) if has_u else 0] = Fraction(number)
        assert printed == lift, line

    lengths = [piece.length for piece in design.pieces]
    speeds = list(map(rate, lifts, lengths))
    accelerations = list(map(rate, speeds, lengths))
    directions = [sign for speed in speeds for sign in signs(speed)]
    expected = [
        "top" if a > 0 else "bottom"
        for a, b in zip(directions, directions[1:] + directions[:1]) if a != b
    ]
    assert re.findall("top|bottom", turns) == expected, turns
    for kind, low, high, lift in re.findall(r"(\w+) between (\S+) and (\S+): lift about (\S+)", turns):
        piece, u = design.locate(Fraction(low))
        later = u + (Fraction(high) - Fraction(low)) / lengths[piece]
        sign = 1 if kind == "top" else -1
        assert sign * value(speeds[piece], u) > 0 > sign * value(speeds[piece], later), turns
        for _ in range(40):  # A steep lift changes by more than its last place across the bracket.
            middle = (u + later) / 2
            u, later = (middle, later) if sign * value(speeds[piece], middle) > 0 else (u, middle)
        assert abs(value(lifts[piece], u) - Fraction(lift)) <= LAST_PLACE, turns

    bounds = re.findall(r"at most (\S+), and reaches (\S+)", peaks)
    for curves, pair in zip([speeds, accelerations], bounds, strict=True):
        bound, reached = map(Fraction, pair)
        assert stays_within(curves, -bound, bound), peaks
        assert not stays_within(curves, LAST_PLACE - bound, bound - LAST_PLACE), peaks
        assert bound - 2 * LAST_PLACE <= reached <= bound, peaks
    jumps = any(value(speeds[i - 1], 1) != speed[0] for i, speed in enumerate(speeds))
    assert ("unbounded" in peaks) == jumps, peaks

    for line, angle in zip(table.splitlines()[2:], range(0, 360, 10), strict=True):
        piece, u = design.locate(angle)
        row = [round(value(curves[piece], u), 6) for curves in [lifts, speeds, accelerations]]
        assert list(map(Fraction, line.split())) == [angle] + row, line


def check_overshoots(design, lifts, travel, reasons):
    expected = [
        (i, direction, limit)
        for i, lift in enumerate(lifts) for direction, limit in zip([-1, 1], travel)
        if direction in signs([lift[0] - limit] + lift[1:])
    ]
    for reason, (i, direction, limit) in zip(reasons, expected, strict=True):
        piece, lift = design.pieces[i], lifts[i]
        named, *numbers = re.fullmatch(r"(.*), and reaches (\S+) near (\S+) degrees", reason).groups()
        what = f"the {piece.name()} goes {'above' if direction > 0 else 'below'} {exactly(limit)}"
        assert named == f"overshoot: line {design.line_of['piece', i]}: {what}", reason
        reached, angle = map(Fraction, numbers)
        assert direction * (reached - limit) > 0, reason
        assert gets_to_near(piece, lift, reached, direction, angle), reason
        slack = LAST_PLACE + LAST_PLACE / 1000  # for the rounding, and for the search
        assert not gets_to(lift, reached + direction * slack, direction), reason


def is_least_conflict(rows):
    """Whether the rows can't all hold, but could without any one of them."""
    size, count = len(rows[0]) - 1, len(rows)
    marked = [row + [int(i == j) for j in range(count)] for i, row in enumerate(rows)]
    # These are the sums of rows that have no unknowns left, with the weight of each row.
    sums = [row for column, row in eliminate(marked).items() if column >= size]
    return len(sums) == 1 and all(sums[0][size:])


def check_conflict(design, reason):
    """Returns the angles and derivatives that the conflict names."""
    heading, *entries = reason.split("\n  ")
    assert heading == "conflict: these can't all hold", reason
    assert entries == sorted(entries, key=lambda entry: int(re.search(r"\d+", entry)[0])), reason

    # For all that the design states: how it's named, and the row and pieces for each of its sides.
    stated, piece_names = {}, []
    for i, piece in enumerate(design.pieces):
        for order in range(piece.smoothness + 1):
            name = QUANTITIES[order] if order < 3 else f"derivative {order}"
            entry = f"line {design.line_of['joint', i]}: {name} is continuous at {exactly(piece.start)}"
            sides = [(design.joint_row(i, order), {(i - 1) % len(design.pieces), i})]
            stated[entry] = (piece.start, order), sides
        shape = "stays still" if piece.kind == "hold" else f"has degree {design.degrees[i]}"
        piece_names.append(f"line {design.line_of['piece', i]}: the {piece.name()} {shape}")
    for c in design.conditions:
        what = f"{QUANTITIES[c.order]} is {exactly(c.target)} {c.side} {exactly(c.angle)}"
        pieces = [{i} for i, _ in design.spots(c.side, c.angle)]
        sides = list(zip(design.condition_rows(c), pieces))
        stated[f"line {design.line_of[c]}: {what}"] = (c.angle, c.order), sides

    # The message doesn't say which side of a joint an `at` line stands for, so try each.
    named = Counter(entry for entry in entries if entry not in piece_names)
    listed = sorted(entry for entry in entries if entry in piece_names)
    for choice in product(*(combinations(stated[entry][1], n) for entry, n in named.items())):
        rows, pieces = zip(*chain(*choice))
        if listed == sorted(piece_names[i] for i in set(chain(*pieces))) and is_least_conflict(rows):
            return {stated[entry][0] for entry in named}
    raise AssertionError(reason)


def check_conflicts(design, reasons):
    """Each conflict is a real one, and there's none among the values that aren't named."""
    named = set().union(*(check_conflict(design, reason) for reason in reasons))
    assert design.size not in eliminate(design.rows(left_out=named)), reasons


def follow_advice(design, free, reason):
    """Adds the conditions that are named as missing, with any values."""
    heading, *entries = reason.split("\n  ")
    assert heading == f"missing: {free} condition{'s' * (free > 1)}, such as", reason
    assert len(entries) == free, reason
    needing_degrees = set()
    for entry in entries:
        side, angle, quantity = entry.split()[:3]
        target = Fraction(design.rng.randint(-20, 20))
        condition = Condition(side, Fraction(angle), QUANTITIES.index(quantity), target)
        assert 0 <= condition.angle < 360, reason
        design.conditions.append(condition)
        advice = {}
        for i, u in design.spots(side, condition.angle):
            piece = design.pieces[i]
            text = f"{side} {exactly(condition.angle)} {quantity} VALUE  # for the {piece.name()}"
            is_implied = piece.kind == "move" and piece.stated_degree is None
            if is_implied and (u, condition.order) not in design.joined(i):
                line = design.line_of["piece", i]
                text += f', with "degree {design.degrees[i]}" added to line {line}'
            advice[text] = i
        assert entry in advice, reason
        if "added to line" in entry:
            needing_degrees.add(advice[entry])

    for i in needing_degrees:
        design.pieces[i].stated_degree = design.degrees[i]
    assert design.degrees_with(design.conditions) == design.degrees, reason
    assert design.solve()[1] == 0, reason
    design.write()


def refusal(ended):
    assert ended.returncode == 1, ended
    heading, *reasons = re.split(r"\n(?! )", ended.stderr.removesuffix("\n"))
    assert heading == "cam: the design is refused", ended
    return reasons


def check(design):
    pivots, free = design.solve()
    conflicts = design.size in pivots
    if conflicts or free:
        reasons = refusal(design.run(0, 0))
        missing = reasons.pop() if free else None
        assert bool(reasons) == conflicts, reasons
        check_conflicts(design, reasons)
        if free:
            follow_advice(design, free, missing)
        if conflicts:
            return ["conflict"]
        assert design.size not in design.solve()[0], missing
        return ["missing"] + check(design)

    values = iter(pivots[column][-1] for column in range(design.size))
    lifts = [[next(values) for _ in range(degree + 1)] for degree in design.degrees]

    # The travel that a close look at the lift would suggest is too small if it turns in between.
    seen = [value(lift, Fraction(i, 64)) for lift in lifts for i in range(65)]
    outcomes = []
    for margin in [0, (max(seen) - min(seen)) / 10]:
        low, high = min(seen) - margin, max(seen) + margin
        ended = design.run(low, high)
        if stays_within(lifts, low, high):
            check_report(design, lifts, ended.stdout)
            outcomes.append("passed with room" if margin else "touched")
        else:
            check_overshoots(design, lifts, [low, high], refusal(ended))
            outcomes.append("overshoot")
    return outcomes


tally = Counter()
for seed in range(int(os.environ.get("DESIGNS", 120))):
    design = Design(random.Random(seed))
    try:
        tally.update(check(design))
    except Exception:
        print(f"seed {seed}:\n{design.text}")
        raise
print(dict(tally))
assert len(tally) == 5, "some outcome was never tried"
