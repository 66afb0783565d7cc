"""Random designs for reference.py, with the equations that README.md says they stand for."""
import os
import subprocess
from collections import namedtuple
from dataclasses import dataclass
from fractions import Fraction
from functools import cache
from itertools import chain
from math import perm

from .algebra import eliminate

QUANTITIES = ["position", "speed", "acceleration"]


def exactly(number):
    """Writes a number as a decimal if that ends, and otherwise as a ratio."""
    for places in range(number.denominator.bit_length()):
        if 10**places % number.denominator == 0:
            return decimal(number, places)
    return str(number)


def decimal(number, places):
    """Rounds to the nearest, with ties to even."""
    units = round(number * 10**places)
    whole, part = divmod(abs(units), 10**places)
    return "-" * (units < 0) + str(whole) + (f".{part:0{places}}" if places else "")


def powers_at(u, order, degree):
    """This derivative at u, of each power of u up to the degree."""
    return [
        perm(power, order) * Fraction(u) ** (power - order) if power >= order else 0
        for power in range(degree + 1)
    ]


@cache
def lowest_degree(values):
    """The lowest at which a polynomial can meet every choice of these values, each (u, order)."""
    degree = len(values) - 1
    while len(eliminate([powers_at(u, order, degree) for u, order in values])) < len(values):
        degree += 1
    return degree


@dataclass(eq=False)
class Piece:
    start: Fraction
    length: Fraction
    kind: str
    stated_degree: int | None
    smoothness: int  # of the joint at its start
    original: int | None = None  # the index of the move that it mirrors

    def angle_at(self, u):
        return (self.start + self.length * u) % 360

    def name(self):
        return f"{self.kind} from {exactly(self.start)} to {exactly(self.angle_at(1) or 360)}"


Condition = namedtuple("Condition", "side angle order target")


class Design:
    """A random design. Most have just enough conditions, and some have too few or too many."""

    def __init__(self, rng, has_mirrors, unit):
        self.rng, self.unit = rng, unit
        count = rng.choice([1, 2, 2, 3, 3, 4, 4, 5, 6])
        starts = sorted({self.draw_angle() for _ in range(count)})
        if len(starts) == 1:
            starts = [Fraction(0)]  # The only way to write a whole turn is 0 360.
        self.pieces = []
        for start, end in zip(starts, starts[1:] + [starts[0] + 360]):
            kind = rng.choice(["hold", "move", "move", "move", "move"])
            degree = rng.choice([None, None, None, 0, 1, 2, 3, 3, 5, 6]) if kind == "move" else None
            smoothness = rng.choice([0, 0, 1, 1, 1, 2, 2, 2, 3, 4])
            self.pieces.append(Piece(start, end - start, kind, degree, smoothness))
        if has_mirrors:
            self.add_mirrors()

        # The first few conditions may raise the degrees that aren't stated. The rest may not.
        self.conditions = [self.draw_condition() for _ in range(rng.choice([0, 0, 1, 2]))]
        if is_symmetric := rng.random() < 0.2:
            self.add_symmetric_move()
        self.degrees = self.degrees_with(self.conditions)
        self.size = sum(self.degrees) + len(self.degrees)
        pivots = eliminate(self.rows())
        wanted = self.size + rng.choice([0] * 12 + [-1, -3, 1, 1])
        is_left_open = is_symmetric and rng.random() < 0.7  # More conditions spoil the symmetry.
        for _ in range(0 if is_left_open else 200):
            condition = self.draw_condition()
            if len(pivots) >= wanted:
                break
            if self.degrees_with(self.conditions + [condition]) != self.degrees:
                continue
            more = eliminate(self.condition_rows(condition), pivots)
            if self.size not in more or rng.random() < (0.3 if wanted > self.size else 0.001):
                pivots = more
                self.conditions.append(condition)
        self.write()

        step = rng.choice([Fraction(15), Fraction(360), Fraction(500), 5 + self.draw_angle() / 4])
        options = {"--step": step, "--places": rng.choice([0, 1, 2, 3, 9, 20])}
        self.options = {name: choice for name, choice in options.items() if rng.random() < 0.7}

    def draw_angle(self):
        parts = self.rng.choice([1, 1, 2, 3, 7, 10])
        on_grid = Fraction(self.rng.randrange(0, 360, 15))
        return self.rng.choice([on_grid, on_grid, Fraction(self.rng.randrange(360 * parts), parts)])

    def draw_condition(self):
        rng = self.rng
        angle = rng.choice([self.draw_angle(), rng.choice(self.pieces).start])
        order = rng.choice([0, 0, 0, 1, 1, 2])
        target = Fraction(rng.randint(-20, 20), rng.choice([1, 1, 3]) * 50**order) * self.unit
        return Condition(rng.choice(["at", "at", "before", "after"]), angle, order, target)

    def add_mirrors(self):
        """One piece becomes a mirror, if there are two, and others may."""
        rng = self.rng
        first, *rest = rng.sample(range(len(self.pieces)), len(self.pieces))
        self.pieces[first].kind = "move"
        moves = [first]
        for i in rest:
            piece = self.pieces[i]
            if i == rest[-1] or rng.random() < 0.25:
                piece.kind, piece.stated_degree, piece.original = "move", None, rng.choice(moves)
            elif piece.kind == "move":
                moves.append(i)

    def add_symmetric_move(self):
        """Its values mirror each other, so it often needs more coefficients than it has values."""
        rng = self.rng
        i = rng.randrange(len(self.pieces))
        piece = self.pieces[i]
        piece.kind, piece.stated_degree = "move", None
        piece.smoothness = self.pieces[(i + 1) % len(self.pieces)].smoothness
        for u in rng.choices([Fraction(1, 2), Fraction(1, 2), Fraction(1, 3)], k=rng.randint(1, 2)):
            drawn = self.draw_condition()._replace(order=rng.choice([0, 1, 1, 2]))
            self.conditions += [drawn._replace(angle=piece.angle_at(at)) for at in {u, 1 - u}]
        self.conditions = list(dict.fromkeys(self.conditions))

    def write(self):
        """Writes the lines in any order, with each number in any of its forms."""
        rng = self.rng

        def number(value):
            return rng.choice([exactly, str])(value)

        def angle(value):
            return number(value or Fraction(rng.choice([0, 360])))

        usual = rng.choice([None, self.pieces[0].smoothness])
        lines = [("travel LOW HIGH", []), ("", []), ("# move 0 90", [])]  # with what each states
        usual_joints = []
        for i, piece in enumerate(self.pieces):
            span = f"{angle(piece.start)} {angle(piece.angle_at(1))}"
            text = f"{piece.kind} {span if piece.length < 360 else '0 360'}"
            if piece.stated_degree is not None:
                text += f" degree {piece.stated_degree}"
            if piece.original is not None:
                text += f" mirror {angle(self.pieces[piece.original].start)}"
            lines.append((text, [("piece", i)]))
            if piece.smoothness != usual:
                lines.append((f"joint {angle(piece.start)} C{piece.smoothness}", [("joint", i)]))
            else:
                usual_joints.append(("joint", i))
        if usual is not None:
            lines.append((f"joints C{usual}", usual_joints))
        for side, place in dict.fromkeys((c.side, c.angle) for c in self.conditions):
            stated = [c for c in self.conditions if (c.side, c.angle) == (side, place)]
            targets = " ".join(f"{QUANTITIES[c.order]} {number(c.target)}" for c in stated)
            lines.append((f"{side} {angle(place)} {targets}", stated))
        rng.shuffle(lines)
        self.text = "\n".join(text for text, _ in lines)
        self.line_of = {each: line for line, (_, stated) in enumerate(lines, 1) for each in stated}

    def spots(self, side, angle):
        """Each piece at this angle, with its u there. The side after a joint comes first."""
        found = [
            (i, u)
            for lap in [0, 360] for i, piece in enumerate(self.pieces)
            if 0 <= (u := (angle + lap - piece.start) / piece.length) <= 1
            and (side, u) not in [("before", 0), ("after", 1)]
        ]
        return sorted(found, key=lambda spot: spot[1])

    def locate(self, angle):
        [spot] = self.spots("after", angle)
        return spot

    def joined(self, i):
        """The values that the joints at a piece's two ends keep continuous, as (u, order)."""
        ends = [self.pieces[i], self.pieces[(i + 1) % len(self.pieces)]]
        return {(u, order) for u, end in enumerate(ends) for order in range(end.smoothness + 1)}

    def degrees_with(self, conditions):
        values = [self.joined(i) for i in range(len(self.pieces))]
        for condition in conditions:
            for i, u in self.spots(condition.side, condition.angle):
                values[i].add((u, condition.order))
        for i, original in self.mirrors():
            values[original] |= {(1 - u, order) for u, order in values[i]}
        degrees = [
            0 if piece.kind == "hold"
            else lowest_degree(frozenset(named)) if piece.stated_degree is None
            else piece.stated_degree
            for piece, named in zip(self.pieces, values)
        ]
        for i, original in self.mirrors():
            degrees[i] = degrees[original]
        return degrees

    def mirrors(self):
        """The index of each mirror, and of its move."""
        return [(i, p.original) for i, p in enumerate(self.pieces) if p.original is not None]

    def row(self, piece, u, order):
        return [
            perm(power, order) * Fraction(u) ** (power - order) / self.pieces[i].length ** order
            if i == piece and power >= order else 0
            for i, degree in enumerate(self.degrees) for power in range(degree + 1)
        ]

    def joint_row(self, i, order):
        arriving, leaving = self.row((i - 1) % len(self.pieces), 1, order), self.row(i, 0, order)
        return [a - b for a, b in zip(arriving, leaving)] + [0]

    def mirror_rows(self):
        """A mirror has coefficients of its own here, and agrees with its move at a u for each."""
        return [
            [a - b for a, b in zip(self.row(i, u, 0), self.row(original, 1 - u, 0))] + [0]
            for i, original in self.mirrors() for u in range(self.degrees[i] + 1)
        ]

    def condition_rows(self, condition):
        spots = self.spots(condition.side, condition.angle)
        return [self.row(i, u, condition.order) + [condition.target] for i, u in spots]

    def rows(self, left_out=()):
        """`left_out` has pairs of an angle and a derivative."""
        rows = self.mirror_rows() + [
            self.joint_row(i, order)
            for i, piece in enumerate(self.pieces) for order in range(piece.smoothness + 1)
            if (piece.start, order) not in left_out
        ]
        for condition in self.conditions:
            if (condition.angle, condition.order) not in left_out:
                rows += self.condition_rows(condition)
        return rows

    def solve(self):
        """Returns the reduced rows, and how many unknowns they leave free."""
        pivots = eliminate(self.rows())
        return pivots, sum(column not in pivots for column in range(self.size))

    def run(self, low, high, more_lines=()):
        text = "\n".join([self.text.replace("LOW HIGH", f"{low} {high}"), *more_lines])
        command = [os.environ["PROGRAM"], *map(str, chain(*self.options.items()))]
        ended = subprocess.run(command, input=text, capture_output=True, text=True)
        assert ended.returncode == (0 if ended.stdout else 1), ended
        return ended
