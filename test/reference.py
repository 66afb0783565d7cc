#!/usr/bin/env python3
"""Checks all that the built program prints for random designs against a plain reference.

The reference works another way (see algebra.py). Set DESIGNS to try more of them.
"""
import os
import random
import re
from collections import Counter
from fractions import Fraction
from itertools import chain, combinations, product

from algebra import eliminate, gets_to, is_least_conflict, rate, signs, stays_within, value
from designs import QUANTITIES, Condition, Design, exactly

LAST_PLACE = Fraction(1, 10**6)
NEAR = Fraction(1, 2000)  # An angle after "near" is rounded to three places.


def gets_to_near(piece, p, level, direction, angle):
    """The same, at an angle on the piece that rounds to this one."""
    assert 0 <= angle < 360 and angle == round(angle, 3), angle
    for lap in [-360, 0, 360, 720]:
        low, high = [(angle + lap + off - piece.start) / piece.length for off in [-NEAR, NEAR]]
        if low <= 1 and high >= 0 and gets_to(p, level, direction, max(low, 0), min(high, 1)):
            return True
    return False


def check_report(design, lifts, report):
    pieces, turns, peaks, table = report.split("\n\n")
    for line, lift in zip(pieces.splitlines()[1:], lifts, strict=True):
        printed = [0] * len(lift)
        for term in line.split(" = ")[1].replace("- ", "+ -").split(" + "):
            number, has_u, power = term.partition(" u")
            printed[int(power[1:] or 1) if has_u else 0] = Fraction(number)
        assert printed == lift, line

    lengths = [piece.length for piece in design.pieces]
    speeds = list(map(rate, lifts, lengths))
    accelerations = list(map(rate, speeds, lengths))
    directions = [sign for speed in speeds for sign in signs(speed)]
    expected = [
        "top" if a > 0 else "bottom"
        for a, b in zip(directions, directions[1:] + directions[:1]) if a != b
    ]
    assert re.findall("top|bottom", turns) == expected, turns
    for kind, low, high, lift in re.findall(r"(\w+) between (\S+) and (\S+): lift about (\S+)", turns):
        piece, u = design.locate(Fraction(low))
        later = u + (Fraction(high) - Fraction(low)) / lengths[piece]
        sign = 1 if kind == "top" else -1
        assert sign * value(speeds[piece], u) > 0 > sign * value(speeds[piece], later), turns
        for _ in range(40):  # A steep lift changes by more than its last place across the bracket.
            middle = (u + later) / 2
            u, later = (middle, later) if sign * value(speeds[piece], middle) > 0 else (u, middle)
        assert abs(value(lifts[piece], u) - Fraction(lift)) <= LAST_PLACE, turns

    bounds = re.findall(r"at most (\S+), and reaches (\S+)", peaks)
    for curves, pair in zip([speeds, accelerations], bounds, strict=True):
        bound, reached = map(Fraction, pair)
        assert stays_within(curves, -bound, bound), peaks
        assert not stays_within(curves, LAST_PLACE - bound, bound - LAST_PLACE), peaks
        assert bound - 2 * LAST_PLACE <= reached <= bound, peaks
    jumps = any(value(speeds[i - 1], 1) != speed[0] for i, speed in enumerate(speeds))
    assert ("unbounded" in peaks) == jumps, peaks

    for line, angle in zip(table.splitlines()[2:], range(0, 360, 10), strict=True):
        piece, u = design.locate(angle)
        row = [round(value(curves[piece], u), 6) for curves in [lifts, speeds, accelerations]]
        assert list(map(Fraction, line.split())) == [angle] + row, line


def check_overshoots(design, lifts, travel, reasons):
    expected = [
        (i, direction, limit)
        for i, lift in enumerate(lifts) for direction, limit in zip([-1, 1], travel)
        if direction in signs([lift[0] - limit] + lift[1:])
    ]
    for reason, (i, direction, limit) in zip(reasons, expected, strict=True):
        piece, lift = design.pieces[i], lifts[i]
        named, *numbers = re.fullmatch(r"(.*), and reaches (\S+) near (\S+) degrees", reason).groups()
        what = f"the {piece.name()} goes {'above' if direction > 0 else 'below'} {exactly(limit)}"
        assert named == f"overshoot: line {design.line_of['piece', i]}: {what}", reason
        reached, angle = map(Fraction, numbers)
        assert direction * (reached - limit) > 0, reason
        assert gets_to_near(piece, lift, reached, direction, angle), reason
        slack = LAST_PLACE + LAST_PLACE / 1000  # for the rounding, and for the search
        assert not gets_to(lift, reached + direction * slack, direction), reason


def check_conflict(design, reason):
    """Returns the angles and derivatives that the conflict names."""
    heading, *entries = reason.split("\n  ")
    assert heading == "conflict: these can't all hold", reason
    assert entries == sorted(entries, key=lambda entry: int(re.search(r"\d+", entry)[0])), reason

    # For all that the design states: how it's named, and the row and pieces for each of its sides.
    stated, piece_names = {}, []
    for i, piece in enumerate(design.pieces):
        for order in range(piece.smoothness + 1):
            name = QUANTITIES[order] if order < 3 else f"derivative {order}"
            entry = f"line {design.line_of['joint', i]}: {name} is continuous at {exactly(piece.start)}"
            sides = [(design.joint_row(i, order), {(i - 1) % len(design.pieces), i})]
            stated[entry] = (piece.start, order), sides
        shape = "stays still" if piece.kind == "hold" else f"has degree {design.degrees[i]}"
        piece_names.append(f"line {design.line_of['piece', i]}: the {piece.name()} {shape}")
    for c in design.conditions:
        what = f"{QUANTITIES[c.order]} is {exactly(c.target)} {c.side} {exactly(c.angle)}"
        pieces = [{i} for i, _ in design.spots(c.side, c.angle)]
        sides = list(zip(design.condition_rows(c), pieces))
        stated[f"line {design.line_of[c]}: {what}"] = (c.angle, c.order), sides

    # The message doesn't say which side of a joint an `at` line stands for, so try each.
    named = Counter(entry for entry in entries if entry not in piece_names)
    listed = sorted(entry for entry in entries if entry in piece_names)
    for choice in product(*(combinations(stated[entry][1], n) for entry, n in named.items())):
        rows, pieces = zip(*chain(*choice))
        if listed == sorted(piece_names[i] for i in set(chain(*pieces))) and is_least_conflict(rows):
            return {stated[entry][0] for entry in named}
    raise AssertionError(reason)


def check_conflicts(design, reasons):
    """Each conflict is a real one, and there's none among the values that aren't named."""
    named = set().union(*(check_conflict(design, reason) for reason in reasons))
    assert design.size not in eliminate(design.rows(left_out=named)), reasons


def follow_advice(design, free, reason):
    """Adds the conditions that are named as missing, with any values."""
    heading, *entries = reason.split("\n  ")
    assert heading == f"missing: {free} condition{'s' * (free > 1)}, such as", reason
    assert len(entries) == free, reason
    needing_degrees = set()
    for entry in entries:
        side, angle, quantity = entry.split()[:3]
        target = Fraction(design.rng.randint(-20, 20))
        condition = Condition(side, Fraction(angle), QUANTITIES.index(quantity), target)
        assert 0 <= condition.angle < 360, reason
        design.conditions.append(condition)
        advice = {}
        for i, u in design.spots(side, condition.angle):
            piece = design.pieces[i]
            text = f"{side} {exactly(condition.angle)} {quantity} VALUE  # for the {piece.name()}"
            is_implied = piece.kind == "move" and piece.stated_degree is None
            if is_implied and (u, condition.order) not in design.joined(i):
                line = design.line_of["piece", i]
                text += f', with "degree {design.degrees[i]}" added to line {line}'
            advice[text] = i
        assert entry in advice, reason
        if "added to line" in entry:
            needing_degrees.add(advice[entry])

    for i in needing_degrees:
        design.pieces[i].stated_degree = design.degrees[i]
    assert design.degrees_with(design.conditions) == design.degrees, reason
    assert design.solve()[1] == 0, reason
    design.write()


def refusal(ended):
    assert ended.returncode == 1, ended
    heading, *reasons = re.split(r"\n(?! )", ended.stderr.removesuffix("\n"))
    assert heading == "cam: the design is refused", ended
    return reasons


def check(design):
    pivots, free = design.solve()
    conflicts = design.size in pivots
    if conflicts or free:
        reasons = refusal(design.run(0, 0))
        missing = reasons.pop() if free else None
        assert bool(reasons) == conflicts, reasons
        check_conflicts(design, reasons)
        if free:
            follow_advice(design, free, missing)
        if conflicts:
            return ["conflict"]
        assert design.size not in design.solve()[0], missing
        return ["missing"] + check(design)

    values = iter(pivots[column][-1] for column in range(design.size))
    lifts = [[next(values) for _ in range(degree + 1)] for degree in design.degrees]

    # The travel that a close look at the lift would suggest is too small if it turns in between.
    seen = [value(lift, Fraction(i, 64)) for lift in lifts for i in range(65)]
    outcomes = []
    for margin in [0, (max(seen) - min(seen)) / 10]:
        low, high = min(seen) - margin, max(seen) + margin
        ended = design.run(low, high)
        if stays_within(lifts, low, high):
            check_report(design, lifts, ended.stdout)
            outcomes.append("passed with room" if margin else "touched")
        else:
            check_overshoots(design, lifts, [low, high], refusal(ended))
            outcomes.append("overshoot")
    return outcomes


tally = Counter()
for seed in range(int(os.environ.get("DESIGNS", 120))):
    design = Design(random.Random(seed))
    try:
        tally.update(check(design))
    except Exception:
        print(f"seed {seed}:\n{design.text}")
        raise
print(dict(tally))
assert len(tally) == 5, "some outcome was never tried"
