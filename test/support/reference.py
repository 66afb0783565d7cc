"""Checks all that the built program prints for random designs against a plain reference.

The reference works another way (see algebra.py). The scripts that call `check_designs` choose what
kind of designs to draw. Set DESIGNS to try more of them.
"""
import os
import random
import re
from collections import Counter
from fractions import Fraction
from itertools import chain, combinations, product
from math import ceil

from .algebra import (
    brackets, eliminate, gets_to, is_least_conflict, rate, remainder, signs, stays_within, tops,
    value, without_end_roots,
)
from .designs import QUANTITIES, Condition, Design, decimal, exactly
from .machine import NAMES, Machine

REACHES = r"reaches (\S+) near (\S+) degrees"
NEAR = Fraction(1, 2000)  # An angle after "near" is rounded to three places.


def gets_to_near(piece, p, level, direction, angle):
    """Whether p is at the level or beyond it, at an angle on the piece that rounds to this one."""
    assert 0 <= angle < 360 and angle == round(angle, 3), angle
    for lap in [-360, 0, 360, 720]:
        if piece.length == 0:  # A limit may cover just one end of a piece.
            if abs(angle + lap - piece.start) <= NEAR and gets_to(p, level, direction):
                return True
            continue
        low, high = [(angle + lap + off - piece.start) / piece.length for off in [-NEAR, NEAR]]
        if low <= 1 and high >= 0 and gets_to(p, level, direction, max(low, 0), min(high, 1)):
            return True
    return False


def check_own_angle(parts, directions, places, angle, line):
    """The angle is that of the farthest peak, or of one that's too close to it to matter."""
    turns, ends = [], []  # Each has a height, and the angle and length of the flat that has it.
    for (part, p), direction in product(parts, directions):
        p = [direction * c for c in p]
        for u in tops(p, Fraction(1, 10**30)):
            turns += [(value(p, u), part.start + part.length * u, 0)]
        ends += [(value(p, 0), part.start, 0 if any(p[1:]) else part.length)]
        ends += [(value(p, 1), part.start + part.length, 0)]
    top = max(height for height, _, _ in turns + ends)
    tie = min(Fraction(1, 10 ** (places + 3)), abs(top) / 10**9)
    error = max(abs(c) for _, p in parts for c in p) / Fraction(10**55)  # in a turn's height

    # An end that's any lower than the top may only be on the way up to it.
    peaks = [each for each in turns if each[0] + tie + error >= top]
    peaks += [each for each in ends if each[0] == top]
    slack = NEAR + Fraction(1, 10**6)
    assert any((angle + slack - start) % 360 <= flat + 2 * slack for _, start, flat in peaks), line


def check_pieces(design, lifts, lines):
    for line, piece, lift in zip(lines, design.pieces, lifts, strict=True):
        powers = ["", " u"] + [f" u^{power}" for power in range(2, len(lift))]
        terms = [f"{number}{power}" for number, power in zip(lift, powers) if number]
        assert line == f"{piece.name()}: lift = {' + '.join(terms).replace('+ -', '- ') or 0}", line


def check_inner_turn(piece, lift, bracket, places, line):
    slope, last_place = without_end_roots(rate(lift)), Fraction(1, 10**places)
    low, high = bracket
    rising = value(slope, low) > 0
    kind = "top" if rising else "bottom"
    if exact := re.fullmatch(rf"{kind} at (\S+): lift (\S+)", line):
        angle, height = map(Fraction, exact.groups())
        u = (angle - piece.start) % 360 / piece.length
        assert 0 <= angle < 360 and low < u < high, line
        assert value(slope, u) == 0 and value(lift, u) == height, line
        return

    # A steep lift changes by more than its last place between the two angles, so close in on it.
    while (high - low) * (piece.length + sum(map(abs, rate(lift)))) > last_place / 10**12:
        middle = (low + high) / 2
        low, high = (middle, high) if (value(slope, middle) > 0) == rising else (low, middle)
    below = piece.angle_at(low) // last_place * last_place
    named, height = line.split(": lift about ")
    angles = f"{decimal(below, places)} and {decimal(below + last_place, places)}"
    assert named == f"{kind} between {angles}", line
    for angle in [below, below + last_place]:  # A turn at either should have been named exactly.
        u = (angle - piece.start) % 360 / piece.length
        assert not (bracket[0] < u < bracket[1] and value(slope, u) == 0), line
    errors = [-last_place / 1000, last_place / 1000]
    assert height in [decimal(value(lift, low) + error, places) for error in errors], line


def check_turns(design, lifts, places, lines):
    moving = [i for i, lift in enumerate(lifts) if signs(rate(lift))]
    if not moving:
        assert lines == ["none, since the pusher never moves"], lines
        return

    lines = iter(lines)
    for i, later in zip(moving, moving[1:] + moving[:1]):
        piece, lift = design.pieces[i], lifts[i]
        slope = without_end_roots(rate(lift))
        for low, high in brackets(slope):
            if value(slope, low) * value(slope, high) < 0:
                check_inner_turn(piece, lift, (low, high), places, next(lines))
        if (direction := signs(slope)[-1]) != signs(rate(lifts[later]))[0]:
            stops, goes = piece.angle_at(1), design.pieces[later].start
            place = f"from {exactly(stops)} to {exactly(goes or 360)}"
            if stops == goes:
                place = f"at {exactly(stops)}"
            kind, line = "top" if direction > 0 else "bottom", next(lines)
            assert line == f"{kind} {place}: lift {exactly(value(lift, 1))}", line
    assert list(lines) == []


def check_peak(design, curves, places, label, line):
    last_place = Fraction(1, 10**places)
    named, *numbers = re.fullmatch(rf"(.*): at most (\S+), and {REACHES}", line).groups()
    bound, reached, angle = map(Fraction, numbers)
    assert [named, *numbers[:2]] == [label, decimal(bound, places), decimal(reached, places)], line
    assert stays_within(curves, -bound, bound), line
    assert not stays_within(curves, last_place - bound, bound - last_place), line
    assert bound - 2 * last_place <= reached <= bound, line
    assert any(
        gets_to_near(piece, curve, direction * reached, direction, angle)
        for piece, curve in zip(design.pieces, curves) for direction in [-1, 1]
    ), line
    check_own_angle(list(zip(design.pieces, curves)), [-1, 1], places, angle, line)


def check_peaks(design, speeds, accelerations, places, lines):
    jumps = [
        exactly(piece.start) for i, piece in enumerate(design.pieces)
        if value(speeds[i - 1], 1) != value(speeds[i], 0)
    ]
    label = "acceleration per degree^2"
    if jumps:
        expected = f"{label}: unbounded, since the speed jumps at {', '.join(jumps)}"
        assert lines.pop(1) == expected, expected
        label = "between the jumps"
    speed, acceleration = lines
    check_peak(design, speeds, places, "speed per degree", speed)
    check_peak(design, accelerations, places, label, acceleration)


def check_table(design, columns, step, places, lines):
    assert lines[0].split() == ["angle", "lift", "speed", "acceleration"], lines[0]
    for line, count in zip(lines[1:], range(ceil(360 / step)), strict=True):
        piece, u = design.locate(count * step)
        row = [decimal(value(curves[piece], u), places) for curves in columns]
        assert line.split() == [exactly(count * step)] + row, line


def check_report(design, lifts, report):
    step, places = design.options.get("--step", Fraction(10)), design.options.get("--places", 6)
    pieces, turns, peaks, table = [
        [line.strip() for line in section.splitlines()[1:]] for section in report.split("\n\n")
    ]
    lengths = [piece.length for piece in design.pieces]
    speeds = list(map(rate, lifts, lengths))
    accelerations = list(map(rate, speeds, lengths))
    check_pieces(design, lifts, pieces)
    check_turns(design, lifts, places, turns)
    check_peaks(design, speeds, accelerations, places, peaks)
    check_table(design, [lifts, speeds, accelerations], step, places, table)


def check_overshoots(design, lifts, travel, reasons):
    expected = [
        (i, direction, limit)
        for i, lift in enumerate(lifts) for direction, limit in zip([-1, 1], travel)
        if direction in signs([lift[0] - limit] + lift[1:])
    ]
    for reason, (i, direction, limit) in zip(reasons, expected, strict=True):
        piece, lift = design.pieces[i], lifts[i]
        named, *numbers = re.fullmatch(f"(.*), and {REACHES}", reason).groups()
        what = f"the {piece.name()} goes {'above' if direction > 0 else 'below'} {exactly(limit)}"
        assert named == f"overshoot: line {design.line_of['piece', i]}: {what}", reason
        reached, angle = map(Fraction, numbers)
        assert direction * (reached - limit) > 0, reason
        assert gets_to_near(piece, lift, reached, direction, angle), reason
        slack = Fraction(1, 10**6) + Fraction(1, 10**9)  # for the rounding, and for the search
        assert not gets_to(lift, reached + direction * slack, direction), reason
        check_own_angle([(piece, lift)], [direction], 6, angle, reason)


def check_highest_rpm(machine, line):
    written = re.fullmatch(r"it passes at up to (\d+\.\d{3,}) rpm", line)[1]
    rpm, places = Fraction(written), len(written.split(".")[1])
    assert rpm > 0 and (places == 3 or rpm < Fraction(1, 10 ** (places // 2))), line
    assert machine.passes(rpm) and not machine.passes(rpm + Fraction(1, 10**places)), line


def check_running(machine, places, lines):
    design, last_place = machine.design, Fraction(1, 10**places)
    lines = iter(lines)
    assert next(lines) == f"At {exactly(machine.rpm)} rpm, per second"
    for i, piece in enumerate(design.pieces):
        if piece.kind == "hold":
            continue
        assert next(lines) == f"  {piece.name()}"
        for order in [1, 2, 3]:
            line, curves = next(lines), [machine.curve(i, order, machine.rpm)]
            low, high = map(Fraction, line.split()[1::2])
            assert line == f"    {NAMES[order]}: {decimal(low, places)} to {decimal(high, places)}"
            assert stays_within(curves, low, high), line
            assert not stays_within(curves, low + last_place, high), line
            assert not stays_within(curves, low, high - last_place), line
    for angle, order in machine.jolts():
        assert next(lines) == f"  jolt at {exactly(angle)}: the {NAMES[order]} jumps"
    [last] = lines
    if machine.passes(Fraction(10**60)):
        assert last == "  it passes at any rpm", last
    else:
        check_highest_rpm(machine, last[2:])


def check_broken_limits(machine, reasons):
    """Returns the reasons that follow the limits'."""
    reasons = iter(reasons)
    for limit in machine.limits:
        opening = f"limit: line {limit.line}: the {NAMES[limit.order]}"
        if jolts := machine.forbidden_jolts(limit):
            assert next(reasons) == f"{opening} is unbounded at {', '.join(map(exactly, jolts))}"
            continue
        parts = machine.covered(limit, machine.rpm)
        for direction, end in machine.passed_ends(limit, machine.rpm):
            reason = next(reasons)
            named, *numbers = re.fullmatch(f"(.*), and {REACHES}", reason).groups()
            passing = "above" if direction > 0 else "below"
            assert named == f"{opening} goes {passing} {exactly(end)}", reason
            reached, angle = map(Fraction, numbers)
            assert direction * (reached - end) > 0, reason
            assert any(gets_to_near(part, p, reached, direction, angle) for part, p in parts), reason
            beyond = reached + direction * (Fraction(1, 10**6) + Fraction(1, 10**9))
            assert not any(gets_to(p, beyond, direction) for _, p in parts), reason
            check_own_angle(parts, [direction], 6, angle, reason)
    return list(reasons)


def check_machine(design, lifts, travel, plain):
    """Adds an rpm and limits to a design, for which the program printed `plain` without them."""
    machine = Machine(design, lifts)
    ended = design.run(*travel, machine.lines)
    if plain.returncode == 0 and machine.passes(machine.rpm):
        *before, running, table = ended.stdout.split("\n\n")
        assert "\n\n".join(before + [table]) == plain.stdout, ended
        check_running(machine, design.options.get("--places", 6), running.splitlines())
        return "within limits"

    overshoots, reasons = refusal(plain) if plain.returncode else [], refusal(ended)
    assert reasons[: len(overshoots)] == overshoots, ended
    rest = check_broken_limits(machine, reasons[len(overshoots) :])
    if overshoots or not machine.passes(Fraction(1, 10**30)):
        assert rest == [], ended
        return "never passes"
    [last] = rest
    check_highest_rpm(machine, last)
    return "too fast"


def check_conflict(design, reason):
    """Returns the angles and derivatives that the conflict names."""
    heading, *entries = reason.split("\n  ")
    assert heading == "conflict: these can't all hold", reason
    assert entries == sorted(entries, key=lambda entry: int(re.search(r"\d+", entry)[0])), reason

    # For all that the design states: how it's named, and the row and pieces for each of its sides.
    stated, piece_names = {}, []
    for i, piece in enumerate(design.pieces):
        for order in range(piece.smoothness + 1):
            name = QUANTITIES[order] if order < 3 else f"derivative {order}"
            what = f"{name} is continuous at {exactly(piece.start)}"
            sides = [(design.joint_row(i, order), {(i - 1) % len(design.pieces), i})]
            stated[f"line {design.line_of['joint', i]}: {what}"] = (piece.start, order), sides
        shape = "stays still" if piece.kind == "hold" else f"has degree {design.degrees[i]}"
        if piece.original is not None:
            shape = f"mirrors the {design.pieces[piece.original].name()}"
        piece_names.append(f"line {design.line_of['piece', i]}: the {piece.name()} {shape}")
    for c in design.conditions:
        what = f"{QUANTITIES[c.order]} is {exactly(c.target)} {c.side} {exactly(c.angle)}"
        pieces = [{i} for i, _ in design.spots(c.side, c.angle)]
        sides = list(zip(design.condition_rows(c), pieces))
        stated[f"line {design.line_of[c]}: {what}"] = (c.angle, c.order), sides

    # The message doesn't say which side of a joint an `at` line stands for, so try each.
    named = Counter(entry for entry in entries if entry not in piece_names)
    listed = sorted(entry for entry in entries if entry in piece_names)
    mirroring = eliminate(design.mirror_rows())
    for choice in product(*(combinations(stated[entry][1], n) for entry, n in named.items())):
        rows, pieces = zip(*chain(*choice))
        involved = set(chain(*pieces))
        involved |= {original for i, original in design.mirrors() if i in involved}
        rows = [remainder(row, mirroring) for row in rows]
        if listed == sorted(piece_names[i] for i in involved) and is_least_conflict(rows):
            return {stated[entry][0] for entry in named}
    raise AssertionError(reason)


def check_conflicts(design, reasons):
    """Each conflict is a real one. Unless more are counted, the values not named have none."""
    named = set().union(*(check_conflict(design, reason) for reason in reasons[:5]))
    if reasons[5:]:
        [counted] = reasons[5:]
        assert re.fullmatch(r"and (1 more conflict|([2-9]|[1-9]\d+) more conflicts)", counted), reasons
    else:
        assert design.size not in eliminate(design.rows(left_out=named)), reasons


def follow_advice(design, free, reason):
    """Adds the conditions that are named as missing, with any values."""
    heading, *entries = reason.split("\n  ")
    assert heading == f"missing: {free} condition{'s' * (free > 1)}, such as", reason
    assert len(entries) == free, reason
    needing_degrees, mirrored = set(), {original for _, original in design.mirrors()}
    known = design.rows()  # with the conditions that are named for a mirrored move
    for entry in entries:
        side, angle, quantity = entry.split()[:3]
        target = Fraction(design.rng.randint(-20, 20)) * design.unit
        condition = Condition(side, Fraction(angle), QUANTITIES.index(quantity), target)
        assert 0 <= condition.angle < 360, reason
        design.conditions.append(condition)
        advice = {}
        for i, u in design.spots(side, condition.angle):
            piece = design.pieces[i]
            text = f"{side} {exactly(condition.angle)} {quantity} VALUE  # for the {piece.name()}"
            is_implied = piece.kind == "move" and piece.stated_degree is None
            if is_implied and (u, condition.order) not in design.joined(i):
                line = design.line_of["piece", i]
                text += f', with "degree {design.degrees[i]}" added to line {line}'
            advice[text] = i
        assert entry in advice and design.pieces[advice[entry]].original is None, reason
        if advice[entry] in mirrored:
            known += design.condition_rows(condition)
        if "added to line" in entry:
            needing_degrees.add(advice[entry])

    # Those leave nothing about such a move open.
    pivots = eliminate(known)
    for i in mirrored:
        for u in range(design.degrees[i] + 1):
            assert not any(remainder(design.row(i, u, 0) + [0], pivots)[:-1]), reason

    for i in needing_degrees:
        design.pieces[i].stated_degree = design.degrees[i]
    assert design.degrees_with(design.conditions) == design.degrees, reason
    assert design.solve()[1] == 0, reason
    design.write()


def refusal(ended):
    assert ended.returncode == 1, ended
    heading, *reasons = re.split(r"\n(?! )", ended.stderr.removesuffix("\n"))
    assert heading == "cam: the design is refused", ended
    return reasons


def check(design):
    pivots, free = design.solve()
    conflicts = design.size in pivots
    if conflicts or free:
        reasons = refusal(design.run(0, 0))
        missing = reasons.pop() if free else None
        assert bool(reasons) == conflicts, reasons
        check_conflicts(design, reasons)
        if free:
            follow_advice(design, free, missing)
        if conflicts:
            return ["conflict"]
        assert design.size not in design.solve()[0], missing
        return ["missing"] + check(design)

    values = iter(pivots[column][-1] for column in range(design.size))
    lifts = [[next(values) for _ in range(degree + 1)] for degree in design.degrees]

    # The travel that a close look at the lift would suggest is too small if it turns in between.
    seen = [value(lift, Fraction(i, 64)) for lift in lifts for i in range(65)]
    outcomes = []
    for margin in [0, (max(seen) - min(seen)) / 10]:
        low, high = min(seen) - margin, max(seen) + margin
        ended = design.run(low, high)
        if stays_within(lifts, low, high):
            check_report(design, lifts, ended.stdout)
            outcomes.append("passed with room" if margin else "touched")
        else:
            check_overshoots(design, lifts, [low, high], refusal(ended))
            outcomes.append("overshoot")
        outcomes.append(check_machine(design, lifts, [low, high], ended))
    return outcomes


def check_designs(count, has_mirrors, unit=1):
    tally = Counter()
    for seed in range(int(os.environ.get("DESIGNS", count))):
        design = Design(random.Random(seed), has_mirrors, unit)
        try:
            tally.update(check(design))
        except Exception:
            print(f"seed {seed}, with {design.options}:\n{design.text}")
            raise
    print(dict(tally))
    assert len(tally) == 8, "some outcome was never tried"
