"""Runs the built program against a limit on processor time, and has the designs that scripts share."""
import os
import resource
import subprocess
from math import ceil, pi, sin
from pathlib import Path

PUSHER = (Path(__file__).parents[2] / "examples/pusher.cam").read_text().replace("0 40", "-1 41")


def run(text, most_seconds, *options):
    """Returns what the program printed, and the seconds that it took."""
    def stop_when_late():
        resource.setrlimit(resource.RLIMIT_CPU, (ceil(most_seconds) + 1,) * 2)

    before = sum(os.times()[2:4])
    ended = subprocess.run(
        [os.environ["PROGRAM"], *options],
        input=text, capture_output=True, text=True, preexec_fn=stop_when_late,
    )
    seconds = sum(os.times()[2:4]) - before
    assert seconds <= most_seconds, f"this took over {most_seconds:.1f} seconds:\n{text[:2000]}"
    assert ended.returncode == (0 if ended.stdout else 1), ended
    return ended.stdout + ended.stderr, seconds


def cycloid_points(count):
    """Unevenly spaced points on the pusher's rise, as measured ones would be."""
    angles = [round(120 * i / (count + 1) + sin(i * i) / 2, 3) for i in range(1, count + 1)]
    lifts = [angle / 3 - 20 * sin(pi * angle / 60) / pi for angle in angles]
    return "".join(f"at {angle:.3f} position {lift:.6f}\n" for angle, lift in zip(angles, lifts))
