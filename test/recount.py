#!/usr/bin/env python3
# Runs the built program, $PROGRAM, and recounts what it prints from the survey alone.
import os
import random
import re
import subprocess
from xml.etree import ElementTree

rng = random.Random(1)


def reported_exceptions(villages):
    """Takes (x, y, word) for each village. Checks that the list fits the line that's printed."""
    rows = "".join(f"V{i},{x},{y},{word}\n" for i, (x, y, word) in enumerate(villages))
    report = subprocess.run(
        [os.environ["PROGRAM"], "-", "--svg", "maps.svg"],
        input="village,x,y,thing\n" + rows, stdout=subprocess.PIPE, text=True, check=True,
    ).stdout
    ElementTree.parse("maps.svg")

    left, constant = re.search(r"Best line: (.*) = (-?\d+)\n", report).groups()
    factors = {"x": 0, "y": 0}
    for sign, digits, axis in re.findall(r"(- )?(\d*)([xy])", left):
        factors[axis] = int(digits or 1) * (-1 if sign else 1)
    heights = {
        f"V{i}": (factors["x"] * x + factors["y"] * y - int(constant), word)
        for i, (x, y, word) in enumerate(villages) if word
    }
    assert all(height != 0 for height, _ in heights.values()), report

    if only := re.search(r"every village on the side of (\w+)", report):
        assert len({height > 0 for height, _ in heights.values()}) == 1, report
        wrong = [name for name, (_, word) in heights.items() if word != only[1]]
    else:
        above = re.search(r"(\w+) where .* > ", report)[1]
        wrong = [name for name, (height, word) in heights.items() if (height > 0) != (word == above)]
    assert re.findall(r"(V\d+) .* says", report) == wrong, report
    assert ("No perfect straight division" in report) == bool(wrong), report
    return len(wrong)


def fewest_exceptions(villages):
    """Tries the line through every two positions, and every place to split the row that's on it."""
    answered = [village for village in villages if village[2]]
    fewest = min(sum(word == each for _, _, word in answered) for each in ("pail", "bucket"))
    positions = {(x, y) for x, y, _ in answered}
    for px, py in positions:
        for qx, qy in positions - {(px, py)}:
            dx, dy = qx - px, qy - py
            keys = [(dx * (y - py) - dy * (x - px), dx * (x - px) + dy * (y - py)) for x, y, _ in answered]
            wrong = sum((key > (0, 0)) != (word == "pail") for key, (_, _, word) in zip(keys, answered))
            mirrored = sum(((-side, along) > (0, 0)) != (word == "pail")
                           for (side, along), (_, _, word) in zip(keys, answered))
            fewest = min(fewest, wrong, len(answered) - wrong, mirrored, len(answered) - mirrored)
    return fewest


def village(reach, noise):
    x, y = rng.randint(-reach, reach), rng.randint(-reach, reach)
    word = "pail" if (3 * x > 2 * y) != (rng.random() < noise) else "bucket"
    return x, y, "" if rng.random() < 0.1 else word


for reach in (1, 3, 10, 1000, 10**18):
    for noise in (0, 0.1, 0.5):
        for _ in range(4):
            villages = [village(reach, noise) for _ in range(40)]
            assert reported_exceptions(villages) == fewest_exceptions(villages), villages

# A survey far larger than any atlas: the line that it was made from is one to beat.
large = [village(10**18, 0.05) for _ in range(10_000)]
planted = sum((3 * x > 2 * y) != (word == "pail") for x, y, word in large if word)
assert reported_exceptions(large) <= planted

# Every village is a corner of its hull.
assert reported_exceptions([(x, x * x, "pail" if x < 1500 else "bucket") for x in range(3000)]) == 0
