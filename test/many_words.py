#!/usr/bin/env python3
# Checks that grouping doesn't swamp the rest of the work, when a survey has thousands of words.
#
# A survey's columns are run all at once, and then a few at a time, which finds the same lines but
# leaves little to group. Comparing the two keeps the machine's speed out of it.
import os
import random
import resource
import subprocess

rng = random.Random(1)
VILLAGES = [(rng.randrange(1000), rng.randrange(1000)) for _ in range(80)]


def cpu_seconds(columns):
    rows = ["village,x,y," + ",".join(f"thing{index}" for index in range(len(columns)))]
    rows += [f"V,{x},{y},{','.join(answers)}" for (x, y), answers in zip(VILLAGES, zip(*columns))]
    before = resource.getrusage(resource.RUSAGE_CHILDREN).ru_utime
    subprocess.run([os.environ["PROGRAM"], "-", "--no-maps"], input="\n".join(rows), text=True,
                   stdout=subprocess.DEVNULL, check=True)
    return resource.getrusage(resource.RUSAGE_CHILDREN).ru_utime - before


def check(draw_column, things):
    columns = [draw_column() for _ in range(things)]
    apart = sum(cpu_seconds(columns[start:start + 50]) for start in range(0, things, 50))
    together = cpu_seconds(columns)
    assert together < 3 * apart, f"{draw_column.__name__}: {together:.1f} s, but {apart:.1f} s apart"


def patches():
    """Six words, each used around a place of its own."""
    places = rng.sample(VILLAGES, 6)
    return [f"w{min(range(6), key=lambda i: (places[i][0] - x) ** 2 + (places[i][1] - y) ** 2)}"
            for x, y in VILLAGES]


def bundle():
    """Lines so close that most are alike, though they can't all be in one group."""
    slope, height = rng.gauss(0, 0.25), rng.gauss(500, 60)
    return ["north" if y > height + slope * (x - 500) else "south" for x, y in VILLAGES]


def scattered():
    """Words with no region, most of which get a line that cuts off a corner, or none."""
    return [f"w{rng.randrange(12)}" for _ in VILLAGES]


check(patches, 1300)
check(bundle, 4000)
check(scattered, 600)
