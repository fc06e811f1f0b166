# A slow, plain model of the program's rules, for recount.py. It never runs the program.
import re
from collections import Counter, namedtuple
from fractions import Fraction
from itertools import combinations

SILENT = ("", " ", "-", "?", "NA", "N/A", "n/a", "\u2013", "\u2014", "\u2212")

# The columns' headings. By code point, they sort in another order than by column, by a dictionary,
# by UTF-16 or by a boundary's whole title.
THINGS = ("stream", "\U0001d51e", "hay rick", "Yard", "\u00e9table", "hay", "\uff41", "child")

# `answers` has a cell for each thing, as it's written in the survey.
Village = namedtuple("Village", "x y answers")

# A row of a list. `thing` is an index, and the sides are lists of words.
Row = namedtuple("Row", "thing words against")

# `votes` has (x, y, counts for the first side) for each village that counts, and `sides` has whether
# the printed line gives it to the first side. Both are keyed by the village's row. `name` is the
# thing and its two labels, and `aside` is how many villages are set aside.
Boundary = namedtuple("Boundary", "name title equation votes sides exceptions aside")

# How often each kind of section was checked, so that none is left out by the luck of the draw.
seen = Counter()


# Who counts

def whole(cell):
    """A cell's words, without a list."""
    return set() if cell in SILENT else {cell}


def parted(cell):
    """A cell's words, with a list."""
    return set() if cell in SILENT else {part.strip() for part in cell.split("/")} - set(SILENT)


def stances(villages, row, words_in):
    """Whether each village that answered has a word on the first side, and one on the second."""
    said = {i: words_in(village.answers[row.thing]) for i, village in enumerate(villages)}
    against = set(row.against) or set().union(*said.values()) - set(row.words)
    return {i: (bool(words & set(row.words)), bool(words & against)) for i, words in said.items() if words}


def words_for(villages, thing):
    return sorted(set().union(*(parted(village.answers[thing]) for village in villages)))


def smaller_side(villages, row):
    counts = Counter(stances(villages, row, parted).values())
    return min(counts[True, False], counts[False, True])


# Lines and hulls

def turn(start, end, point):
    return (end[0] - start[0]) * (point[1] - start[1]) - (end[1] - start[1]) * (point[0] - start[0])


def hull_corners(points):
    """The corners of a hull, counterclockwise from the west, found by gift wrapping."""
    corners = [min(points)]
    while True:
        here = best = corners[-1]
        for point in points:
            bend = turn(here, best, point)
            reach = [abs(x - here[0]) + abs(y - here[1]) for x, y in (point, best)]
            if bend < 0 or (bend == 0 and reach[0] > reach[1]):
                best = point
        if best == corners[0]:
            return corners
        corners.append(best)


def fewest_exceptions(votes):
    """Tries the line through every two positions, and every place to split the row that's on it."""
    fewest = min(sum(says_word == side for _, _, says_word in votes) for side in (True, False))
    positions = {(x, y) for x, y, _ in votes}
    for px, py in positions:
        for qx, qy in positions - {(px, py)}:
            dx, dy = qx - px, qy - py
            keys = [(dx * (y - py) - dy * (x - px), dx * (x - px) + dy * (y - py), says_word)
                    for x, y, says_word in votes]
            for sign in (1, -1):
                wrong = sum(((sign * side, along) > (0, 0)) != says_word for side, along, says_word in keys)
                fewest = min(fewest, wrong, len(votes) - wrong)
    return fewest


# Groups

def likeness(one, other, doubted=0):
    """The whole percent by which two printed lines are alike, and how many villages were compared.

    It's worked out as if they disagreed on `doubted` more villages."""
    compared = one.sides.keys() & other.sides.keys()

    def share(side, other_side):
        here = {i for i in compared if one.sides[i] == side}
        there = {i for i in compared if other.sides[i] == other_side}
        return 100 * len(here & there) // (len(here | there) + doubted) if here & there else 0

    return max(min(share(True, side), share(False, not side)) for side in (True, False)), len(compared)


def groups_of(boundaries, threshold):
    """Groups the printed lines as README.md and NOTES.md say. A group has its boundaries' indexes."""
    everyone = range(len(boundaries))
    percents = {(a, b): likeness(boundaries[a], boundaries[b])[0] for a, b in combinations(everyone, 2)}
    strengths = {(a, b): likeness(boundaries[a], boundaries[b], doubted=1)[0] for a, b in percents}
    names = {(a, b): sorted((boundaries[a].name, boundaries[b].name)) for a, b in percents}
    group_of = {a: (a,) for a in everyone}
    for a, b in sorted(percents, key=lambda pair: (-strengths[pair], names[pair])):
        joined = tuple(sorted({*group_of[a], *group_of[b]}))
        if all(percents[pair] >= threshold for pair in combinations(joined, 2)):
            group_of.update(dict.fromkeys(joined, joined))
        elif percents[a, b] >= threshold:
            seen["alike but apart"] += 1

    return sorted({group for group in group_of.values() if len(group) > 1})


# How things are written

def counted(count, noun):
    return f"{count:,} {noun}{'' if count == 1 else 's'}"


def cut_short(text, columns):
    """Of the characters that are drawn here, only a full-width letter takes two columns."""
    room = columns - text.count("\uff41")
    return text if len(text) <= room else text[:room - 1] + "…"


def factors_in(left):
    factors = {"x": 0, "y": 0}
    for sign, digits, axis in re.findall(r"(- )?(\d*)([xy])", left):
        factors[axis] = int(digits or 1) * (-1 if sign else 1)
    return factors


def rounded(number, places):
    """Halves go away from zero."""
    whole_part, fraction = divmod(int(abs(number) * 10**places + Fraction(1, 2)), 10**places)
    digits = f"{whole_part}.{fraction:0{places}}".rstrip("0").rstrip(".")
    return f"-{digits}" if number < 0 and digits != "0" else digits


def in_decimals(boundary):
    """Maps each way that the report writes a boundary's line to the way that --decimal should."""
    left, constant = boundary.equation.split(" = ")
    factors = factors_in(left)
    axis, other = "xy" if abs(factors["x"]) > abs(factors["y"]) else "yx"
    exact = Fraction(-factors[other], factors[axis]), Fraction(int(constant), factors[axis])
    points = [{"x": x, "y": y} for x, y, _ in boundary.votes.values()]

    def heights(m, k):
        return (point[axis] - m * point[other] - k for point in points)

    for places in range(3, 100):
        m, k = (rounded(number, places) for number in exact)
        pairs = list(zip(heights(*exact), heights(Fraction(m), Fraction(k))))
        keeps_sides = all(old * new > 0 for old, new in pairs)
        stays_near = all(abs(old - new) <= Fraction(1, 2) for old, new in pairs)
        if keeps_sides and stays_near:
            break
        seen["only too far"] += keeps_sides
        seen["only across"] += stays_near

    seen[f"{axis} to {'three' if places == 3 else 'more'} places"] += 1
    terms = [{"0": "0", "1": other, "-1": f"-{other}"}.get(m, m + other), k]
    right = " + ".join(term for term in terms if term != "0").replace("+ -", "- ") or "0"
    signs = zip("=<>", "=<>" if factors[axis] > 0 else "=><")
    return {f"{left} {old} {constant}": f"{axis} {new} {right}" for old, new in signs}
