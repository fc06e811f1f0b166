# Draws surveys and lists at random, for recount.py. The seed is fixed, so every run draws the same ones.
import random
from fractions import Fraction

from recount_model import SILENT, Row, Village, smaller_side, words_for

rng = random.Random(1)


def drawn_village(reach, noise):
    """It says pail where 3x > 2y, and bucket elsewhere, but for noise and silence."""
    x, y = rng.randint(-reach, reach), rng.randint(-reach, reach)
    word = "pail" if (3 * x > 2 * y) != (rng.random() < noise) else "bucket"
    return Village(x, y, ["" if rng.random() < 0.1 else word])


def drawn_column(positions, reach):
    """Up to four words in bands. The bands' slopes are few and close, so that some lines are alike."""
    words = rng.sample(["beck", "brook", "burn", "Burn", "mill race"], rng.choice((1, 2, 2, 2, 3, 4)))
    a, b = rng.choice(((3, -2), (3, -1), (4, -2), (0, 4)))
    edges = [rng.randint(-2 * reach, 2 * reach) for _ in words[1:]]
    noise, silence = rng.choice((0, 0, 0.1, 0.5)), rng.choice((0, 0.1, 0.1, 0.3, 0.7))
    return [
        rng.choice(SILENT) if rng.random() < silence
        else rng.choice(words) if rng.random() < noise
        else words[sum(a * x + b * y > edge for edge in edges)]
        for x, y in positions
    ]


def drawn_survey(size, reach):
    positions = [(rng.randint(-reach, reach), rng.randint(-reach, reach)) for _ in range(size)]
    if rng.random() < 0.2:
        positions = [(x, -x) for x, _ in positions]
    columns = [drawn_column(positions, reach) for _ in range(rng.randint(1, 8))]
    return [Village(x, y, answers) for (x, y), answers in zip(positions, zip(*columns))]


def along_a_line(reach):
    """Villages that hug both sides of a line, so that rounding it can easily move it across one."""
    slope = Fraction(rng.randint(-reach, reach), reach + 1)
    height, order = rng.randint(-reach // 2, reach // 2), rng.choice((1, -1))
    villages = []
    for _ in range(12):
        along, step = rng.randint(-reach // 3, reach // 3), rng.randrange(2)
        position = (along, (slope * along + height) // 1 + step)[::order]
        word = ("pail", "bucket")[step != (rng.random() < 0.1)]
        villages.append(Village(*position, ["" if rng.random() < 0.1 else word]))
    return villages


def with_variants(cell):
    """Sometimes adds a second word or a mark to a cell."""
    if cell in SILENT or rng.random() < 0.7:
        return cell
    return cell + rng.choice(("/", " / ")) + rng.choice(("beck", "brook", "gill", "sike", "?", "NA"))


def drawn_list(villages):
    """Rows in no order, with one or two words a side, or none against. None is a mistake."""
    rows = {}
    for _ in range(12):
        thing = rng.randrange(len(villages[0].answers))
        given = words_for(villages, thing)
        chosen, size = rng.sample(given, len(given)), rng.choice((1, 1, 2))
        row = Row(thing, chosen[:size], chosen[size:size + rng.randrange(3)])
        if smaller_side(villages, row):
            sides = frozenset(map(frozenset, (row.words, row.against or chosen[size:])))
            rows.setdefault((thing, sides), row)
    return list(rows.values())
