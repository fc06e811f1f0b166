#!/usr/bin/env python3
# Runs the built program, $PROGRAM, and recounts what it prints from the survey alone.
from recount_checks import (check_draft, check_list, check_listed_survey, check_report, check_survey, run,
                            written)
from recount_draws import along_a_line, drawn_list, drawn_survey, drawn_village, rng, with_variants
from recount_model import Row, Village, seen


def try_plain_surveys():
    for reach in (1, 3, 10, 1000, 10**18):
        for noise in (0, 0.1, 0.5):
            for _ in range(4):
                check_survey([drawn_village(reach, noise) for _ in range(40)])
        for size in (1, 2, 3, 6, 12, 24):
            for threshold in (None, None, None, 1, 50, 66, 90, 100):
                check_survey(drawn_survey(size, reach), threshold)


def try_drafts_and_lists():
    for reach in (1, 3, 1000, 10**18):
        for size in (3, 6, 12, 24):
            for threshold in (None, None, 1, 50, 66, 100):
                villages = [Village(x, y, [with_variants(cell) for cell in answers])
                            for x, y, answers in drawn_survey(size, reach)]
                for rows in check_draft(villages, rng.randint(1, 3)), drawn_list(villages):
                    if rows:
                        check_listed_survey(villages, rows, threshold)


def try_a_large_survey():
    """It's far larger than any atlas. The line that it was made from is one to beat."""
    large = [drawn_village(10**18, 0.05) for _ in range(10_000)]
    planted = sum((3 * x > 2 * y) != (word == "pail") for x, y, [word] in large if word)
    assert check_report(large)[0].exceptions <= planted

    # It's as large with a list, when a third of the villages have a stray word, or both.
    strays = [Village(x, y, [rng.choice((word, word, word, word, "pail/bucket", f"stray {x % 999}"))])
              for x, y, [word] in large]
    only_pair = [Row(0, ["bucket"], ["pail"])]
    assert run(strays, "--draft", "100") == written(only_pair)
    assert check_list(strays, only_pair)[0].exceptions <= planted


def try_narrow_gaps():
    """Most of these need more than three places."""
    for reach in (1000, 10**4, 10**9, 10**18):
        for _ in range(15):
            check_survey(along_a_line(reach))


def try_far_off_regions():
    """In a small region far from (0, 0), as in UTM meters, a slight turn moves a line a long way."""
    for east, north in ((500_000, 5_500_000), (-10**9, 10**4), (10**18 - 10**4, 10**4 - 10**18)):
        for _ in range(5):
            check_survey([Village(x + east, y + north, answers) for x, y, answers in drawn_survey(12, 10**4)])


def try_a_surrounded_word():
    """No line can cut off a lone word in the middle, and villages that don't count lie all around."""
    core = [Village(x, y, ["beck" if x or y else "brook"]) for x in (-1, 0, 1) for y in (-1, 0, 1)]
    for _ in range(15):
        others = [Village(rng.randint(-9, 9), rng.randint(-9, 9), [cell]) for cell in ("", "gill", "beck/brook") * 2]
        check_listed_survey(core + others, [Row(0, ["beck"], ["brook"])], None)


def try_a_parabola():
    """Every village is a corner of its hull."""
    parabola = [Village(x, x * x, ["pail" if x < 1500 else "bucket"]) for x in range(3000)]
    assert check_report(parabola)[0].exceptions == 0


def check_every_kind_was_seen():
    kinds = ["0 words", "1 words", "2 words", "3 words", "one side", "perfect", "hulls",
             "hull of 1", "hull of 2", "hull of 3",
             "no groups", "even group", "uneven group", "alike but apart",
             "on both sides", "on neither side", "blanked",
             "x to three places", "y to three places", "x to more places", "y to more places",
             "only too far", "only across", "one side, but not every village"]
    assert all(seen[kind] >= 10 for kind in kinds), seen


try_plain_surveys()
try_drafts_and_lists()
try_a_large_survey()
try_narrow_gaps()
try_far_off_regions()
try_a_surrounded_word()
try_a_parabola()
check_every_kind_was_seen()
