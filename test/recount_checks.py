# Runs the built program, $PROGRAM, and compares what it prints and saves with the model, for recount.py.
import os
import re
import subprocess
from collections import Counter, namedtuple
from itertools import combinations
from pathlib import Path
from xml.etree import ElementTree

from recount_model import (SILENT, THINGS, Boundary, Row, Village, counted, cut_short, factors_in, fewest_exceptions,
                           groups_of, hull_corners, in_decimals, likeness, parted, seen, smaller_side, stances,
                           whole, words_for)

# One run: what it was given, the sections that it printed, and the text of the SVG that it saved.
Report = namedtuple("Report", "villages threshold options sections sheet")


# Running the program

def run(villages, *options):
    rows = ["village,x,y," + ",".join(THINGS[:len(villages[0].answers)])]
    rows += [f"V{i},{x},{y},{','.join(answers)}" for i, (x, y, answers) in enumerate(villages)]
    return subprocess.run([os.environ["PROGRAM"], "-", *options], input="\n".join(rows),
                          stdout=subprocess.PIPE, encoding="utf-8", check=True).stdout


def report_on(villages, threshold, *options):
    """With no threshold, --alike is left out."""
    alike = ["--alike", str(threshold)] if threshold else []
    sections = run(villages, "--svg", "maps.svg", *alike, *options).split("\n\n")
    return Report(villages, threshold, options, sections, Path("maps.svg").read_text(encoding="utf-8"))


def written(rows):
    return "thing,words,against\n" + "".join(
        f"{THINGS[thing]},{'/'.join(words)},{'/'.join(against)}\n" for thing, words, against in rows)


def rows_of(section):
    """Leaves out the spacing and the map, which ends a section."""
    return [" ".join(row.split()) for row in section.split("\n  +-")[0].splitlines()]


# Each part of a report

def check_boundary(section, villages, row, words_in):
    """Takes the line and its direction from the section, and works out all the rest of it."""
    thing, word, rival = row.thing, " + ".join(row.words), " + ".join(row.against) or "other words"
    answered = stances(villages, row, words_in)
    left, constant = re.search(r"Best line: (.*) = (-?\d+)\n", section).groups()
    factors = factors_in(left)
    votes = {i: (*villages[i][:2], first) for i, (first, second) in answered.items() if first != second}
    heights = {i: factors["x"] * x + factors["y"] * y - int(constant) for i, (x, y, _) in votes.items()}
    assert 0 not in heights.values(), section

    title = f"{THINGS[thing]}: {word} / {rival}"
    expected = [title, f"{len(answered):,} of {counted(len(villages), 'village')} answered."]
    both = [i for i, stance in answered.items() if all(stance)]
    neither = Counter(villages[i].answers[thing] for i, stance in answered.items() if not any(stance))
    if both:
        seen["on both sides"] += 1
        expected.append("Set aside, on both sides:")
        expected += [f"V{i} {villages[i][:2]} says {villages[i].answers[thing]}" for i in both]
    if neither:
        seen["on neither side"] += 1
        expected.append("Set aside, on neither side:")
        expected += [f"{cell} {counted(neither[cell], 'village')}"
                     for cell in sorted(neither, key=lambda cell: (-neither[cell], cell))]

    expected.append(f"Best line: {left} = {constant}")
    if len({height > 0 for height in heights.values()}) == 1:
        seen["one side"] += 1
        if len({factors["x"] * x + factors["y"] * y > int(constant) for x, y, _ in villages}) == 2:
            seen["one side, but not every village"] += 1
        is_words = f"on the side of {word}." in section
        sides = {i: is_words for i in votes}
        expected.append(f"It leaves every village that counts on the side of {word if is_words else rival}. "
                        "No line between them does as well.")
    else:
        is_above = f"{word} where {left} > " in section
        sides = {i: (height > 0) == is_above for i, height in heights.items()}
        for label, side in ((word, True), (rival, False)):
            size = counted(list(sides.values()).count(side), "village")
            expected.append(f"{label} where {left} {'>' if side == is_above else '<'} {constant} ({size})")

    wrong = [i for i, (_, _, says_word) in votes.items() if sides[i] != says_word]
    seen["hulls" if wrong else "perfect"] += 1
    if wrong:
        expected.append(counted(len(wrong), "exception") + ":")
        expected += [f"V{i} {villages[i][:2]} says {villages[i].answers[thing]}" for i in wrong]
        expected.append("No perfect straight division exists, since the hulls with these corners overlap:")
        for label, side in ((word, True), (rival, False)):
            corners = hull_corners({(x, y) for x, y, says_word in votes.values() if says_word == side})
            seen[f"hull of {min(len(corners), 3)}"] += 1
            expected.append(" ".join([label] + [str(corner) for corner in corners]))
    else:
        expected.append("No exceptions.")

    assert rows_of(section) == expected, (section, expected)
    return Boundary((THINGS[thing], word, rival), title, f"{left} = {constant}", votes, sides, len(wrong),
                    len(answered) - len(votes))


def check_groups(sections, boundaries, threshold):
    """Checks the sections that end a report, and returns each group's boundaries by index."""
    groups = groups_of(boundaries, threshold)
    expected = []
    for number, group in enumerate(groups, 1):
        percents, sizes = zip(*(likeness(boundaries[a], boundaries[b]) for a, b in combinations(group, 2)))
        seen["uneven group" if len(set(percents)) > 1 and len(set(sizes)) > 1 else "even group"] += 1
        heading = (f"Group {number}: at least {min(percents)}% alike, "
                   f"compared in at least {counted(min(sizes), 'village')}")
        expected.append([heading] + [boundaries[a].title for a in group])
    alone = [boundary.title for a, boundary in enumerate(boundaries) if not any(a in group for group in groups)]
    if groups and alone:
        expected.append(["In no group:"] + alone)
    if not groups and len(boundaries) > 1:
        seen["no groups"] += 1
        expected.append(["No two words split the villages nearly alike."])

    assert [rows_of(section) for section in sections] == expected, (sections, expected)
    return groups


def check_sheet(sheet, boundaries, groups):
    """Each boundary's panel in the SVG has to say what the report does."""
    _, *panels = ElementTree.fromstring(sheet).findall("{*}g")
    assert len(panels) == len(boundaries)
    for index, (panel, boundary) in enumerate(zip(panels, boundaries)):
        is_drawn = len(set(boundary.sides.values())) == 2
        facts = [counted(boundary.exceptions, "exception")]
        facts += [f"group {number}" for number, group in enumerate(groups, 1) if index in group]
        facts.append(boundary.equation if is_drawn else "all that count are on one side")
        title, caption = (text.text for text in panel.findall("{*}text")[:2])
        assert title == cut_short(boundary.title, 50), (title, boundary)
        assert caption == cut_short(" · ".join(facts), 70), (caption, facts)
        assert len(panel.findall("{*}rect/{*}title")) == boundary.aside, boundary
        assert len(panel.findall("{*}line")) == is_drawn, boundary
        assert len(panel.findall("{*}path")) == (3 if boundary.exceptions else 0), boundary


def without_captions(sheet):
    overview, *panels = sheet.split("<g ")[1:]
    return [overview] + [re.sub(r'<text y="-8".*', "", panel) for panel in panels]


def check_decimals(report, boundaries, groups):
    """Runs a report again with --decimal, which may change only how its lines are written."""
    forms = [in_decimals(boundary) for boundary in boundaries]
    expected = [re.sub(r"(?:(?<=Best line: )|(?<= where )).* [=<>] -?\d+", lambda old: form[old[0]], section)
                for form, section in zip(forms, report.sections)] + report.sections[len(forms):]
    again = report_on(report.villages, report.threshold, "--decimal", *report.options)
    assert again.sections == expected, (report.villages, expected)
    assert without_captions(again.sheet) == without_captions(report.sheet), report.villages
    rewritten = [each._replace(equation=form[each.equation]) for form, each in zip(forms, boundaries)]
    check_sheet(again.sheet, rewritten, groups)


def check_the_rest(report, group_sections, boundaries):
    """Checks all that follows from a report's boundaries: its groups, its sheet and its decimals."""
    groups = check_groups(group_sections, boundaries, report.threshold or 80)
    check_sheet(report.sheet, boundaries, groups)
    check_decimals(report, boundaries, groups)


def check_fewest_exceptions(boundaries, villages):
    for boundary in boundaries:
        assert boundary.exceptions == fewest_exceptions(boundary.votes.values()), (boundary, villages)


# Whole runs

def check_report(villages, threshold=None):
    """Checks every section of a survey's report, and returns its boundaries."""
    report = report_on(villages, threshold)
    sections, boundaries, undivided = list(report.sections), [], []
    for thing in range(len(villages[0].answers)):
        words = sorted({village.answers[thing] for village in villages} - set(SILENT))
        seen[f"{min(len(words), 3)} words"] += 1
        if len(words) < 2:
            reason = f"Every village that answered says {words[0]}." if words else "No village answered."
            undivided.append([f"{THINGS[thing]}: no boundary", reason])
        else:
            sides = [(words[:1], words[1:])] if len(words) == 2 else [([word], []) for word in words]
            for row in (Row(thing, *each) for each in sides):
                boundaries.append(check_boundary(sections.pop(0), villages, row, whole))
    for expected in undivided:
        assert rows_of(sections.pop(0)) == expected, (villages, expected)
    check_the_rest(report, sections, boundaries)
    return boundaries


def check_survey(villages, threshold=None):
    """Checks a report and also searches for a better line, so the survey has to be small."""
    check_fewest_exceptions(check_report(villages, threshold), villages)


def check_draft(villages, minimum):
    rows = [Row(thing, [word], [rival]) for thing in range(len(villages[0].answers))
            for word, rival in combinations(words_for(villages, thing), 2)]
    rows = [row for row in rows if smaller_side(villages, row) >= minimum]
    assert run(villages, "--draft", str(minimum)) == written(rows), (villages, minimum)
    return rows


def check_list(villages, rows, threshold=None):
    """Checks every section of a list's report, and returns its boundaries."""
    Path("list.csv").write_text(written(rows), encoding="utf-8")
    report = report_on(villages, threshold, "--list", "list.csv")
    sections = list(report.sections)
    boundaries = [check_boundary(sections.pop(0), villages, row, parted) for row in rows]
    check_the_rest(report, sections, boundaries)
    return boundaries


def check_listed_survey(villages, rows, threshold):
    """The same as check_survey with a list, and then with set-aside answers blanked."""
    boundaries = check_list(villages, rows, threshold)
    check_fewest_exceptions(boundaries, villages)

    # Only the first row's set-aside villages are blanked, and only if the list's words are still given.
    row, before = rows[0], boundaries[0]
    blanked = [Village(x, y, answers if i in before.votes else [""] * len(answers))
               for i, (x, y, answers) in enumerate(villages)]
    if before.aside and set(row.words + row.against) <= set(words_for(blanked, row.thing)):
        seen["blanked"] += 1
        assert check_list(blanked, [row]) == [before._replace(aside=0)], (villages, row)
