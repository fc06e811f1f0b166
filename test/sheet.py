#!/usr/bin/env python3
# Runs the built program, $PROGRAM, and has librsvg say where the text on its sheets really lands.
import ctypes
import ctypes.util
import os
import random
import subprocess
import sys
import unicodedata
from collections import namedtuple
from pathlib import Path
from xml.etree import ElementTree

rng = random.Random(1)

# Ordinary letters, and the widest that several scripts have.
ALPHABETS = ("abcdefghijklmnopqrstuvwxyz", "ABCDEFGHIJKLMNOPQRSTUVWXYZ", "il", "bd0", "mw", "W@", "OQ+<&",
             "æœéɛʤ", "ЩЖѼ", "Ǆ", "дъцб", "жшщю", "άφψω", "ßñü",
             "سصشنهر", "שלום", "小川渓", "ᙱᙲ", "‱…")

# `colors` has the color of the dot that a text begins with, if it does.
Text = namedtuple("Text", "words colors box")

# `villages` has the box of each village's dot, by its tooltip.
Panel = namedtuple("Panel", "map texts villages")


class Box(ctypes.Structure):
    _fields_ = [(name, ctypes.c_double) for name in ("left", "top", "width", "height")]
    right = property(lambda box: box.left + box.width)
    bottom = property(lambda box: box.top + box.height)

    def touches(self, other):
        return (self.left < other.right and other.left < self.right
                and self.top < other.bottom and other.top < self.bottom)

    def holds(self, other):
        return (self.left <= other.left and other.right <= self.right
                and self.top <= other.top and other.bottom <= self.bottom)


library = ctypes.util.find_library("rsvg-2")
if not library:
    Path(os.environ["SKIP_FILE"]).write_text("librsvg isn't installed")
    sys.exit()
rsvg = ctypes.CDLL(library)
rsvg.rsvg_handle_new_from_data.restype = ctypes.c_void_p


def measured(rows, *options):
    """Returns the box of the sheet for a survey, and its panels."""
    subprocess.run([os.environ["PROGRAM"], "-", "--svg", "maps.svg", *options], input="\n".join(rows),
                   stdout=subprocess.DEVNULL, encoding="utf-8", check=True)
    root = ElementTree.parse("maps.svg").getroot()
    for number, element in enumerate(root.iter()):
        element.set("id", f"e{number}")
    data = ElementTree.tostring(root)
    handle = ctypes.c_void_p(rsvg.rsvg_handle_new_from_data(data, ctypes.c_size_t(len(data)), None))
    sheet = Box(0, 0, float(root.get("width")), float(root.get("height")))

    def box_of(element):
        ink = Box()
        assert rsvg.rsvg_handle_get_geometry_for_layer(
            handle, f"#{element.get('id')}".encode(), ctypes.byref(sheet), ctypes.byref(ink), None, None)
        return ink

    def text_of(element):
        colors = [span.get("fill") for span in element if "●" in (span.text or "")]
        return Text("".join(element.itertext()).strip(), colors, box_of(element))

    def panel_of(group):
        dots = {dot.findtext("{*}title"): box_of(dot) for dot in group.findall("{*}circle[{*}title]")}
        return Panel(box_of(group.find("{*}rect")), [text_of(each) for each in group.findall("{*}text")], dots)

    return sheet, [panel_of(group) for group in root.findall("{*}g")]


def check_clear(sheet, panels):
    """Every text has to be on the sheet, and to touch nothing in another panel."""
    for panel in panels:
        others = [other for other in panels if other is not panel]
        taken = [other.map for other in others] + [text.box for other in others for text in other.texts]
        for text in panel.texts:
            assert text.box.width > 0 and sheet.holds(text.box), f"off the sheet: {text.words}"
            assert not any(text.box.touches(box) for box in taken), f"in another panel: {text.words}"


def key_of(panel):
    return [text for text in panel.texts if text.box.top > panel.map.bottom]


def check_key(panel, labels):
    """Each side's dot has to begin a row, and its whole label has to come before the next dot."""
    rows = key_of(panel)
    assert all(upper.box.bottom <= lower.box.top for upper, lower in zip(rows, rows[1:])), labels
    for color, label in zip(("#0072b2", "#d55e00"), labels):
        assert rows[0].colors == [color], (rows[0], label)
        unread = f"● {label}"
        while unread:
            row = rows.pop(0)
            assert unread.startswith(row.words), (row.words, label)
            unread = unread.removeprefix(row.words).lstrip()


def drawn_words(size):
    alphabet, spacing = rng.choice(ALPHABETS), rng.choice((0, 0.05, 0.2))
    letters = [" " if rng.random() < spacing else rng.choice(alphabet) for _ in range(size)]
    return " ".join(f"{''.join(letters)}{rng.choice(alphabet) * 3}".split())


def check_listed_sheet():
    """Up to eight boundaries, with up to four words a side, and every kind of mark in the key."""
    width, height = rng.choice(((400, 400), (400, 0), (0, 400), (100, 600)))
    sides = [[[f"{drawn_words(rng.choice((1, 15, 40, 120)))}{side}{word}" for word in range(rng.randint(1, 4))]
              for side in range(2)] for _ in range(rng.randint(1, 8))]
    Path("list.csv").write_text("\n".join(["thing,words,against"] + [
        f"t{thing},{'/'.join(words)},{'/'.join(against)}" for thing, (words, against) in enumerate(sides)]),
        encoding="utf-8")
    rows = ["village,x,y," + ",".join(f"t{thing}" for thing in range(len(sides)))]
    for index in range(8):
        answers = ["/".join(pair[index % 2]) if index < 6 else rng.choice(("", "gill")) for pair in sides]
        rows.append(f"V,{rng.randint(0, width)},{rng.randint(0, height)},{','.join(answers)}")

    sheet, panels = measured(rows, "--list", "list.csv")
    assert len(panels) == 1 + len(sides)
    for panel, pair in zip(panels[1:], sides):
        check_key(panel, [" + ".join(words) for words in pair])
    check_clear(sheet, panels)


def shortened(name):
    def columns(text):
        return sum(2 if unicodedata.east_asian_width(char) == "W" else 1 for char in text)

    if columns(name) <= 24:
        return name
    return max((name[:size] for size in range(24) if columns(name[:size]) < 24), key=len) + "…"


def check_names(width, height, things):
    """Each corner and the middle have two villages that agree, and a third that's an exception."""
    spots = [(0, 0), (width, 0), (0, height), (width, height),
             (width * rng.randint(40, 60) // 100, rng.randint(0, height))]
    names = [drawn_words(rng.choice((1, 14, 21, 40))) for _ in spots]
    rows = ["village,x,y," + ",".join(things)]
    for name, (x, y) in zip(names, spots):
        rows += [f"{each},{x},{y}" + f",{word}" * len(things) for each, word in (("V", "a"), ("V", "a"), (name, "b"))]

    sheet, panels = measured(rows)
    assert len(panels) == 1 + len(things)
    for panel in panels[1:]:
        tags = panel.texts[2:-len(key_of(panel))]
        assert [tag.words for tag in tags] == [shortened(name) for name in names], names
        for tag, name, spot in zip(tags, names, spots):
            dot = panel.villages[f"{name} {spot}: b"]
            assert 0 < max(tag.box.left - dot.right, dot.left - tag.box.right) < 12, (name, spot)
            assert tag.box.top < dot.bottom and dot.top < tag.box.bottom, (name, spot)
    check_clear(sheet, panels)


for width, height in ((100, 600), (0, 600), (300, 600), (500, 600), (600, 600), (600, 100), (600, 0), (0, 0)):
    for count in (1, 2, 5):
        check_names(width, height, [f"t{thing}" for thing in range(count)])
        check_names(width, height, [f"{thing}{drawn_words(50)}" for thing in range(count)])

for _ in range(20):
    check_listed_sheet()
