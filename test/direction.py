#!/usr/bin/env python3
"""Lays statements out with FriBidi, as a viewer that follows Unicode's rules of direction would."""
import ctypes
import json
import os
import pathlib
import random
import re
import subprocess
import sys
import unicodedata

try:
    fribidi = ctypes.CDLL("libfribidi.so.0")
except OSError:
    pathlib.Path(os.environ["SKIP_FILE"]).write_text("FriBidi isn't installed")
    sys.exit()

# A viewer takes every line as left to right, or takes a line's direction from its text.
LEFT_TO_RIGHT, FROM_TEXT = 0x110, 0x40
TIDES = (pathlib.Path(__file__).parent / "../examples/tides.json").read_text()


def shown(line, direction):
    """The line's visible characters, from left to right."""
    codes = (ctypes.c_uint32 * len(line))(*map(ord, line))
    order = (ctypes.c_int * len(line))()
    base = ctypes.c_uint32(direction)
    assert fribidi.fribidi_log2vis(codes, len(line), ctypes.byref(base), None, None, order, None)
    return "".join(line[at] for at in order if unicodedata.category(line[at]) not in ("Cf", "Mn"))


def run(show, *options):
    pathlib.Path("show.json").write_text(json.dumps(show))
    command = [os.environ["PROGRAM"], "show.json", *options]
    return subprocess.check_output(command, encoding="utf-8").split("\n")


figures = "  32,017.16    10,500.00  21,517.16      0.00  4,208.65        0.00"
for name in ["שרה לוי", "ليلى حداد", "Sara לוי", "שרה Levi", "שרה (לוי)", "שרה לוי 2"]:
    show = json.loads(TIDES.replace("Ann Okafor", name))
    [row] = [line for line in run(show, "--cycle", "2", "--investors") if name in line]
    for direction in (LEFT_TO_RIGHT, FROM_TEXT):
        seen = shown(row, direction)
        assert seen[12:] == figures, seen
        assert sorted(seen[:len(name)]) == sorted(name), seen

    assert run(show, "--cycle", "2", "--participant", name)[1] == f"Tides: statement for {name}"


def width(text):
    return sum(2 if unicodedata.east_asian_width(char) in "WF" else 1 for char in text)


def figure_ends(line):
    """Each figure of a line, with the column where it ends."""
    return [(found[0], width(line[:found.end()])) for found in re.finditer(r"[-\d,]+\.\d\d", line)]


def check_tables(lines):
    """Whatever text a row holds, its figures have to show in order, each under its own heading."""
    checked, heading_ends = 0, []
    for line in lines:
        if line.startswith(("Week ending  ", "Participant  ")):
            heading_ends = [found.end() for found in re.finditer(r"\S+( \S+)*", line)][1:]
        elif not line:
            heading_ends = []
        elif heading_ends:
            expected = list(zip([figure for figure, _ in figure_ends(line)], heading_ends))
            assert len(expected) == len(heading_ends), line
            for direction in (LEFT_TO_RIGHT, FROM_TEXT):
                assert figure_ends(shown(line, direction)) == expected, ascii(line)
            checked += 1
    return checked


def tides_with(texts):
    """A participant for each text. It's their consent's record too, and the first is the title."""
    show = json.loads(TIDES)
    ann = show["terms"]["participants"][0]
    show["title"] = texts[0]
    show["terms"]["participants"] = [
        dict(ann, name=text, points=1 + at, consents=[dict(ann["consents"][0], record=text)])
        for at, text in enumerate(texts)]
    return show


# Every right-to-left character, and then mixtures of each class that the rules tell apart:
# letters, three kinds of digit, signs, brackets, spaces, accents, joiners and wide characters.
letters = [chr(code) for code in range(sys.maxunicode + 1)
           if unicodedata.bidirectional(chr(code)) in ("R", "AL")
           and unicodedata.category(chr(code)) not in ("Cf", "Cn")]
pieces = ["a", "\u05d0", "\u0628", "\U0001e900", "7", "\u0663", "\u06f3", "-", "$", ":", "!", "(",
          ")", "[", "]", " ", "\u05b8", "\u200c", "\ufeff", "\u5c71"]
rng = random.Random(1)
mixtures = ["".join(rng.choices(pieces, k=rng.randint(1, 6))) for _ in range(3000)]

texts = letters + mixtures
for start in range(0, len(texts), 100):
    # A number keeps the names apart, and goes at either end.
    batch = [rng.choice([f"{text}/{at}", f"{at}/{text}"])
             for at, text in enumerate(texts[start:start + 100])]
    lines = run(tides_with(batch), "--cycle", "1")
    assert check_tables(lines) == 5 * len(batch) + 6

# No other character that a name may hold brings any marks with it.
MARKS = "\u200e\u202a\u202b\u202c\u202d\u202e\u2066\u2067\u2068\u2069"
others = "".join(chr(code) for code in range(sys.maxunicode + 1)
                 if unicodedata.bidirectional(chr(code)) not in ("R", "AL")
                 and unicodedata.category(chr(code)) not in ("Cc", "Cn", "Co", "Cs", "Zl", "Zp")
                 and chr(code) not in MARKS)
lines = run(tides_with([others]), "--cycle", "1", "--investors")
assert not set("".join(lines)) & set(MARKS)

# Whatever else a right-to-left name holds, it's printed as it was entered.
name = " \u05d0" + others + " "
lines = run(tides_with([name]), "--cycle", "1", "--investors")
assert sum(line.startswith(f"\u200e\u2068{name}\u2069\u200e  ") for line in lines) == 1
