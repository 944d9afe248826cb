#!/usr/bin/env python3
"""Lays statements out with FriBidi, as a viewer that follows Unicode's rules of direction would."""
import ctypes
import json
import os
import pathlib
import subprocess
import sys
import unicodedata

try:
    fribidi = ctypes.CDLL("libfribidi.so.0")
except OSError:
    pathlib.Path(os.environ["SKIP_FILE"]).write_text("FriBidi isn't installed")
    sys.exit()

# A viewer takes every line as left to right, or takes a line's direction from its text.
LEFT_TO_RIGHT, FROM_TEXT = 0x110, 0x40
TIDES = (pathlib.Path(__file__).parent / "../examples/tides.json").read_text()


def shown(line, direction):
    """The line's visible characters, from left to right."""
    codes = (ctypes.c_uint32 * len(line))(*map(ord, line))
    order = (ctypes.c_int * len(line))()
    base = ctypes.c_uint32(direction)
    assert fribidi.fribidi_log2vis(codes, len(line), ctypes.byref(base), None, None, order, None)
    return "".join(line[at] for at in order if unicodedata.category(line[at]) not in ("Cf", "Mn"))


def run(show, *options):
    pathlib.Path("show.json").write_text(json.dumps(show))
    command = [os.environ["PROGRAM"], "show.json", *options]
    return subprocess.check_output(command, encoding="utf-8").split("\n")


for name in ["שרה לוי", "ليلى حداد", "Sara לוי", "שרה Levi", "שרה (לוי)", "שרה לוי 2"]:
    show = json.loads(TIDES.replace("Ann Okafor", name))
    [row] = [line for line in run(show, "--cycle", "2", "--investors") if name in line]
    for direction in (LEFT_TO_RIGHT, FROM_TEXT):
        seen = shown(row, direction)
        assert seen[12:] == "  32,017.16    10,500.00  21,517.16      0.00  4,208.65        0.00", seen
        assert sorted(seen[:len(name)]) == sorted(name), seen

    assert run(show, "--cycle", "2", "--participant", name)[1] == f"Tides: statement for {name}"
