#!/usr/bin/env python3
"""Checks that a file on one line is read about as quickly as with a line for each item."""
import os
import resource
import subprocess
from pathlib import Path

KEY = "(argent blank) (gules vertical (every 10)) (azure horizontal (every 10))"
COATS = "(field argent (roundel (rows 2 1) gules)) (field argent (mullet (rows 2 1) azure))"


def seconds_to_read(name, text):
    """Ends the file with a mistake, so that nothing is drawn. Returns the processor's time."""
    Path("key").write_text(KEY)
    Path(name).write_text(text + "(bad)", encoding="utf-8")
    command = [os.environ["PROGRAM"], "arms", "-k", "key", "-w", "400", "-o", "out"]
    before = resource.getrusage(resource.RUSAGE_CHILDREN).ru_utime
    run = subprocess.run(command, capture_output=True, encoding="utf-8", timeout=20)
    lines = text.split("\n")
    place = f"{name}:{len(lines)}:{len(lines[-1]) + 1}"
    assert run.returncode == 2 and run.stderr.startswith(f"hatch: {place}: "), (place, run)
    return resource.getrusage(resource.RUSAGE_CHILDREN).ru_utime - before


def expect_as_quick(name, items, separator):
    apart = seconds_to_read(name, "\n".join(items))
    joined = seconds_to_read(name, separator.join(items))
    assert joined < 3 * apart + 0.3, f"{items[1]!r} took {joined:.1f} s, against {apart:.1f} s"


expect_as_quick("arms", [f"(shield s{n} (per-pale ruled {COATS}))" for n in range(20_000)], " ")

# The same goes for any long run of forms: in a key or in arms, in a list or not, and in any script.
for separator in [" ", "\t", ""]:
    for word in ["s", "señor", "紋章"]:
        expect_as_quick("arms", [f"(shield {word}{n} argent)" for n in range(40_000)], separator)
        expect_as_quick("key", [f"({word}{n} blank)" for n in range(40_000)], separator)
for separator in [" ", "\t"]:
    expect_as_quick("key", ["(tall (tile"] + ["#..#"] * 200_000 + ["))"], separator)
