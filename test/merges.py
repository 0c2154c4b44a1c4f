#!/usr/bin/env python3
"""Merges many short lists of awkward lines, in which quotes, padding and separators all meet.

Each list is compared with a plain model of which lines are in a quoted cell. The merge has to exit
with 0 just when it reports no line, and to come back unchanged when it's sorted again.
"""
import random
import re

from cell_model import numbers_in_cells
from program import as_input, place_in, run

SOME_SPACES = " \u00a0\u2000\u200b\ufeff"
HEADWORDS = ["ba", "il\u00e9", "omi", "omi ba", " ba ", "omi  ba", "", "\ufeff"]
PIECES = ["a", "\u0301", "\t", "\t", '"', '\t"', '""', "\r", "\u2028", *SOME_SPACES]
IN_CELL = "is set aside: it's part of a quoted cell that isn't closed on its line"
rng = random.Random(1)


def make_line():
    return rng.choice(HEADWORDS) + rng.choice(["", "\t", "\t"]) + "".join(rng.choices(PIECES, k=rng.randint(0, 4)))


def check(options, list_count, most_lines):
    names, in_cells = [f"list{nth}" for nth in range(list_count)], []
    for name in names:
        lines = [make_line() for _ in range(rng.randint(0, most_lines))]
        with open(name, "wb") as file:
            file.write(("\ufeff" + "\n".join(lines)).encode())
        if "--glosses" in options:
            in_cells += [f"{name}:{number}" for number in numbers_in_cells(lines)]

    merged = run("sort", *options, *names)
    assert merged.exit_code == (1 if merged.reports else 0), merged.reports
    assert [place_in(report) for report in merged.reports if report.endswith(IN_CELL)] == in_cells

    again = run("sort", *options, input=as_input(merged.output))
    assert (again.exit_code, again.reports) == (0, []), again.errors
    assert again.output == merged.output, "the list didn't come back unchanged"

    with_sources = run("sort", *options, "--sources", *names).output
    assert not set(re.findall(r"list\d+:\d+", "\n".join(with_sources))) & set(in_cells)


for options in [[], ["--titles"], ["--glosses"], ["--glosses", "--titles"]]:
    check(options, list_count=500, most_lines=40)
    for _ in range(8):
        check(options, list_count=2, most_lines=2)
