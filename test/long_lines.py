#!/usr/bin/env python3
"""Checks that no line takes much longer than its size warrants, whatever it's made of.

Each line here takes about a second at most. Work that grew with the square of its size would take
minutes.
"""
import random
import subprocess
import sys
import unicodedata
from collections import Counter

from program import run

PIECE_COUNT = 500_000
SECONDS_ALLOWED = 20

# Some of these, such as U+0F73, only turn into marks when they're decomposed.
MARKS = [
    char
    for char in map(chr, range(sys.maxunicode + 1))
    if unicodedata.combining(unicodedata.normalize("NFD", char)[0])
]
HIDDEN_MARKS = [char for char in MARKS if not unicodedata.combining(char)]
SYLLABLES = ["gb\u00e9\u0323", "\u1ecd\u0300", "O\u0301\u0323", "n\u0304", "\u1e63a", "-i", " u"]

# What a line is made of, and whether that makes a headword.
KINDS = {
    "Yoruba marks": ("\u0300\u0301\u0304\u0323\u0329", False),
    "all marks": (MARKS, False),
    "hidden marks": (HIDDEN_MARKS, False),
    "foreign letters": ("c\u01d8\u1ec7\u1f82\ud55c\U0001f941", False),
    "control characters": ("\x00\x1b\u202e", False),
    "syllables": (SYLLABLES, True),
    "gaps": ([" -", "-"], True),
    "gaps with spaces in a row": (" -", False),
}


def sort(kind, line, *options, above="be\n"):
    try:
        return run("sort", *options, input=f"{above}{line}\nba\n", timeout=SECONDS_ALLOWED)
    except subprocess.TimeoutExpired:
        sys.exit(f"a line of {kind} took more than {SECONDS_ALLOWED} seconds")


def decomposed_counts(text):
    return Counter("".join(unicodedata.normalize("NFD", char) for char in text))


rng = random.Random(1)
for kind, (pieces, is_headword) in KINDS.items():
    drawn = rng.choices(pieces, k=PIECE_COUNT)
    for arrangement in [drawn, sorted(drawn), sorted(drawn, reverse=True)]:
        line = "a" + "".join(arrangement) + "a"
        result = sort(kind, line)
        listed = [unicodedata.normalize("NFC", line)] if is_headword else []
        assert result.exit_code == (0 if is_headword else 1), kind
        assert result.output == [*listed, "ba", "be"], kind
        assert result.errors[0].startswith("3 read: " if is_headword else "-:2: "), kind

# One letter under 200,000 marks, with every tone typed before every dot, doesn't hold up its file.
with open("stacked", "w", encoding="utf-8") as file:
    file.write("be\na" + "\u0301" * 100_000 + "\u0323" * 100_000 + "\nba\n")
result = run("sort", "stacked", timeout=SECONDS_ALLOWED)
assert (result.exit_code, result.output) == (1, ["ba", "be"])
assert result.errors[0].startswith("stacked:2: ")
assert result.counts == "3 read: 2 listed, 0 merged, 1 set aside"

# A gloss may hold any marks, so these go on to be precomposed. The last kind came with Unicode 15,
# so an older Python leaves them out of order.
GLOSS_KINDS = {kind: pieces for kind, (pieces, _) in KINDS.items() if kind != "control characters"}
GLOSS_KINDS["new marks"] = "\U00010efd\U0001e08f\U0001e4ec\U0001e4ee\U0001e4ef"
for kind, pieces in GLOSS_KINDS.items():
    gloss = "a" + "".join(rng.choices(pieces, k=PIECE_COUNT)) + "a"
    result = sort(f"{kind} in a gloss", f"abo\t{gloss}", "--glosses")
    assert result.exit_code == 0, kind
    first, *others = result.output
    assert others == ["ba", "be"], kind

    # This ignores the order of the marks, since Python would take minutes to sort them.
    assert decomposed_counts(first) == decomposed_counts(f"abo\t{gloss}"), kind

padding = "".join(rng.choices(" \u00a0\u2000\u200b\ufeff", k=PIECE_COUNT))
result = sort("padding", f"abo\t{padding}female{padding}\t{padding}", "--glosses")
assert (result.exit_code, result.output) == (0, ["abo\tfemale", "ba", "be"])

# Only the last of these columns opens a cell.
result = sort("columns", "abo" + '\t\u00a0a""' * PIECE_COUNT + f'\t{padding}"', "--glosses")
assert (result.exit_code, result.output) == (1, ["be"])

# A title line may hold any marks too, and is quoted with its tabs if it's set aside.
for kind, pieces in {"marks": MARKS, "tabs": "\ta"}.items():
    title = "".join(rng.choices(pieces, k=PIECE_COUNT)) + "a"
    result = sort(f"{kind} in a title", title, "--titles", above="")
    first, *others = result.output
    assert (result.exit_code, others) == (0, ["ba"]), kind
    assert decomposed_counts(first) == decomposed_counts(title), kind

    result = sort(f"{kind} in a damaged title", f"{title}\ufffd", "--titles", above="")
    assert (result.exit_code, result.output) == (1, ["ba"]), kind
    assert result.errors[0].startswith(f'-:1: "{title}\ufffd" is set aside: '), kind
