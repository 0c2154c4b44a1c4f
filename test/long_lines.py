#!/usr/bin/env python3
"""Checks that no line takes much longer than its size warrants, whatever it's made of.

Each line here takes about a second at most. Work that grew with the square of its size would take
minutes.
"""
import os
import random
import subprocess
import sys
import unicodedata

PIECE_COUNT = 500_000
SECONDS_ALLOWED = 20

# Some of these, such as U+0F73, only turn into marks when they're decomposed.
MARKS = [
    char
    for char in map(chr, range(sys.maxunicode + 1))
    if unicodedata.combining(unicodedata.normalize("NFD", char)[0])
]
HIDDEN_MARKS = [char for char in MARKS if not unicodedata.combining(char)]
SYLLABLES = ["gb\u00e9\u0323", "\u1ecd\u0300", "O\u0301\u0323", "n\u0304", "\u1e63a", "-i", " u"]

# What a line is made of, and whether that makes a headword.
KINDS = {
    "Yoruba marks": ("\u0300\u0301\u0304\u0323\u0329", False),
    "all marks": (MARKS, False),
    "hidden marks": (HIDDEN_MARKS, False),
    "foreign letters": ("c\u01d8\u1ec7\u1f82\ud55c\U0001f941", False),
    "control characters": ("\x00\x1b\u202e", False),
    "syllables": (SYLLABLES, True),
    "gaps": (" -", True),
}

rng = random.Random(1)
for kind, (pieces, is_headword) in KINDS.items():
    drawn = rng.choices(pieces, k=PIECE_COUNT)
    for arrangement in [drawn, sorted(drawn), sorted(drawn, reverse=True)]:
        line = "a" + "".join(arrangement) + "a"
        try:
            result = subprocess.run(
                [os.environ["PROGRAM"], "sort"],
                input=f"be\n{line}\nba\n".encode(),
                capture_output=True,
                timeout=SECONDS_ALLOWED,
            )
        except subprocess.TimeoutExpired:
            sys.exit(f"a line of {kind} took more than {SECONDS_ALLOWED} seconds")

        listed = [unicodedata.normalize("NFC", line)] if is_headword else []
        assert result.returncode == (0 if is_headword else 1), kind
        assert result.stdout.decode().split("\n") == [*listed, "ba", "be", ""], kind
        assert result.stderr.startswith(b"3 read: " if is_headword else b"-:2: "), kind
