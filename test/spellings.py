#!/usr/bin/env python3
"""Tries every character of Unicode, and every short run of the awkward ones, on the built program.

The proofs start from what Python's decomposition returns. This starts from what a contributor typed.
"""
import itertools
import re
import sys
import unicodedata

from cell_model import SPACES, numbers_in_cells
from program import place_in, run

TONE = "[\u0300\u0304\u0301]"
LETTER = f"(?:[eo]\u0323?{TONE}?|[aiumn]{TONE}?|s\u0323?|[bdfghjklprtwy])"
NUMBER = "(?<![ -])(?:[1-9][0-9]?|[¹²³⁴-⁹][⁰¹²³⁴-⁹]?)"
HEADWORD = re.compile(f"[ -]*{LETTER}(?:[ -]|{LETTER})*(?:{NUMBER})?", re.ASCII | re.IGNORECASE)
SUPERSCRIPTS = str.maketrans("0123456789", "⁰¹²³⁴⁵⁶⁷⁸⁹")
AWKWARD = "gbEsn -\u00e9\u1ecd\u0323\u0329\u0300\u0304\u0341"
AWKWARD_FOR_NUMBERS = "e -\u0329\u0301019⁰¹⁹"


def printed(typed):
    """Returns the word as the list should have it, or None if it should be set aside."""
    spelling = unicodedata.normalize("NFD", typed.replace("\u0329", "\u0323"))
    if not HEADWORD.fullmatch(spelling) or "  " in spelling:
        return None
    return unicodedata.normalize("NFC", spelling).translate(SUPERSCRIPTS)


def sort(lines, *options):
    return run("sort", *options, input="\n".join(lines))


def check(lines):
    trimmed = (line.strip(" \t\r\f") for line in lines)
    expected = [(number, printed(text)) for number, text in enumerate(trimmed, 1) if text]

    result = sort(lines, "--sources")
    assert result.exit_code == 1, result.errors[-1:]
    entries = [row.split("\t-:") for row in result.output]
    fates = [(int(number), word) for word, *numbers in entries for number in numbers]
    fates += [(int(report.split(":")[1]), None) for report in result.reports]
    for got, wanted in itertools.zip_longest(sorted(fates, key=lambda fate: fate[0]), expected):
        assert got == wanted, f"expected {wanted!a}, but got {got!a}"

    words = [word for word, *_ in entries]
    assert len(set(words)) == len(words), "a word is listed twice"
    read, listed, set_aside = len(expected), len(words), len(result.reports)
    merged = read - listed - set_aside
    assert result.counts == f"{read} read: {listed} listed, {merged} merged, {set_aside} set aside"

    # Editors will merge the next contributions into this list, so it has to read back as itself.
    again = sort(reversed(words))
    assert (again.exit_code, again.output) == (0, words)


def check_glosses(glosses):
    """Gives them all to one word. At least one has to be listed, and at least one set aside."""
    lines = [f"ba\t{gloss}" for gloss in glosses]
    in_cells = set(numbers_in_cells(lines))
    listed, refused = {}, []
    for number, typed in enumerate(glosses, 1):
        gloss = typed.lstrip(SPACES).rstrip(SPACES + "\t\f\r")
        if number in in_cells or re.search("[\x00-\x08\x0a-\x1f\x7f-\x9f\u2028\u2029\ufffd]", gloss):
            refused.append(number)
        elif gloss:
            listed["ba\t" + unicodedata.normalize("NFC", gloss)] = None

    result = sort(lines, "--glosses")
    assert result.exit_code == 1, result.errors[-1:]
    assert [place_in(report) for report in result.reports] == [f"-:{number}" for number in refused]
    for got, wanted in itertools.zip_longest(result.output, listed):
        assert got == wanted, f"expected {wanted!a}, but got {got!a}"

    check_glosses_read_back(result.output)


def check_glosses_read_back(rows):
    again = sort(rows, "--glosses")
    assert (again.exit_code, again.output) == (0, rows)


# This leaves out the code points that are unassigned, private or surrogates.
characters = [
    char
    for char in map(chr, range(sys.maxunicode + 1))
    if char != "\n" and unicodedata.category(char) not in ("Cn", "Co", "Cs")
]
check([f"{before}{char}" for char in characters for before in ("", "e")])
for awkward in [AWKWARD, AWKWARD_FOR_NUMBERS]:
    check(["".join(chars) for size in range(5) for chars in itertools.product(awkward, repeat=size)])

# A quotation mark alone opens a cell that nothing closes. It goes last, so as to hide no others.
check_glosses([f"e{char}." for char in characters] + sorted(characters, key=lambda char: char == '"'))
check_glosses([gloss for char in characters for gloss in (f"{char}.", f".{char}")])

# Python may know an older Unicode than Stet, which precomposes the glosses. A list still has to read
# back as itself, so two spellings of a newer character mustn't be printed as two identical lines.
newer = [f"ba\t{char}" for char in map(chr, range(0x20000)) if unicodedata.category(char) == "Cn"]
result = sort([*newer, "ba\t\U000105d2\u0307"], "--glosses")
assert result.exit_code == 0 and len(set(result.output)) == len(result.output)
check_glosses_read_back(result.output)
