#!/usr/bin/env python3
"""Tries every character of Unicode, and every short run of the awkward ones, on the built program.

The proofs start from what Python's decomposition returns. This starts from what a contributor typed.
"""
import itertools
import os
import re
import subprocess
import sys
import unicodedata

TONE = "[\u0300\u0304\u0301]"
LETTER = f"(?:[eo]\u0323?{TONE}?|[aiumn]{TONE}?|s\u0323?|[bdfghjklprtwy])"
NUMBER = "(?<![ -])(?:[1-9][0-9]?|[¹²³⁴-⁹][⁰¹²³⁴-⁹]?)"
HEADWORD = re.compile(f"[ -]*{LETTER}(?:[ -]|{LETTER})*(?:{NUMBER})?", re.ASCII | re.IGNORECASE)
SUPERSCRIPTS = str.maketrans("0123456789", "⁰¹²³⁴⁵⁶⁷⁸⁹")
SPACES = " \u00a0\u202f\u205f\u2060\u3000\ufeff" + "".join(map(chr, range(0x2000, 0x200C)))
AWKWARD = "gbEsn -\u00e9\u1ecd\u0323\u0329\u0300\u0304\u0341"
AWKWARD_FOR_NUMBERS = "e -\u0329\u0301019⁰¹⁹"


def printed(typed):
    """Returns the word as the list should have it, or None if it should be set aside."""
    spelling = unicodedata.normalize("NFD", typed.replace("\u0329", "\u0323"))
    if not HEADWORD.fullmatch(spelling) or "  " in spelling:
        return None
    return unicodedata.normalize("NFC", spelling).translate(SUPERSCRIPTS)


def sort(lines, *options):
    result = subprocess.run(
        [os.environ["PROGRAM"], "sort", *options], input="\n".join(lines).encode(), capture_output=True
    )
    stdout, stderr = (stream.decode().split("\n")[:-1] for stream in (result.stdout, result.stderr))

    # splitlines knows every character that some program takes for the end of a line.
    hiding = [line for line in stdout + stderr if line.splitlines() != [line]]
    assert not hiding, f"these lines hide others: {hiding!a}"
    return result.returncode, stdout, stderr


def check(lines):
    trimmed = (line.strip(" \t\r\f") for line in lines)
    expected = [(number, printed(text)) for number, text in enumerate(trimmed, 1) if text]

    exit_code, rows, errors = sort(lines, "--sources")
    assert exit_code == 1, errors[-1:]
    *set_aside, counts = errors
    entries = [row.split("\t-:") for row in rows]
    fates = [(int(number), word) for word, *numbers in entries for number in numbers]
    fates += [(int(message.split(":")[1]), None) for message in set_aside]
    for got, wanted in itertools.zip_longest(sorted(fates, key=lambda fate: fate[0]), expected):
        assert got == wanted, f"expected {wanted!a}, but got {got!a}"

    words = [word for word, *_ in entries]
    assert len(set(words)) == len(words), "a word is listed twice"
    merged = len(expected) - len(words) - len(set_aside)
    assert counts == f"{len(expected)} read: {len(words)} listed, {merged} merged, {len(set_aside)} set aside"

    # Editors will merge the next contributions into this list, so it has to read back as itself.
    assert sort(reversed(words))[:2] == (0, words)


def check_glosses(glosses):
    """Gives them all to one word. At least one has to be listed, and none may have two quotation marks."""
    listed, refused, is_cell_open = {}, [], False
    for number, typed in enumerate(glosses, 1):
        gloss = typed.lstrip(SPACES).rstrip(SPACES + "\t\f\r")
        if is_cell_open or gloss.startswith('"'):
            is_cell_open ^= gloss.count('"') % 2 == 1
            refused.append(number)
        elif re.search("[\x00-\x08\x0a-\x1f\x7f-\x9f\u2028\u2029\ufffd]", gloss):
            refused.append(number)
        elif gloss:
            listed["ba\t" + unicodedata.normalize("NFC", gloss)] = None

    exit_code, rows, errors = sort([f"ba\t{gloss}" for gloss in glosses], "--glosses")
    assert exit_code == 1, errors[-1:]
    assert [int(message.split(":")[1]) for message in errors[:-1]] == refused
    for got, wanted in itertools.zip_longest(rows, listed):
        assert got == wanted, f"expected {wanted!a}, but got {got!a}"

    assert sort(rows, "--glosses")[:2] == (0, rows)


# This leaves out the code points that are unassigned, private or surrogates.
characters = [
    char
    for char in map(chr, range(sys.maxunicode + 1))
    if char != "\n" and unicodedata.category(char) not in ("Cn", "Co", "Cs")
]
check([f"{before}{char}" for char in characters for before in ("", "e")])
for awkward in [AWKWARD, AWKWARD_FOR_NUMBERS]:
    check(["".join(run) for size in range(5) for run in itertools.product(awkward, repeat=size)])

# A quotation mark alone opens a cell that nothing closes, so it goes last.
check_glosses([f"e{char}." for char in characters] + sorted(characters, key=lambda char: char == '"'))
check_glosses([gloss for char in characters for gloss in (f"{char}.", f".{char}")])

# Python may know an older Unicode than Stet, which precomposes the glosses. A list still has to read
# back as itself, so two spellings of a newer character mustn't be printed as two identical lines.
newer = [f"ba\t{char}" for char in map(chr, range(0x20000)) if unicodedata.category(char) == "Cn"]
exit_code, rows, _ = sort([*newer, "ba\t\U000105d2\u0307"], "--glosses")
assert exit_code == 0 and len(set(rows)) == len(rows)
assert sort(rows, "--glosses")[:2] == (0, rows)
