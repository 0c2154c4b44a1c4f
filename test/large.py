#!/usr/bin/env python3
"""Sorts more words than any dictionary has, and compares the whole output with a plain model's.

The model never parses text. It makes each word from known letters and tones, works out the order
from those as README.md describes it, and types the word as several keyboards would.
"""
import itertools
import os
import random
import subprocess
import sys
import unicodedata
from collections import namedtuple

ALPHABET = "a b d e ẹ f g gb h i j k l m n o ọ p r s ṣ t u w y".split()
TONE_BEARERS = "a e ẹ i o ọ u m n".split()
TONES = {"\u0300": "low", "": "mid", "\u0304": "mid", "\u0301": "high"}
STRANGERS = ["c", "'", "07", "700", "7²", " 7", "\u030c", "\u0435", "\u200b", "\u2028", "\x00", "\U0001f941"]
SUPERSCRIPTS = str.maketrans("0123456789", "⁰¹²³⁴⁵⁶⁷⁸⁹")

Word = namedtuple("Word", "sounds number")
Sound = namedtuple("Sound", "gap letter is_capital mark")
rng = random.Random(1)


def make_word(letters):
    word = []
    for letter in rng.choices(letters, k=rng.randint(1, 6)):
        gap = rng.choice([""] * 10 + [" ", "-"]) if word else ""
        if letter == "b" and not gap and word and word[-1].letter == "g":
            gap = "-"  # Otherwise the two would spell gb.
        mark = rng.choice(list(TONES)) if letter in TONE_BEARERS else ""
        word.append(Sound(gap, letter, rng.random() < 0.1, mark))
    return Word(tuple(word), rng.choice([None] * 6 + [1, 2, 10, rng.randint(1, 99)]))


def typed(word):
    text = ""
    for gap, letter, is_capital, mark in word.sounds:
        base = unicodedata.normalize("NFD", letter.capitalize() if is_capital else letter)
        dot = rng.choice("\u0323\u0329") if "\u0323" in base else ""
        base = base.replace("\u0323", "")
        first, second = rng.sample([dot, mark], 2)
        composed = unicodedata.normalize("NFC", base + first)
        text += gap + rng.choice([base + first, composed]) + second
    digits = str(word.number or "")
    return text + rng.choice([digits, digits.translate(SUPERSCRIPTS)])


def printed(word):
    parts = (s.gap + (s.letter.capitalize() if s.is_capital else s.letter) + s.mark for s in word.sounds)
    return unicodedata.normalize("NFC", "".join(parts)) + str(word.number or "").translate(SUPERSCRIPTS)


def model_key(word, tone_order):
    return (
        [ALPHABET.index(sound.letter) for sound in word.sounds],
        [tone_order.index(TONES[sound.mark]) for sound in word.sounds],
        [["", " ", "-"].index(sound.gap) for sound in word.sounds],
        [sound.is_capital for sound in word.sounds],
        [sound.mark == "\u0304" for sound in word.sounds],
        [word.number] if word.number else [],
    )


def run(*arguments):
    return subprocess.run([os.environ["PROGRAM"], *arguments], capture_output=True, encoding="utf-8")


def check(line_count, tone_order):
    places, strange_places = {}, []
    for name in ["first", "second"]:
        with open(name, "w", encoding="utf-8") as file:
            for number in range(1, line_count // 2 + 1):
                # With few letters to choose from, many words tie.
                word = make_word(rng.choice([ALPHABET, ["g", "gb", "b", "ẹ"], ["n", "ọ"]]))
                if rng.random() < 0.01:
                    file.write(typed(word) + rng.choice(STRANGERS) + "\n")
                    strange_places.append(f"{name}:{number}")
                else:
                    file.write(typed(word) + "\n")
                    places.setdefault(word, []).append(f"{name}:{number}")

    words = sorted(places, key=lambda word: model_key(word, tone_order))
    tones = ["--tones", ",".join(tone_order)]
    result = run("sort", *tones, "--sources", "first", "second")
    assert result.returncode == 1, result.stderr[-500:]

    expected = ["\t".join([printed(word), *places[word]]) for word in words] + [""]
    for got, wanted in itertools.zip_longest(result.stdout.split("\n"), expected):
        assert got == wanted, f"expected {wanted!r}, but got {got!r}"

    *set_aside, counts, _ = result.stderr.split("\n")
    assert [line.split(": ")[0] for line in set_aside] == strange_places
    merged = line_count - len(words) - len(strange_places)
    assert counts == f"{line_count} read: {len(words)} listed, {merged} merged, {len(strange_places)} set aside"

    for at in rng.sample(range(1, len(words)), 5):
        earlier, later = words[at - 1], words[at]
        answer = run("explain", *tones, typed(later), typed(earlier)).stdout
        assert answer.startswith(f"{printed(earlier)} comes before {printed(later)}: "), answer


for order in itertools.permutations(["low", "mid", "high"]):
    check(5_000, order)
check(int(sys.argv[1]) if len(sys.argv) > 1 else 200_000, ["low", "mid", "high"])
