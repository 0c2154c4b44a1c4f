#!/usr/bin/env python3
"""Sorts more words than any dictionary has, and compares the whole output with a plain model's.

The model never parses text. It makes each word from known letters and tones, works out the order
from those as README.md describes it, and types the word as several keyboards would.
"""
import itertools
import random
import sys
import unicodedata
from collections import namedtuple
from dataclasses import dataclass, field

from program import as_input, place_in, run

ALPHABET = "a b d e ẹ f g gb h i j k l m n o ọ p r s ṣ t u w y".split()
TONE_BEARERS = "a e ẹ i o ọ u m n".split()
TONES = {"\u0300": "low", "": "mid", "\u0304": "mid", "\u0301": "high"}
STRANGERS = ["c", "'", "07", "700", "7²", " 7", "  a", "\u030c", "\u0435", "\u200b", "\u2028", "\x00", "\U0001f941"]
GLOSSES = ["house", "House", "n.\tcafé; cf. ọ̀dẹ̀dẹ̀", "\tboat", "[n\u0329]", "[ṇ]", "\u0301집 2", "c\u200d"]
BAD_GLOSSES = ["wat\ufffdr", "a\rb", "\fb", "b\x0b", "b\x85", "a\u2028b", "b\u2029"]
TITLES = [" \tỌ̀rọ̀\tÌtumọ̀ 2", "ilé1", "e\u0329\t집"]
SUPERSCRIPTS = str.maketrans("0123456789", "⁰¹²³⁴⁵⁶⁷⁸⁹")

Word = namedtuple("Word", "sounds number")
Sound = namedtuple("Sound", "gap letter is_capital mark")
Answer = namedtuple("Answer", "words output output_with_sources reported_places counts")
rng = random.Random(1)


def make_word(letters):
    word = []
    for letter in rng.choices(letters, k=rng.randint(1, 6)):
        gap = rng.choice([""] * 10 + [" ", "-"]) if word else ""
        if letter == "b" and not gap and word and word[-1].letter == "g":
            gap = "-"  # Otherwise the two would spell gb.
        mark = rng.choice(list(TONES)) if letter in TONE_BEARERS else ""
        word.append(Sound(gap, letter, rng.random() < 0.1, mark))
    return Word(tuple(word), rng.choice([None] * 6 + [1, 2, 10, rng.randint(1, 99)]))


def typed(word):
    text = ""
    for gap, letter, is_capital, mark in word.sounds:
        base = unicodedata.normalize("NFD", letter.capitalize() if is_capital else letter)
        dot = rng.choice("\u0323\u0329") if "\u0323" in base else ""
        base = base.replace("\u0323", "")
        first, second = rng.sample([dot, mark], 2)
        composed = unicodedata.normalize("NFC", base + first)
        text += gap + rng.choice([base + first, composed]) + second
    digits = str(word.number or "")
    return text + rng.choice([digits, digits.translate(SUPERSCRIPTS)])


def printed(word):
    parts = (s.gap + (s.letter.capitalize() if s.is_capital else s.letter) + s.mark for s in word.sounds)
    return unicodedata.normalize("NFC", "".join(parts)) + str(word.number or "").translate(SUPERSCRIPTS)


def model_key(word, tone_order):
    return (
        [ALPHABET.index(sound.letter) for sound in word.sounds],
        [tone_order.index(TONES[sound.mark]) for sound in word.sounds],
        [["", " ", "-"].index(sound.gap) for sound in word.sounds],
        [sound.is_capital for sound in word.sounds],
        [sound.mark == "\u0304" for sound in word.sounds],
        [word.number] if word.number else [],
    )


def typed_gloss(gloss):
    """Returns what follows the headword on its line."""
    if gloss is None:
        return rng.choice(["", "\t", " \t \t", "\t\u00a0\t\u200b"])
    text = unicodedata.normalize(rng.choice(["NFC", "NFD"]), gloss)
    start = rng.choice(["\t", " \t  ", "\t\u2000 \ufeff"])
    return start + text + rng.choice(["", " \t", "\r", "\u2060\t\u00a0\r"])


def typed_title(title):
    """Returns a list's lines as far as its title line."""
    text = unicodedata.normalize(rng.choice(["NFC", "NFD"]), title)
    return rng.choice(["", "\ufeff", "\n", "\ufeff\t\r\n\n"]) + text + rng.choice(["", " \t", "\r"]) + "\n"


def printed_lines(word, lines):
    """Takes the gloss and place of each line with this word. Returns each line's text and places."""
    glosses = list(dict.fromkeys(gloss for gloss, _ in lines if gloss))
    if not glosses:
        return [(printed(word), [place for _, place in lines])]
    return [
        (
            printed(word) + "\t" + unicodedata.normalize("NFC", wanted),
            [place for gloss, place in lines if (gloss or glosses[0]) == wanted],
        )
        for wanted in glosses
    ]


@dataclass
class Written:
    """What has been written in the lists. A place is a list's name and a line number."""

    entries: dict = field(default_factory=dict)  # For each word, the gloss and place of each of its lines.
    titles: dict = field(default_factory=dict)  # For each sound title line's place, how it would print.
    faulty_places: list = field(default_factory=list)


def write_list(written, name, line_count, has_glosses, title):
    top = typed_title(title) if title else ""
    title_number = top.count("\n")
    if title in BAD_GLOSSES:
        written.faulty_places.append(f"{name}:{title_number}")
    elif title:
        written.titles[f"{name}:{title_number}"] = unicodedata.normalize("NFC", title)

    with open(name, "w", encoding="utf-8") as file:
        file.write(top)
        for number in range(title_number + 1, title_number + line_count + 1):
            file.write(make_line(written, f"{name}:{number}", has_glosses) + "\n")


def make_line(written, place, has_glosses):
    """Returns an entry, which now and then has a fault, and records it."""
    # With few letters to choose from, many words tie.
    word = make_word(rng.choice([ALPHABET, ["g", "gb", "b", "ẹ"], ["n", "ọ"]]))
    gloss = rng.choice(GLOSSES + [None] * 4) if has_glosses else None
    ending = typed_gloss(gloss) if has_glosses else ""
    if rng.random() < 0.01:
        written.faulty_places.append(place)
        return typed(word) + rng.choice(STRANGERS) + ending
    if has_glosses and rng.random() < 0.01:
        written.faulty_places.append(place)
        return typed(word) + typed_gloss(rng.choice(BAD_GLOSSES))
    written.entries.setdefault(word, []).append((gloss, place))
    return typed(word) + ending


def model_answer(written, tone_order):
    words = sorted(written.entries, key=lambda word: model_key(word, tone_order))
    listed = [line for word in words for line in printed_lines(word, written.entries[word])]
    heading = list(written.titles.values())[:1]
    left_out = [place for place, title in written.titles.items() if title not in heading]

    sound = sum(len(lines) for lines in written.entries.values())
    faulty = len(written.faulty_places)
    return Answer(
        words=words,
        output=heading + [text for text, _ in listed],
        output_with_sources=heading + ["\t".join([text, *places]) for text, places in listed],
        reported_places=written.faulty_places + left_out,
        counts=f"{sound + faulty} read: {len(listed)} listed, {sound - len(listed)} merged, {faulty} set aside",
    )


def check_list(result, answer):
    assert result.exit_code == 1, result.errors[-5:]
    for got, wanted in itertools.zip_longest(result.output, answer.output_with_sources):
        assert got == wanted, f"expected {wanted!r}, but got {got!r}"


def check_reports(result, answer):
    assert [place_in(report) for report in result.reports] == answer.reported_places
    assert result.counts == answer.counts


def check_sorting_again(options, output):
    again = run("sort", *options, input=as_input(output))
    assert (again.exit_code, again.output) == (0, output), "the list didn't come back unchanged"


def check_explanations(tones, words):
    for at in rng.sample(range(1, len(words)), 5):
        earlier, later = words[at - 1], words[at]
        [sentence] = run("explain", *tones, typed(later), typed(earlier)).output
        assert sentence.startswith(f"{printed(earlier)} comes before {printed(later)}: "), sentence


def check(line_count, tone_order, has_glosses, titles=()):
    names, written = ["first", "second"], Written()
    for name, title in itertools.zip_longest(names, titles):
        write_list(written, name, line_count // 2, has_glosses, title)
    answer = model_answer(written, tone_order)

    tones = ["--tones", ",".join(tone_order)]
    options = tones + (["--glosses"] if has_glosses else []) + (["--titles"] if titles else [])
    result = run("sort", *options, "--sources", *names)
    check_list(result, answer)
    check_reports(result, answer)
    check_sorting_again(options, answer.output)
    check_explanations(tones, answer.words)


for order in itertools.permutations(["low", "mid", "high"]):
    check(5_000, order, has_glosses=False)
    check(5_000, order, has_glosses=True)
for pair in itertools.product([*TITLES, BAD_GLOSSES[0]], repeat=2):
    check(1_000, ["low", "mid", "high"], has_glosses=rng.random() < 0.5, titles=pair)
most_lines = int(sys.argv[1]) if len(sys.argv) > 1 else 200_000
check(most_lines, ["low", "mid", "high"], has_glosses=False)
check(most_lines // 4, ["low", "mid", "high"], has_glosses=True)
