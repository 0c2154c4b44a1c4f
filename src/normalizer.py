"""The Python side of normalizer.stet."""
import itertools
import re
import unicodedata

# unicodedata's time grows with the square of the number of marks in a row that are out of order. So
# wherever there could be many, they're sorted first, which gives the same answer.
LONG_NON_ASCII_RUN = re.compile(r"[^\x00-\x7f]{100,}")


def decompose(texts: list[str]) -> list[str]:
    return [unicodedata.normalize("NFD", LONG_NON_ASCII_RUN.sub(sort_marks, text)) for text in texts]


def sort_marks(match: re.Match) -> str:
    # Each character is decomposed first, since that can turn it into marks.
    chars = "".join(unicodedata.normalize("NFD", char) for char in match[0])
    runs = itertools.groupby(chars, key=lambda char: unicodedata.combining(char) > 0)
    return "".join("".join(sorted(run, key=unicodedata.combining)) for _, run in runs)
