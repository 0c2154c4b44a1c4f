"""The Python side of normalizer.stet."""
import unicodedata


def decompose(texts: list[str]) -> list[str]:
    return [unicodedata.normalize("NFD", text) for text in texts]
