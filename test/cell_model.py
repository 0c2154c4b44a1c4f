"""A plain model of which lines are in a quoted cell, written from the rule in README.md."""
import re

# These are dropped around a gloss, and may come before the quotation mark that opens a cell.
SPACES = " \u00a0\u202f\u205f\u2060\u3000\ufeff" + "".join(map(chr, range(0x2000, 0x200C)))


def numbers_in_cells(lines):
    numbered = ((number, line) for number, line in enumerate(lines, 1) if line.strip(" \t\f\r"))
    for number, line in numbered:
        if line.count('"') % 2 and re.search(f'(^|\t)[{SPACES}]*"', line):
            yield number
            for later_number, later in numbered:
                yield later_number
                if later.count('"') % 2:
                    break
