# Notes

## Rules that must always hold
1. Words are in the order of the Yoruba alphabet, where gb, ẹ, ọ and ṣ are letters of their own.
   Tones count only when the letters tie, and then in the order that the editors chose.
2. A word lands in the same place however its marks and number were typed, whichever list it came
   in, and whatever its glosses are.
3. Words that differ in tone or number are never merged, even with the same gloss, and two different
   entries never print as the same text.
4. Nothing silently disappears. Each line that isn't blank is in the list, or is reported with its line
   number. A gloss is in the list only if it's beside the very word and number that it came with, and a
   title line only if it prints the same as the one at the top. A sort that runs to its end exits with 0
   just when no line was set aside or left out.
5. A well-formed word is always listed, unless its gloss or a quoted cell sets its line aside. A word
   with an unfamiliar character never is, and digits are unfamiliar except in a homograph number. With
   `--glosses`, no line of a quoted cell that's left open at a line's end is ever listed.
6. With `--titles`, one title line at most is printed in the list, and it comes before every entry.
   Without it, no line is a title line. A title line holds no word or gloss.
7. No word, gloss or title line is listed unless normalizing it a second time changed nothing.
8. A list printed without `--sources`, and sorted again with the same options, comes back unchanged.
9. An explanation never disagrees with the list.

## Other rules
These are the ones that neither SPEC.md nor README.md gives. *Blanks* are the keyboard's space (U+0020),
tabs, page breaks (form feeds) and CRs.

### Lists
- A list may have LF or CR LF line ends, and may begin with a byte-order mark. The line separators,
  U+2028 and U+2029, don't end lines.
- A line with nothing but blanks is blank. It holds no headword, but it counts in line numbers.

### Headwords
- The blanks around a headword are dropped, and a single space inside it is kept.
- The vertical line below (e̩, U+0329) is the underdot, and is printed as it.
- A caron, a circumflex, a tilde and an apostrophe are unfamiliar. So are the lookalikes of the
  keyboard's space and hyphen (U+002D).
- A character is judged by what it decomposes to, so the Kelvin sign (U+212A) is a K.
- A g and a b with a hyphen or a space between them are two letters.
- A homograph number comes directly after the last letter and that letter's marks. It has no leading
  zero, and its digits are all plain or all superscript.
- No word is set aside for its length.
- `explain` sets aside the same words as a plain `sort`. It takes an option that it doesn't have for a
  word, so `explain --titles ba` compares `--titles` with `ba`.

### Glosses
- A gloss keeps any further tabs. It loses the spaces at its start, and any mix of spaces and blanks at
  its end. If nothing is left, or there's no tab, the line has no gloss.
- There, and before the `"` that opens a cell, the spaces are all those that README.md lists. Inside a
  gloss they stay.
- Precomposing leaves U+0329 in a gloss as it is. Two glosses are the same just when they print the same.
- The control characters are U+0000 to U+001F and U+007F to U+009F, so the joiners and direction marks
  that some scripts need are kept.
- The line that closes a cell never opens another.

### Title lines
- A list's first line that isn't blank is its title line even if it's then set aside. A list that's
  named twice has its title line both times.
- A title line loses nothing at its start. One with a fault is set aside even if another title line is
  already at the top.
- If the title line at the top itself begins with U+FEFF, a byte-order mark is printed before it.
  Otherwise the next sort would take that character for one, and drop it (rule 8).

### Reports
- The lines that are set aside come first, then the title lines that are left out, and then the counts.
- A line with several faults is set aside for the first one in its decomposed text, so a headword's comes
  before a gloss's, and of digits that make no number, the first is named. But being in a quoted cell
  comes before any other fault. Having no letters is the last of a headword's, so `-  -` is set aside for
  its spaces.
- Two spaces are reported as "it has two spaces in a row". With `--glosses`, a line with no headword
  before its tab is reported as "it has no letters".
- A title line, and any line that's read with `--glosses`, is quoted whole, with the blanks at its ends.
- A report shows line separators and direction marks as �, like control characters. A tab shows as a tab
  in a line that's set aside or left out, but as � in a file's name or in the message that stops a run.
- If normalizing a second time changes a line, the message that stops the run names that line.
