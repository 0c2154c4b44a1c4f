# Notes

## Open questions about the spec
- **Should a line with an even number of `"` ever open a cell?** By the rule, it doesn't. So if a bare
  inch mark shares a line with a cell that has a line break, as in `ìṣó\t2" nail\t"iron`, the cut gloss
  is listed. The cell's later lines are read as entries, and the exit code may be 0.

## Rules that must always hold
1. Words are in the order of the Yoruba alphabet, where gb, ẹ, ọ and ṣ are letters of their own.
   Tones count only when the letters tie, and then in the order that the editors chose.
2. Words that differ in tone or number are never merged, even with the same gloss.
3. A word lands in the same place however its marks and number were typed, whichever list it came
   in, and whatever its glosses are.
4. Nothing silently disappears. Each headword is in the list, or set aside with its line number.
   A title line prints the same as the one at the top, or is reported with its line number.
5. An explanation never disagrees with the list.
6. No word, gloss or title line is listed unless normalizing it a second time changed nothing.
7. A well-formed word is always listed, unless its gloss or a quoted cell sets its line aside. A word
   with an unfamiliar character never is. Digits are unfamiliar, except in a homograph number. A title
   line holds no word or gloss.
8. Two different entries never print as the same text.
9. With `--glosses`, every gloss is printed beside the very word and number that it came with, or
   its line is set aside.
10. A list printed without `--sources`, and sorted again with the same options, comes back unchanged.
11. With `--titles`, one title line at most is printed in the list, and it comes before every entry.
    Without it, no line is a title line.
12. A sort that runs to its end exits with 0 just when no line was set aside or left out.
13. With `--glosses`, no line of a quoted cell that's left open at a line's end is ever listed, and
    each that isn't blank is reported. README.md says which lines those are.

## Other rules
- In a headword, the vertical line below (e̩, U+0329) is the underdot, and is printed as it.
- The tones are low (grave), mid (no mark, or a macron) and high (acute). A caron, a circumflex, a
  tilde or an apostrophe in a headword sets it aside.
- If normalizing a second time changes any line, the run stops, names the line and prints no list.
  Python's answer is checked no further.
- A g and a b with a hyphen or a space between them are two letters.
- A macron is kept, so n̄ and n are two headwords, though both have the mid tone.
- Spaces, tabs, page breaks (form feeds) and CRs around a headword are dropped, and a line with
  nothing else is blank. A space inside a headword is kept, but two in a row set it aside, in either
  command: "it has two spaces in a row".
- Only the keyboard's space (U+0020) and hyphen (U+002D) are familiar. Their lookalikes are set aside.
- A character is judged by what it decomposes to, so the Kelvin sign (U+212A) is a K.
- A line with several faults is set aside for the first one in its decomposed text. Of a headword's
  faults, having no letters counts last, so `-  -` is set aside for its spaces.
- A word that isn't UTF-8 is set aside, by either command. No word is set aside for its length.
- A list may have LF or CR LF line ends, and may begin with a byte-order mark. Blank lines hold no
  headword, but they count in line numbers.
- UTF-16 lists, and lists with CR alone for their line ends, aren't read: their lines are set aside.
  So is a word after a byte-order mark in the middle of a list.
- The line separators, U+2028 and U+2029, don't end lines.
- A report shows control characters, line separators and direction marks as �, but a tab in a line
  that's set aside or left out shows as a tab. A tab in a file's name, or in the message that stops a
  run, shows as �.

### Homograph numbers
- A headword may end in a number from 1 to 99, with no leading zero, directly after its last letter
  and that letter's marks. Its digits are all plain or all superscript, and it prints in superscript.
- The number is the sixth step of the order, after macrons: unnumbered first, then by value.
- Digits that make no such number are unfamiliar, and the first of them is named.

### Glosses
- With `sort --glosses`, a line that isn't blank is cut at its first tab. If there's no headword
  before the tab, the line is set aside: "it has no letters".
- The gloss is the rest, with any further tabs, less the spaces at its start and any mix of spaces,
  tabs, page breaks and CRs at its end. If nothing is left, or there's no tab, the line is bare.
- Here the spaces are U+0020, U+00A0, U+2000 to U+200B, U+202F, U+205F, U+2060, U+3000 and U+FEFF.
  Inside a gloss they stay. Around a headword or a title line, and in a blank line, only U+0020 is one.
- A gloss is printed precomposed, and nothing else in it changes, so U+0329 stays. Two glosses are
  the same just when they print the same.
- A gloss that isn't UTF-8, or has U+FFFD, a line separator or a control character other than a tab,
  sets its line aside. The control characters are U+0000 to U+001F and U+007F to U+009F, so the joiners
  and direction marks that some scripts need are kept. A fault in the headword is reported first.
- The report quotes the whole line, with the blanks at its ends.
- Each different gloss of a word gets a line, in the order in which they were first read. A word's
  bare lines merge into its first gloss, and it prints alone if it has none.
- The spaces that may come before the `"` that opens a cell are those above. The line that closes a
  cell never opens another. Being in a cell is reported before any other fault.
- "Listed" counts the lines that are printed.

### Title lines
- With `sort --titles`, each list's first line that isn't blank is its title line, even if it's then
  set aside. A list that's named twice has its title line both times.
- A title line loses the spaces, tabs, page breaks and CRs at its end, and none at its start. The rest
  is precomposed, or set aside, just as a gloss is, even if another title line is already at the top.
- A report quotes a title line whole, with or without `--glosses`.
- A later title line that would print differently from the one at the top is reported as left out,
  after the lines that are set aside and before the counts.
- If the title line at the top itself begins with U+FEFF, a byte-order mark is printed before it.
  Otherwise the next sort would take that character for one, and drop it (rule 10).
