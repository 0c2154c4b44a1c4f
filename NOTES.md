# Notes

## Open questions about the spec
- **Is the vertical line below (e̩, U+0329) an underdot?** It's the older way to print the same three
  letters, and some keyboards type it. So it's read as the dot, merged with it, and printed as it.
- **Which tones are there?** Low (grave), mid (no mark, or a macron) and high (acute). The caron,
  circumflex and tilde of some older spellings are set aside, as is the apostrophe of an elision.
- **What if the editors choose no tone order?** It's low, mid, high.
- **What if normalizing a second time does change a word?** Then Python can't be trusted with the
  others either, so the run stops, names the line and prints no list.
- **Should Python's answer be checked further?** The spec's check passes a wrong answer that stays
  the same a second time: a Python that turned grave accents into acute ones would merge bà with bá.
  The tests try the bundled Python on every character. Each run could also compare it with Stet's
  own Unicode tables, but the two may differ on new characters, and Python would add little.
- **Should `sort` refuse to print to one of its own lists?** `sort list.txt new.txt > list.txt` loses
  list.txt's words with no warning, since the shell empties it first. Refusing would tell the editor,
  but too late, and would stop a harmless rerun of `sort *.txt > list.txt`. An option that names the
  output file could do it safely.
- **Should other kinds of text file be read?** The lines of a UTF-16 list are set aside, and a list
  with CR alone for its line ends is set aside as one line. If lists are joined with `cat`, a
  byte-order mark in the middle sets aside the word after it.

## Rules that must always hold
1. Words are in the order of the Yoruba alphabet, where gb, ẹ, ọ and ṣ are letters of their own.
   Tones count only when the letters tie, and then in the order that the editors chose.
2. Words that differ only in tone are never merged as duplicates.
3. A word lands in the same place however its marks were typed, and whichever list it came in.
4. Nothing silently disappears. Each headword is in the list, or set aside with its line number.
5. An explanation never disagrees with the list.
6. No word is sorted unless normalizing it a second time changed nothing.
7. A well-formed word is always listed, and a word with an unfamiliar character never is.
8. Two different entries never print as the same text.

## Other rules
- A g and a b with a hyphen or a space between them are two letters.
- A macron is kept, so n̄ and n are two headwords, though both have the mid tone.
- Spaces, tabs, page breaks (form feeds) and CRs around a headword are dropped, and a line with
  nothing else is blank. Spaces inside a headword are kept as they were typed.
- Only the keyboard's space (U+0020) and hyphen (U+002D) are familiar. Their lookalikes are set aside.
- A character is judged by what it decomposes to, so the Kelvin sign (U+212A) is a K.
- A line with several faults is set aside for the first one in its decomposed text.
- A word that isn't UTF-8 is set aside, by either command. No word is set aside for its length.
- A list may have LF or CR LF line ends, and may begin with a byte-order mark. Blank lines hold no
  headword, but they count in line numbers.
