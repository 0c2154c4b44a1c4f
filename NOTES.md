# Notes

## Open questions about the spec
- **Is the vertical line below (e̩, U+0329) an underdot?** It's the older way to print the same three
  letters, and some keyboards type it. So it's read as the dot, merged with it, and printed as it.
- **Which tones are there?** Low (grave), mid (no mark, or a macron) and high (acute). The caron,
  circumflex and tilde of some older spellings are set aside, as is the apostrophe of an elision.
- **What if the editors choose no tone order?** It's low, mid, high.
- **What if normalizing a second time does change a word?** Then Python can't be trusted with the
  others either, so the run stops, names the line and prints no list.

## Rules that must always hold
1. Words are in the order of the Yoruba alphabet, where gb, ẹ, ọ and ṣ are letters of their own.
   Tones count only when the letters tie, and then in the order that the editors chose.
2. Words that differ only in tone are never merged as duplicates.
3. A word lands in the same place however its marks were typed, and whichever list it came in.
4. Nothing silently disappears. Each headword is in the list, or set aside with its line number.
5. An explanation never disagrees with the list.
6. No word is sorted unless normalizing it a second time changed nothing.
7. A well-formed word is always listed, and a word with an unfamiliar character never is.
8. Two different entries never print as the same text.

## Other rules
- A g and a b with a hyphen or a space between them are two letters.
- A macron is kept, so n̄ and n are two headwords, though both have the mid tone.
- Spaces and tabs around a headword are dropped. Spaces inside it are kept as they were typed.
- Only the keyboard's space (U+0020) and hyphen (U+002D) are familiar. Their lookalikes are set aside.
- A character is judged by what it decomposes to, so the Kelvin sign (U+212A) is a K.
- A line with several faults is set aside for the first one in its decomposed text.
- A list may have LF or CR LF line ends, and may begin with a byte-order mark. Blank lines hold no
  headword, but they count in line numbers.
