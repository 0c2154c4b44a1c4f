# Yoruba Headword Sorter

`headwords` merges contributors' word lists into one list in Yoruba dictionary order, however their
dots and accents were typed, and explains why one word comes before another.

Build it with `stet release -o out/headwords`, which needs Python 3.11 or later and a C compiler.
Keep the folder `headwords.foreign` beside the program. It holds the Python that decomposes the
words, which runs in a sandbox with no network and none of your files.

## Using it
A list is a UTF-8 file with one headword on each line. With no file, `sort` reads standard input.

    $ printf 'gbogbo\nọkọ́\nilé\n' > ade.txt
    $ printf 'ọkọ̀\nilé\ncoco\ngùn\n' > bisi.txt
    $ out/headwords sort ade.txt bisi.txt > list.txt
    bisi.txt:3: "coco" is set aside: unfamiliar character c (U+0063)
    7 read: 5 listed, 1 merged, 1 set aside
    $ cat list.txt
    gùn
    gbogbo
    ilé
    ọkọ̀
    ọkọ́
    $ out/headwords explain gbogbo gùn
    gùn comes before gbogbo: at letter 1, g is before gb in the alphabet.
    $ out/headwords explain --tones high,mid,low ọkọ̀ ọkọ́
    ọkọ́ comes before ọkọ̀: the letters tie, and on letter 3 (ọ), high is before low in the tone order high,mid,low.

- `--tones` sets the order of the tones for either command. The default is `low,mid,high`.
- `sort --sources` follows each word with every file and line that had it, separated by tabs.
- Words are printed precomposed (NFC). What's set aside, and the counts, go to standard error.

| Exit code | Meaning |
|-|-|
| 0 | Every headword has its place. |
| 1 | Some were set aside: for an unfamiliar character, a mark on the wrong letter, two dots or two tones on one letter, or having no letters. The rest are listed. |
| 2 | An option was wrong, or a file couldn't be read. There's no list. |
| 3 | Python's answer failed its check, or the output couldn't be written. |

## The order
Each step counts only if all those above it tie, and within a step the leftmost difference decides.

1. **Letters:** a b d e ẹ f g gb h i j k l m n o ọ p r s ṣ t u w y. A word comes before the longer
   ones that begin with it. Hyphens, spaces and capitals are ignored here.
2. **Tones,** in the editors' order. Vowels, m and n can have a tone mark, and no mark means mid.
3. **Hyphens and spaces:** iléìwé, ilé ìwé, ilé-ìwé.
4. **Capitals:** ọ̀ṣun, Ọ̀ṣun.
5. **Macrons:** nkọ, n̄kọ.

Words are merged only if they tie on all five. NOTES.md has the finer points, and the open questions.

## What's proved, checked and tested
**Proved,** for whatever decomposed text Python returns:
- Two lines are merged only if that text is identical, counting both kinds of underdot as one. So
  words whose tone marks differ there are never merged. No word is listed twice.
- Each line that's read is either set aside with its number, or is a source of its word's entry.
- Entries are in order of their letters, and only then of their tones, ranked as the editors chose.
  Different words never tie, so the order of the input can't affect the order of the list.
- `explain` picks the same word to go first as `sort` does, and the difference in letters, tones,
  hyphens or spaces that it picks is the one that decides.

**Checked on every run:** Python returns one word for each that it's given, and normalizing them a
second time changes nothing. It's proved that decomposing can't succeed without that check.

**Only tested:** that Python decomposes correctly, so that each way of typing a word gives the same
text; finding the letters and tones in that text, and which lines to set aside; the alphabet itself;
ties on capitals and macrons; reading and numbering lines; and all wording and printing.
test/large.py compares the built program with a plain model on 200,000 lines. A million lines took
about 3 seconds and 800 MB.
