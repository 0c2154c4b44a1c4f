# Yoruba Headword Sorter

`headwords` merges contributors' word lists into one list in Yoruba dictionary order, however their
dots and accents were typed, and explains why one word comes before another.

Build it with `stet release -o out/headwords`, which needs Python 3.11 or later and a C compiler.
Keep the folder `headwords.foreign` beside the program. It holds the Python that decomposes the
words, which runs in a sandbox with no network and none of your files.

## Using it
A list is a UTF-8 file with one headword on each line. With no file, `sort` reads standard input.

    $ printf 'gbogbo\nọkọ́\nilé\n' > ade.txt
    $ printf 'ọkọ̀\nilé\ncoco\ngùn\n' > bisi.txt
    $ out/headwords sort ade.txt bisi.txt > list.txt
    bisi.txt:3: "coco" is set aside: unfamiliar character c (U+0063)
    7 read: 5 listed, 1 merged, 1 set aside
    $ cat list.txt
    gùn
    gbogbo
    ilé
    ọkọ̀
    ọkọ́
    $ out/headwords explain gbogbo gùn
    gùn comes before gbogbo: at letter 1, g is before gb in the alphabet.
    $ out/headwords explain --tones high,mid,low ọkọ̀ ọkọ́
    ọkọ́ comes before ọkọ̀: the letters tie, and on letter 3 (ọ), high is before low in the tone order high,mid,low.

- `--tones` sets the order of the tones for either command. The default is `low,mid,high`.
- `sort --sources` follows each printed line with every file and line that was merged into it,
  separated by tabs.
- A headword may end in a homograph number from 1 to 99, as in ẹ̀rọ1 or ẹ̀rọ². It prints in superscript.
- Words are printed precomposed (NFC). What's set aside, and the counts, go to standard error.
- Save the list under a new name. In `sort list.txt new.txt > list.txt`, the shell empties list.txt
  before it's read, and its words are lost.
- To explain a word that looks like an option, put `--` first, as in `explain -- -h ha`.

| Exit code | Meaning |
|-|-|
| 0 | Every headword has its place. |
| 1 | Some were set aside: for an unfamiliar character, a mark on the wrong letter, two dots or two tones on one letter, having no letters, or a gloss or title line that's damaged or has a control character. The rest are listed. |
| 2 | An option was wrong, a file couldn't be read, or Python couldn't start. There's no list. |
| 3 | Python's answer failed its check, or the output couldn't be written. |
| 101 | Python was killed or crashed. There's no list. |

### Glosses
With `sort --glosses`, a line's first tab ends its headword, and the rest is its gloss, in any
language. So a spreadsheet can be saved as tab-separated UTF-8 text, and merged whole.

    $ printf 'ọkọ̀\tvehicle\nilé\nẹ̀rọ2\tn.\tmachine\ngbogbo\n' > ade.txt
    $ printf 'ọkọ̀\tboat\nilé\thouse\nẹ̀rọ²\tn.\tmachine\n' > bisi.txt
    $ out/headwords sort --glosses ade.txt bisi.txt > list.txt
    7 read: 5 listed, 2 merged, 0 set aside
    $ cat list.txt
    ẹ̀rọ²	n.	machine
    gbogbo
    ilé	house
    ọkọ̀	vehicle
    ọkọ̀	boat

Each different gloss of a word gets a line, in the order in which they were first read, so name first
the list that has the main senses. A line with no gloss merges into its word's first gloss.

### Column titles
With `sort --titles`, each list's first line that isn't blank is its title line, in any language. It
isn't sorted or counted. The first one is printed at the top, precomposed and without the blanks at its
end. This works with or without `--glosses`.

    $ printf 'Headword\tMeaning\nọkọ̀\tvehicle\nilé\thouse\n' > ade.txt
    $ printf 'Ọ̀rọ̀\tÌtumọ̀\nẹja\tfish\nilé\thouse\n' > bisi.txt
    $ out/headwords sort --glosses --titles ade.txt bisi.txt > list.txt
    bisi.txt:1: "Ọ̀rọ̀	Ìtumọ̀" is left out: it's a title line, and differs from the one at the top
    4 read: 3 listed, 1 merged, 0 set aside
    $ cat list.txt
    Headword	Meaning
    ẹja	fish
    ilé	house
    ọkọ̀	vehicle

Check the lines that are left out, which don't change the exit code: if a list has no titles, its first
headword is taken for them. A title line that's damaged, or has a control character other than a tab,
is set aside and counted, and the first sound one goes at the top.

## The order
Each step counts only if all those above it tie, and within a step the leftmost difference decides.

1. **Letters:** a b d e ẹ f g gb h i j k l m n o ọ p r s ṣ t u w y. A word comes before the longer
   ones that begin with it. Hyphens, spaces and capitals are ignored here.
2. **Tones,** in the editors' order. Vowels, m and n can have a tone mark, and no mark means mid.
3. **Hyphens and spaces:** iléìwé, ilé ìwé, ilé-ìwé.
4. **Capitals:** ọ̀ṣun, Ọ̀ṣun.
5. **Macrons:** nkọ, n̄kọ.
6. **Homograph numbers:** ọkọ, ọkọ¹, ọkọ², ọkọ¹⁰.

Words are merged only if they tie on all six. NOTES.md has the finer points.

## What's proved, checked and tested
**Proved,** for any input and whatever decomposed text Python returns, when a command runs to its end
(exit code 0 or 1):
- **Reading.** `sort` reads each file once, and keeps every line that isn't blank, with its number.
  With `--titles` the first in each file is a title line, and no other line ever is.
- **Setting aside.** Any other line is listed if, in its decomposed text, the headword is a well-formed
  Yoruba word with or without a number, and any gloss has no U+FFFD and no control character but tabs.
  It's otherwise set aside for the first thing that's wrong with it. A headword with an unfamiliar
  character is never listed. src/orthography.stet says what's well formed, apart from the code.
- **Letters and tones.** A word's letters, tones, hyphens, spaces, capitals and number are the ones
  in that text, with gb, ẹ, ọ and ṣ as letters of their own.
- **Merging.** Two headwords are one word just when their text is identical, counting both kinds of
  underdot as one, and both kinds of digit. So words whose tone marks or numbers differ there are
  never merged, whatever their glosses are.
- **Glosses.** Each gloss of a line that isn't set aside is printed beside that line's word and
  number, trimmed and precomposed but otherwise unchanged. A word's different glosses get one line
  each, in the order first read, and its bare lines merge into the first. `--sources` gives just the
  places of the lines that were merged, in the order read.
- **Title lines.** A title line, less the blanks at its end, is set aside just when a gloss would be.
  The first that isn't is printed before every entry, precomposed but otherwise unchanged (after a
  byte-order mark, if it begins with one itself). No other is in the list, and each that would print
  differently is reported with its file and number. Only those that are set aside are counted.
- **Order.** The list follows all six steps above, with the tones ranked as the editors chose. The
  same words come in the same order, whatever their glosses are, whichever files they came in, in what
  order and how often.
- **Printing.** `sort` prints each entry once, in that order, and two different words never print as
  the same text. Before that, it reports each line that's set aside, with its file and number, and
  the four true counts. Its result is 0 just when nothing was set aside. In either command, the
  quote of a line that's set aside keeps its tabs, and has � for any other control character.
- **Explaining.** `explain` names first the word that `sort` lists first. The reason that it picks is
  the step that decides, and is true of the two words in that order.

**Checked on every run:** Python returns one line for each that it's given, and normalizing them a
second time changes nothing. It's proved that no command can use a word, a gloss or a title line
without that check.

**Only tested,** since the proofs stop here:
- That Python decomposes each line correctly, so that each way of typing a word gives the same text
  and no character is lost. A wrong answer that stayed the same a second time would pass the check.
- Putting a reason into English: what follows "is set aside:" and "comes before …:", including the
  letters, positions and numbers named there, what `explain` says of two words that are the same, and
  what's said of a title line that's left out.
- That precomposing puts no tab in a word, and no line break in a word, a gloss or a title line, and
  that a list sorted again with the same options comes back unchanged.
- Reading the command line, including `--tones`, `--glosses` and `--titles`, and exiting with the
  command's result.
- That good input does run to the end, and the messages and exit codes when a run stops early.

test/large.py compares the built program with a plain model on 200,000 lines, on 50,000 with glosses,
and on shorter lists with title lines. test/spellings.py does so on every character that Python's
Unicode defines, in a headword and in a gloss, and on every short run of awkward letters, marks and
digits. test/long_lines.py checks that no kind of very long line holds up a run. A million lines took
under 6 seconds and 1 GB, and with glosses about 8 seconds and 1.1 GB.
