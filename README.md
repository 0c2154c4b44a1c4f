# Yoruba Headword Sorter

`headwords` is a command for the editors of a Yoruba dictionary. It merges their contributors' word lists
into one list in dictionary order, however the dots and accents were typed. If it can't read a line, it
sets that line aside and tells the editor where it is. It can also explain why one word comes before
another.

## Merging lists
Build the program with `stet release -o out/headwords`, which needs Python 3.11 or later and a C compiler.
Keep the folder `headwords.foreign` beside the program. It holds the Python that decomposes the words
into letters and marks, which runs in a sandbox with no network and none of your files.

A list is a UTF-8 file with one headword on each line. Give the lists' names to `sort`, and save what it
prints under a new name.

    $ printf 'gbogbo\nọkọ́\nilé\n' > ade.txt
    $ printf 'ọkọ̀\nilé\ncoco\ngùn\n' > bisi.txt
    $ out/headwords sort ade.txt bisi.txt > list.txt
    bisi.txt:3: "coco" is set aside: unfamiliar character c (U+0063)
    7 read: 5 listed, 1 merged, 1 set aside
    $ cat list.txt
    gùn
    gbogbo
    ilé
    ọkọ̀
    ọkọ́

Both lists had ilé, so it's listed once. The words ọkọ̀ and ọkọ́ differ in tone, so both are kept. Yoruba
has no c, so coco is set aside for an editor to look at.

The list goes to standard output, with its letters and marks precomposed (Unicode's form NFC). The lines
that are set aside go to standard error, followed by the counts. If you name no file, `sort` reads
standard input.

| Option | What it does |
|-|-|
| `--tones ORDER` | It sets the order of the tones. The default is `low,mid,high`. |
| `--sources` | It follows each entry with every file and line that was merged into it, separated by tabs. |
| `--glosses` | It keeps each word's meaning beside it. See [Glosses](#glosses). |
| `--titles` | It keeps a line of column titles at the top. See [Column titles](#column-titles). |

| Exit code | Meaning |
|-|-|
| 0 | No line was set aside or left out. |
| 1 | Some lines were set aside, or a title line was left out. The rest are listed. |
| 2 | An option was wrong, a file couldn't be read, or Python couldn't start. There's no list. |
| 3 | Python's answer failed its check, or the output couldn't be written. |
| 101 | Python was killed or crashed. There's no list. |

## The order
Two words are compared in six steps. Each step counts only if all those above it tie, and within a step
the leftmost difference decides. Words are merged only if they tie on all six.

1. **Letters** come in the order a b d e ẹ f g gb h i j k l m n o ọ p r s ṣ t u w y. A word comes before
   the longer ones that begin with it. Hyphens, spaces and capitals are ignored here.
2. **Tones** come in the editors' order. Vowels, m and n can have a tone mark. A grave accent is low, an
   acute accent is high, and a macron or no mark is mid.
3. **Hyphens and spaces** give the order iléìwé, ilé ìwé, ilé-ìwé.
4. **Capitals** come after small letters, as in ọ̀ṣun, Ọ̀ṣun.
5. **Macrons** come after unmarked letters, as in nkọ, n̄kọ.
6. **Homograph numbers** give the order ọkọ, ọkọ¹, ọkọ², ọkọ¹⁰. A headword may end in a number from 1 to
   99, as in ẹ̀rọ1 or ẹ̀rọ², and it's printed in superscript.

`explain` says which of two words comes first, and why. It takes `--tones` too.

    $ out/headwords explain gbogbo gùn
    gùn comes before gbogbo: at letter 1, g is before gb in the alphabet.
    $ out/headwords explain --tones high,mid,low ọkọ̀ ọkọ́
    ọkọ́ comes before ọkọ̀: the letters tie, and on letter 3 (ọ), high is before low in the tone order high,mid,low.

To explain a word that looks like an option, put `--` first, as in `explain -- -h ha`.

## Glosses
With `sort --glosses`, a line's first tab ends its headword, and the rest is its gloss, in any
language. So a spreadsheet can be saved as tab-separated UTF-8 text, and merged whole.

    $ printf 'ọkọ̀\tvehicle\nilé\nẹ̀rọ2\tn.\tmachine\ngbogbo\n' > ade.txt
    $ printf 'ọkọ̀\tboat\nilé\thouse\nẹ̀rọ²\tn.\tmachine\n' > bisi.txt
    $ out/headwords sort --glosses ade.txt bisi.txt > list.txt
    7 read: 5 listed, 2 merged, 0 set aside
    $ cat list.txt
    ẹ̀rọ²	n.	machine
    gbogbo
    ilé	house
    ọkọ̀	vehicle
    ọkọ̀	boat

Each different gloss of a word gets a line, and each such line counts as listed. They come in the order
in which they were first read, so name first the list that has the main senses. A line with no gloss
merges into its word's first gloss, and a word that has none is printed alone.

Spaces at either end of a gloss are dropped, including no-break and zero-width ones. These spaces are
U+0020, U+00A0, U+2000 to U+200B, U+202F, U+205F, U+2060, U+3000 and U+FEFF.

## Column titles
With `sort --titles`, each list's first line that isn't blank is its title line, in any language. It
isn't sorted, and it's only counted if it's set aside. The first one that isn't set aside is printed at
the top, precomposed and without the blanks at its end. A later one that would print differently is
reported as left out. This works with or without `--glosses`.

    $ printf 'Headword\tMeaning\nọkọ̀\tvehicle\nilé\thouse\n' > ade.txt
    $ printf 'Ọ̀rọ̀\tÌtumọ̀\nẹja\tfish\nilé\thouse\n' > bisi.txt
    $ out/headwords sort --glosses --titles ade.txt bisi.txt > list.txt
    bisi.txt:1: "Ọ̀rọ̀	Ìtumọ̀" is left out: it's a title line, and differs from the one at the top
    4 read: 3 listed, 1 merged, 0 set aside
    $ cat list.txt
    Headword	Meaning
    ẹja	fish
    ilé	house
    ọkọ̀	vehicle

## What's set aside
A line is set aside for any of these reasons.
- It's damaged, which means that it isn't UTF-8 or has the character � (U+FFFD).
- Its headword has an unfamiliar character, a mark on the wrong letter, two dots or two tones on one
  letter, two spaces in a row, or no letters.
- It has a line separator (U+2028 or U+2029), or a control character other than a tab, in a gloss or a
  title.
- It's part of a spreadsheet's quoted cell that isn't closed on its line.

That last reason applies only with `--glosses`. A line opens a cell if it has an odd number of `"`, and
any of its columns begins with one, after any spaces. A title line can open one too. That line is set
aside, and so is each later one that isn't blank, up to and including the next with an odd number of `"`,
or else to the end of that list.

## Limits
### Files
- Save the list under a new name. In `sort list.txt new.txt > list.txt`, the shell empties list.txt
  before it's read, and its words are lost.
- Name the lists, and don't join them with `cat`. If they're joined, a later title line is read as an
  entry, and a byte-order mark sets its word aside.
- Don't merge a list again if it was saved with `--sources`, since `--glosses` takes its places for glosses.
- UTF-16 lists, and lists with CR alone for their line ends, aren't read. Their lines are set aside.
- A file that's cut short between two characters isn't noticed. If ọkọ̀ loses its last mark that way, it's
  listed as ọkọ.
- All the lists are held in memory. A million lines took under 6 seconds and 1 GB, and with glosses about
  8 seconds and 1.1 GB.

### Spreadsheets
- Spaces don't stand for the tab. Two in a row set the line aside, but `omi water`, with one space, can't
  be told from a phrase, and is listed as a headword.
- Invisible characters other than the spaces listed above, such as U+200E, make a gloss different.
- Quotation marks that leave no cell open are ordinary text, as in `2" nail`. So `"a, b"` keeps them, and
  doesn't merge with `a, b`.
- A line with an even number of `"` never opens a cell. So a bare inch mark beside a broken cell hides it.
  The cut gloss is then listed, the cell's later lines are read as entries, and the exit code may be 0.
- With `--titles`, a list that has no titles has its first entry taken for them. In a later list, that
  entry is reported as left out. In the first list, it's printed at the top, out of order, and isn't reported.

NOTES.md has the finer points of the rules.

## What's proved and what's only tested
Python first decomposes each line into letters and marks. The proofs take its answer as the line's
text, so they hold of what was typed only if that answer is right, which is tested and not proved.

### Proved
The compiler proves these for any input, whenever a command runs to its end (exit code 0 or 1). In
src/main.stet, the claims on `sort` name the promises that they back.
- **Reading.** `sort` reads each file that's named, and every line that isn't blank, with its number.
  With `--titles` the first in each file is a title line, and no other line ever is.
- **Quoted cells.** With `--glosses`, the lines of a cell that's opened as above, and no others, are set
  aside for that. None of them is listed or printed at the top.
- **Setting aside.** A line that's neither a title line nor in such a cell is listed if its headword is a
  well-formed Yoruba word, with or without a number, and its gloss has no damage (�), no line separator
  and no control character but tabs. Otherwise it's set aside, for its first fault. A headword with an
  unfamiliar character, or with two spaces in a row, is never listed. src/orthography.stet says what's
  well formed.
- **Letters and tones.** A word is read with just the letters, tones, hyphens, spaces, capitals and
  number that it has, and gb, ẹ, ọ and ṣ are letters of their own.
- **Merging.** Identical headwords are merged, and no others are. Both kinds of underdot count as one,
  as do plain and superscript digits. So words that differ in tone or number are never merged, whatever
  their glosses are.
- **Glosses.** Unless its line is set aside, each gloss is printed beside its own word and number,
  trimmed and precomposed but otherwise unchanged. A word's different glosses get one line each, in the
  order first read, and its lines with no gloss merge into the first. `--sources` gives just the places
  of the lines that were merged, in the order read.
- **Title lines.** A title line loses the blanks at its end. If it then has damage, a line separator
  or a control character other than a tab, or if it opens a cell, it's set aside. The first sound one is
  printed before every entry, precomposed. No later one is printed in the list, and each that differs from
  it is reported with its file and line number. Sound title lines aren't in the counts.
- **Order.** The list follows all six steps above, with the tones in the chosen order. It makes no
  difference to a word's place what its glosses are, or where, when or how often it was read.
- **Printing.** `sort` prints each entry once, and two different words never print as the same text.
  It reports each line that's set aside, with its file and line number, and the four true counts.
- **Exit code.** The result of `sort` is 0 if no line was set aside or left out, and 1 otherwise.
- **Quoting.** Where either command quotes a line that's set aside, a tab shows as a tab, and any other
  control character as �. A headword that's read without `--glosses` has lost the blanks at its ends
  by then, including tabs.
- **Explaining.** `explain` names first the word that `sort` lists first. It finds the step that
  decides between them, but the reason that it then prints is only tested.

### Checked on every run
The program checks that Python returns one line for each that it's given, and that normalizing them a
second time changes nothing. If either check fails, the run stops and prints no list. Python's answer is
checked no further. It's proved that no command can use a word, a gloss or a title line without those
checks.

### Only tested
- Python decomposes each line correctly, so that each way of typing a word gives the same text and no
  character is lost. A wrong answer that stayed the same a second time would pass the checks.
- The printed reasons are right. They say why a line is set aside or left out, and why one word comes
  before another or is the same, and they name letters, positions and numbers.
- Precomposing puts no tab in a word, and no line break or line separator in a word, a gloss or a title
  line.
- A list printed without `--sources`, and sorted again with the same options, comes back unchanged.
- The command line is read correctly, including the options and `explain`'s two words, and the program
  exits with the command's result.
- Good input does run to the end, and a run that stops early has the right message and exit code.

`stet prove` checks the proofs, and `stet test --scripts` runs the tests. Those in src/ sit beside their
modules, and these scripts try the built program.
- test/large.py compares it with a plain model on 200,000 lines, on 50,000 with glosses, and on shorter
  lists with title lines.
- test/spellings.py does so on every character that Python's Unicode defines, in a headword and in a
  gloss, and on every short run of awkward letters, marks and digits.
- test/merges.py mixes quotation marks, invisible spaces and line separators, and sorts each merge again.
- test/long_lines.py checks that no kind of very long line holds up a run.
- test/run.sh checks the exit codes, including those for a missing file and a full disk.

## Finding your way in the code
Start at `sort` in src/main.stet, which takes the lists through these modules in turn.
1. src/word_list.stet cuts each file into lines, and decides what kind of line each one is.
2. src/decomposition.stet has Python decompose them, and checks its answer.
3. src/sifting.stet makes each line an entry or a title, or sets it aside. It reads words with
   src/headword.stet, and glosses and titles with src/free_text.stet.
4. src/dictionary.stet merges the entries, and orders them by the keys from src/sort_key.stet.
5. src/report.stet words the list, the reports and the counts.
