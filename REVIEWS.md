# Reviews

## 2027-01-06, of 7400fd6 (after `sort --titles`)
**No bug found.**

### What I tried, on the built program
- 3,000 random merges of one to four lists, against a model of my own, with every mix of options and
  tone order. The list, the reported places, the counts and the exit code all agreed. So did sorting the
  list again, and the order and step that `explain` gave for two neighbours.
- Title lines that were damaged, repeated, missing, or only a no-break space or a byte-order mark.
- The same list twice, lists joined with `cat`, the program piped into itself, a link, a FIFO, a file
  cut short, and one replaced during a run. UTF-16, Windows-1252, and CR alone for line ends.
- Wrong and repeated options, file names and words that aren't UTF-8, a full disk, closed streams,
  and no Python beside the program.
- Size. A million lines took about 5 s and 1 GB, with or without glosses. Five million took 17 s and
  3.8 GB, 320 MB of glosses 17 s, and 57 MB of Chinese and Korean glosses 21 s.

### For the owner to decide
These follow the ticket, README.md or NOTES.md, or are left open by them, but could hurt an editor.
The worst is first. In the inputs, `\t` is a tab and `\n` a line break.

1. **With `--titles`, a list that has no titles loses its first entry, and the exit code is 0.**
   - After a list with titles, `ọkọ\thusband\nẹja\tfish\n` gives a list without ọkọ. It's reported as
     left out, but the counts say "0 set aside". This is the open question in NOTES.md.
   - If that list is the only one, ọkọ is printed at the top, before ẹja, and nothing is reported. If
     it's the first of several, it's the others' real titles that are reported and left out.
   - The program can make such a list itself: if every title line is set aside, its output has none.

   Should a left-out line change the exit code? Should a top line that could be an entry be reported?
2. **A spreadsheet cell with a line break in it cuts its gloss short, and can make up a headword.**
   With `--glosses`, `ilé\t"house\nhome\tn."\n` lists `ilé\t"house` and `home\tn."`, with no warning and
   exit code 0. More often the cell's last line is set aside for its quotation mark, but the cut gloss
   is still listed, as is a middle line such as `home`. Also, `"a, b"` keeps the quotation marks that a
   spreadsheet added, and doesn't merge with `a, b`. Should quoted cells be read, or set aside?
3. **`sort list.txt new.txt > list.txt` loses list.txt's words,** with no warning and exit code 0, as
   README.md says. Should an empty list be reported, or should there be an option for the output file?
4. **Title lines inside a list are sorted in as entries.** `cat ade.txt bisi.txt | headwords sort
   --glosses --titles` prints `Headword\tMeaning` at the top and again under H, with exit code 0. Should
   a line that's the same as the title line be reported?
5. **A list that's cut short just before a mark gives another word.** `ọkọ̀` less its last two bytes is
   listed as ọkọ, with exit code 0. The only sign is a last line with no line end, which is also common
   in sound lists. A cut inside a character is set aside.
6. **`explain --titles ba` takes the option for a word.** It says "ba comes before --titles", with exit
   code 0, and does likewise for `--glosses` and `--tone`. With two words as well, it exits with 2.
   Should a word that begins with two hyphens need `--` before it?

## 2027-01-06, of 18b8058 (a second look at the same code)
**No bug found.**

### What I tried, on the program from `stet release`
- The whole sentence that `explain` prints, on 3,000 pairs of nearly equal words built from known
  letters, tones, gaps, capitals and numbers. They reached every step, and each sentence was right.
- Precomposing, against Python's, on 545,000 glosses: Korean jamo, Indic vowel signs, marks that block
  others, runs of up to 257 marks, and private characters. Also 290,000 short runs of sound and broken
  UTF-8, of which just the right ones were set aside.
- 200 sets of lists with glosses, merged in stages and all at once. The two ways gave the same list.
- Python killed at eight moments in a run, paused for 70 s, and short of memory. Each run gave the
  whole list, or none and exit code 2 or 101. Killing or interrupting the program left no Python behind.
- The program moved to a folder with a Yoruba name, started through a link, with no environment, with
  false Python modules in the current folder and on PYTHONPATH, and 60 times at once.
- 20,000 lists in one run, `-` twice, a folder, `<(…)`, a terminal, nonblocking pipes, input that comes
  a byte at a time, and slow readers of either output.
- Lists of 200,000 to a million lines that were sorted, reversed, all the same, all set aside, or tied
  but for tones, capitals or numbers. None took 4 s.

Under `ulimit -f 100`, a 10 MB list stops with exit code 101 and no list, and the message wrongly blames
"too many open files". I don't count that, since the list couldn't have been saved under that limit.

### For the owner to decide
The six cases above are still open. These also follow the rules as written, and each gives exit code 0
with no warning. The worst is first.

7. **A list that was saved with `--sources` and is merged again has its places taken for glosses.**
   With `--glosses`, `ilé\thouse\tade.txt:1\nomi\tade.txt:2\n` and `ilé\thouse\nomi\twater\n` give four
   lines: "house" is there twice, and the main sense of omi is "ade.txt:2". Should a gloss that ends in
   such a place be reported, or should README.md warn against merging that list again?
8. **A row with spaces in place of its tab becomes a headword,** if its gloss has only Yoruba's letters.
   With `--glosses`, `ilé    house\nomi water\nẹja\tfish\n` lists `ilé    house` and `omi water` as words.
   A doubled space also keeps `ilé  ìwé` from merging with `ilé ìwé`. Should a headword with two spaces
   in a row be set aside?
9. **An invisible character makes a gloss of its own.** If `ilé\t` and a no-break space (U+00A0) is read
   before `ilé\thouse`, the main sense of ilé looks empty. `house` followed by U+00A0 or U+200B, as in
   text pasted from a web page, is listed beside `house`. Should those be trimmed, or reported?
10. **A Unicode line separator (U+2028) hides the entries after it in a gloss or a title line.** With
    `--glosses`, `ilé\thouse`, U+2028, `omi\twater\n` is one entry, and omi has no place of its own.
    With `--titles`, a list with only those line ends is printed unsorted, as its title line, and counted
    as "0 read". A CR there would set the line aside. Should U+2028 do so too?
