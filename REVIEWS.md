# Reviews

## 2027-01-06, of 7400fd6 (after `sort --titles`)
**No bug found.**

### What I tried, on the built program
- 3,000 random merges of one to four lists, against a model of my own, with every mix of options and
  tone order. The list, the reported places, the counts and the exit code all agreed. So did sorting the
  list again, and the order and step that `explain` gave for two neighbours.
- Title lines that were damaged, repeated, missing, or only a no-break space or a byte-order mark.
- The same list twice, lists joined with `cat`, the program piped into itself, a link, a FIFO, a file
  cut short, and one replaced during a run. UTF-16, Windows-1252, and CR alone for line ends.
- Wrong and repeated options, file names and words that aren't UTF-8, a full disk, closed streams,
  and no Python beside the program.
- Size. A million lines took about 5 s and 1 GB, with or without glosses. Five million took 17 s and
  3.8 GB, 320 MB of glosses 17 s, and 57 MB of Chinese and Korean glosses 21 s.

### For the owner to decide
These follow the ticket, README.md or NOTES.md, or are left open by them, but could hurt an editor.
The worst is first. In the inputs, `\t` is a tab and `\n` a line break.

1. **With `--titles`, a list that has no titles loses its first entry, and the exit code is 0.**
   - After a list with titles, `ọkọ\thusband\nẹja\tfish\n` gives a list without ọkọ. It's reported as
     left out, but the counts say "0 set aside". This is the open question in NOTES.md.
   - If that list is the only one, ọkọ is printed at the top, before ẹja, and nothing is reported. If
     it's the first of several, it's the others' real titles that are reported and left out.
   - The program can make such a list itself: if every title line is set aside, its output has none.

   Should a left-out line change the exit code? Should a top line that could be an entry be reported?
2. **A spreadsheet cell with a line break in it cuts its gloss short, and can make up a headword.**
   With `--glosses`, `ilé\t"house\nhome\tn."\n` lists `ilé\t"house` and `home\tn."`, with no warning and
   exit code 0. More often the cell's last line is set aside for its quotation mark, but the cut gloss
   is still listed, as is a middle line such as `home`. Also, `"a, b"` keeps the quotation marks that a
   spreadsheet added, and doesn't merge with `a, b`. Should quoted cells be read, or set aside?
3. **`sort list.txt new.txt > list.txt` loses list.txt's words,** with no warning and exit code 0, as
   README.md says. Should an empty list be reported, or should there be an option for the output file?
4. **Title lines inside a list are sorted in as entries.** `cat ade.txt bisi.txt | headwords sort
   --glosses --titles` prints `Headword\tMeaning` at the top and again under H, with exit code 0. Should
   a line that's the same as the title line be reported?
5. **A list that's cut short just before a mark gives another word.** `ọkọ̀` less its last two bytes is
   listed as ọkọ, with exit code 0. The only sign is a last line with no line end, which is also common
   in sound lists. A cut inside a character is set aside.
6. **`explain --titles ba` takes the option for a word.** It says "ba comes before --titles", with exit
   code 0, and does likewise for `--glosses` and `--tone`. With two words as well, it exits with 2.
   Should a word that begins with two hyphens need `--` before it?
