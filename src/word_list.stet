// Divides the lines of contributors' lists into headwords and those that an editor has to look at.
import ./dictionary { Occurrence, Place }
import ./headword { Headword, Problem }
import ./orthography { has_problem, has_stranger, is_headword, word_chars }

pub data Line { place: Place, text: Text }

// Returns the lines of a list that aren't blank.
pub fn number_lines(list_name: Str, contents: [u8]) -> List<Line> {
  claim are_lines_of(result, list_name, contents)

  rows = (contents.strip_prefix("\u{feff}") else contents).lines()
  var lines = List<Line>()
  for index, row in rows {
    invariant are_numbered(lines, list_name, rows_of(contents), index)

    place = Place { list_name, line_number: index + 1 }
    if Line.read(row, place) is some(line) { lines.push(line) }
  }

  lines
}

pub spec fn are_lines_of(lines: [Line], list_name: Str, contents: [u8]) -> Bool {
  are_numbered(lines, list_name, rows_of(contents), rows_of(contents).size)
}

// The rows that a text editor shows, blank or not.
spec fn rows_of(contents: [u8]) -> List<List<u8>> {
  if contents.starts_with("\u{feff}") { contents[3..].line_list() } else { contents.line_list() }
}

// True if `lines` has each of the first `count` rows that isn't blank. Rows are numbered from 1.
spec fn are_numbered(lines: [Line], list_name: Str, rows: [List<u8>], count: Int) -> Bool {
  require count <= rows.size

  indexes = range_list(0, count).filter(at => rows[at].trim().size > 0)
  lines.size == indexes.size and every nth, at in indexes {
    lines[nth].place.list_name == list_name
      and lines[nth].place.line_number == at + 1
      and lines[nth].text == rows[at].trim().utf8_lossy()
  }
}

// Returns none for a blank line. Bytes that aren't UTF-8 become U+FFFD, which is unfamiliar, so
// their line is set aside like any other.
fn Line.read(bytes: [u8], take place: Place) -> Line? {
  text = bytes.trim().utf8_lossy()
  if text.is_empty() { none } else { Line { place, text } }
}

pub data SetAside { line: Line, problem: Problem }
pub data Sifted { found: List<Occurrence> = [], set_aside: List<SetAside> = [] }

// `decomposed` has the decomposed text of each line.
pub fn sift(lines: [Line], decomposed: [Text]) -> Sifted {
  require decomposed.size == lines.size

  // Each line goes one way or the other, with its place, and none goes both.
  claim every at, line in lines { accounts_for(result, line, decomposed[at]) }
  claim result.found.size + result.set_aside.size == lines.size

  // The well-formed words are found, and the other lines are set aside for their true reasons.
  claim result.is_of(lines, decomposed)

  // A word with an unfamiliar character always reaches an editor.
  claim every at, line in lines {
    if has_stranger(decomposed[at]) { result.set_aside.any(aside => aside.line == line) }
  }

  var sifted = Sifted {}
  for index, line in lines {
    invariant are_found(sifted.found, lines, decomposed, index)
    invariant are_set_aside(sifted.set_aside, lines, decomposed, index)

    proof orthography.stranger_spoils_word(decomposed[index])
    word = Headword.parse(decomposed[index]) catch problem {
      sifted.set_aside.push(SetAside { line, problem })
      continue
    }

    sifted.found.push(Occurrence { word, place: line.place })
  }

  sifted
}

spec fn accounts_for(sifted: Sifted, line: Line, decomposed: Str) -> Bool {
  sifted.found.any(one => one.place == line.place and one.word.is_spelled(decomposed))
    or sifted.set_aside.any(aside => aside.line == line)
}

pub spec fn Sifted.is_of(self, lines: [Line], decomposed: [Text]) -> Bool {
  decomposed.size == lines.size
    and are_found(@found, lines, decomposed, lines.size)
    and are_set_aside(@set_aside, lines, decomposed, lines.size)
}

// True if `found` has just the headwords among the first `count` lines, in order.
spec fn are_found(found: [Occurrence], lines: [Line], decomposed: [Text], count: Int) -> Bool {
  require count <= lines.size and count <= decomposed.size

  indexes = range_list(0, count).filter(at => is_headword(word_chars(decomposed[at])))
  found.size == indexes.size and every nth, at in indexes {
    found[nth].place == lines[at].place and found[nth].word.is_spelled(decomposed[at])
  }
}

// True if `asides` has just the others.
spec fn are_set_aside(asides: [SetAside], lines: [Line], decomposed: [Text], count: Int) -> Bool {
  require count <= lines.size and count <= decomposed.size

  indexes = range_list(0, count).filter(at => not is_headword(word_chars(decomposed[at])))
  asides.size == indexes.size and every nth, at in indexes {
    asides[nth].line == lines[at] and has_problem(word_chars(decomposed[at]), asides[nth].problem)
  }
}
