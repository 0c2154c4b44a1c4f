// Divides the lines of contributors' lists into entries, title lines and those that an editor has
// to look at.
import unicode/forms
import ./dictionary { Occurrence, Place }
import ./free_text { FreeText }
import ./headword { Headword }
import ./orthography { has_problem, has_stranger, is_headword, word_chars }
import ./padding
import ./word_list { Format, Line }

// Why an editor has to look at a line.
pub type Reason =
  | bad_headword(headword.Problem)
  | bad_char(Char)  // A gloss or a title line can't have this character.
  | open_cell

pub data SetAside { line: Line, reason: Reason }

// A title line that isn't set aside, and its text as it would be printed.
pub data Title { line: Line, text: Text }

pub data Sifted {
  found: List<Occurrence> = [],
  titles: List<Title> = [],
  set_aside: List<SetAside> = [],
}

// `decomposed` has the decomposed text of each line.
pub fn sift(lines: [Line], decomposed: [Text], format: Format) -> Sifted {
  require decomposed.size == lines.size

  // Each line goes just one of the three ways, with its place.
  claim every at, line in lines { accounts_for(result, line, decomposed[at], format) }
  claim result.found.size + result.titles.size + result.set_aside.size == lines.size

  // The well-formed lines are kept, and the others are set aside for their true reasons.
  claim result.is_of(lines, decomposed, format)

  // A word with an unfamiliar character always reaches an editor.
  claim every at, line in lines {
    if not line.is_title and has_stranger(headword_in(decomposed[at], format)) {
      result.set_aside.any(aside => aside.line == line)
    }
  }

  // So does each line of a cell that has a line break, whatever else is right or wrong with it.
  claim every line in lines {
    if line.is_in_cell { result.set_aside.has(SetAside { line, reason: :open_cell }) }
  }

  var sifted = Sifted {}
  for index, line in lines {
    invariant are_found(sifted.found, lines, decomposed, format, index)
    invariant are_titles(sifted.titles, lines, decomposed, format, index)
    invariant are_set_aside(sifted.set_aside, lines, decomposed, format, index)

    proof orthography.stranger_spoils_word(headword_in(decomposed[index], format))
    {
      if line.is_in_cell { fail Reason.open_cell }
      if line.is_title {
        sifted.titles.push(Title { line, text: parse_title(decomposed[index]) })
      } else {
        sifted.found.push(parse_line(decomposed[index], line.place, format))
      }
    } catch reason {
      sifted.set_aside.push(SetAside { line, reason })
    }
  }

  sifted
}

fn parse_title(decomposed: Str) -> Text { parse_free_text(decomposed.trim_end()).text }

// A line is decomposed whole and only cut here, so a gloss can't get parted from its word.
fn parse_line(decomposed: Str, place: Place, format: Format) -> Occurrence {
  claim succeeds == is_well_formed(decomposed, format)
  claim if succeeds {
    result.place == place and is_read_from(result, decomposed, format)
  }

  claim if fails reason { is_first_fault(reason, decomposed, format) }

  if format is :plain {
    return Occurrence { word: parse_headword(decomposed), place }
  }

  (before, after) = decomposed.cut('\t')
  word = parse_headword(before.trim())
  meaning = padding.trim_end(padding.trim_start(after else ""))
  Occurrence {
    word,
    gloss: if meaning.is_empty() { none } else { parse_free_text(meaning) },
    place,
  }
}

fn parse_headword(decomposed: Str) -> Headword {
  Headword.parse(decomposed) catch problem { fail Reason.bad_headword(problem) }
}

fn parse_free_text(decomposed: Str) -> FreeText {
  FreeText.parse(decomposed) catch bad { fail Reason.bad_char(bad.char) }
}

spec fn headword_in(line: Str, format: Format) -> Str {
  if format is :plain { line } else { line[..line.find('\t') else line.size].trim() }
}

// This is empty if the line is bare.
spec fn gloss_in(line: Str, format: Format) -> [Int] {
  (:glossed, some(tab)) = (format, line.find('\t')) else return []
  padding.without_end(padding.without_start(utf8_chars(line[tab + 1..])))
}

spec fn is_well_formed(line: Str, format: Format) -> Bool {
  is_headword(word_chars(headword_in(line, format))) and free_text.is_sound(gloss_in(line, format))
}

spec fn is_read_from(one: Occurrence, line: Str, format: Format) -> Bool {
  meaning = gloss_in(line, format)
  one.word.is_spelled(headword_in(line, format))
    and if meaning.is_empty() {
      one.gloss is none
    } else {
      one.gloss is some(read) and read.is_spelled(meaning)
    }
}

// A fault in the headword comes before one in the gloss.
spec fn is_first_fault(reason: Reason, line: Str, format: Format) -> Bool {
  chars = word_chars(headword_in(line, format))
  if not is_headword(chars) {
    return reason is :bad_headword(problem) and has_problem(chars, problem)
  }

  names_first_bad_char(reason, gloss_in(line, format))
}

spec fn names_first_bad_char(reason: Reason, chars: [Int]) -> Bool {
  reason is :bad_char(char) and free_text.is_first_bad_char(char, chars)
}

spec fn is_kept(line: Line, decomposed: Str, format: Format) -> Bool {
  if line.is_in_cell { return false }
  if not line.is_title { return is_well_formed(decomposed, format) }
  free_text.is_sound(utf8_chars(decomposed.trim_end()))
}

spec fn accounts_for(sifted: Sifted, line: Line, decomposed: Str, format: Format) -> Bool {
  sifted.found.any(one => one.place == line.place and is_read_from(one, decomposed, format))
    or (line.is_title and sifted.titles.any(title => title.line == line))
    or sifted.set_aside.any(aside => aside.line == line)
}

pub spec fn Sifted.is_of(self, lines: [Line], decomposed: [Text], format: Format) -> Bool {
  decomposed.size == lines.size
    and are_found(@found, lines, decomposed, format, lines.size)
    and are_titles(@titles, lines, decomposed, format, lines.size)
    and are_set_aside(@set_aside, lines, decomposed, format, lines.size)
}

// True if `found` has just the well-formed lines among the first `count`, in order, and no title
// line.
spec fn are_found(
  found: [Occurrence],
  lines: [Line],
  decomposed: [Text],
  format: Format,
  count: Int,
) -> Bool {
  require count <= lines.size and count <= decomposed.size

  indexes = range_list(0, count)
    .filter(at => not lines[at].is_title and is_kept(lines[at], decomposed[at], format))
  found.size == indexes.size and every nth, at in indexes {
    found[nth].place == lines[at].place and is_read_from(found[nth], decomposed[at], format)
  }
}

// True if `titles` has just the sound title lines among them, trimmed at the end and precomposed.
spec fn are_titles(
  titles: [Title],
  lines: [Line],
  decomposed: [Text],
  format: Format,
  count: Int,
) -> Bool {
  require count <= lines.size and count <= decomposed.size

  indexes = range_list(0, count)
    .filter(at => lines[at].is_title and is_kept(lines[at], decomposed[at], format))
  titles.size == indexes.size and every nth, at in indexes {
    titles[nth].line == lines[at]
      and utf8_chars(titles[nth].text)
        == forms.normalize_spec(:nfc, utf8_chars(decomposed[at].trim_end()))
  }
}

// True if `asides` has just the others.
spec fn are_set_aside(
  asides: [SetAside],
  lines: [Line],
  decomposed: [Text],
  format: Format,
  count: Int,
) -> Bool {
  require count <= lines.size and count <= decomposed.size

  indexes = range_list(0, count).filter(at => not is_kept(lines[at], decomposed[at], format))
  asides.size == indexes.size and every nth, at in indexes {
    asides[nth].line == lines[at]
      and if lines[at].is_in_cell {
        asides[nth].reason is :open_cell
      } else if lines[at].is_title {
        names_first_bad_char(asides[nth].reason, utf8_chars(decomposed[at].trim_end()))
      } else {
        is_first_fault(asides[nth].reason, decomposed[at], format)
      }
  }
}
