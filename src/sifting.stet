// Divides the lines of contributors' lists into entries, title lines and those that an editor has
// to look at.
import unicode/forms
import ./dictionary { Occurrence, Place }
import ./free_text { FreeText }
import ./headword { Headword }
import ./orthography { has_problem, has_stranger, is_headword, word_chars }
import ./padding
import ./word_list { Kind, Line }

// Why an editor has to look at a line.
pub type Reason =
  | bad_headword(headword.Problem)
  | bad_char(Char)  // A gloss or a title line can't have this character.
  | open_cell

pub data SetAside { line: Line, reason: Reason }

// A title line that isn't set aside, and its text as it would be printed.
pub data Title { line: Line, text: Text }

pub data Sifted {
  found: List<Occurrence> = [],
  titles: List<Title> = [],
  set_aside: List<SetAside> = [],
}

// `decomposed` has the decomposed text of each line.
pub fn sift(lines: [Line], decomposed: [Text]) -> Sifted {
  require decomposed.size == lines.size

  // Each line goes just one of the three ways, with its place.
  claim every at, line in lines { accounts_for(result, line, decomposed[at]) }
  claim result.found.size + result.titles.size + result.set_aside.size == lines.size

  // The sound lines are kept, and the others are set aside for their true reasons.
  claim result.is_of(lines, decomposed)

  // A word with an unfamiliar character always reaches an editor.
  claim every at, line in lines {
    if line.kind is not :title and has_stranger(headword_in(decomposed[at], line.kind)) {
      result.set_aside.any(aside => aside.line == line)
    }
  }

  // So does each line of a cell that has a line break, whatever else is right or wrong with it.
  claim every line in lines {
    if line.kind is :in_cell { result.set_aside.has(SetAside { line, reason: :open_cell }) }
  }

  var sifted = Sifted {}
  for index, line in lines {
    invariant are_found(sifted.found, lines, decomposed, index)
    invariant are_titles(sifted.titles, lines, decomposed, index)
    invariant are_set_aside(sifted.set_aside, lines, decomposed, index)

    proof orthography.stranger_spoils_word(headword_in(decomposed[index], line.kind))
    {
      match line.kind {
        :plain => sifted.found.push(parse_plain(decomposed[index], line.place))
        :glossed => sifted.found.push(parse_glossed(decomposed[index], line.place))
        :title => sifted.titles.push(Title { line, text: parse_title(decomposed[index]) })
        :in_cell => fail Reason.open_cell
      }
    } catch reason {
      sifted.set_aside.push(SetAside { line, reason })
    }
  }

  sifted
}

fn parse_plain(decomposed: Str, place: Place) -> Occurrence {
  claim succeeds == is_sound_entry(decomposed, :plain)
  claim if succeeds {
    result.place == place and is_read_from(result, decomposed, :plain)
  }

  claim if fails reason { is_first_fault(reason, decomposed, :plain) }

  Occurrence { word: parse_headword(decomposed), place }
}

// A line is decomposed whole and only cut here, so a gloss can't get parted from its word.
fn parse_glossed(decomposed: Str, place: Place) -> Occurrence {
  claim succeeds == is_sound_entry(decomposed, :glossed)
  claim if succeeds {
    result.place == place and is_read_from(result, decomposed, :glossed)
  }

  claim if fails reason { is_first_fault(reason, decomposed, :glossed) }

  (before, after) = decomposed.cut('\t')
  word = parse_headword(before.trim())
  meaning = padding.trim_end(padding.trim_start(after else ""))
  if meaning.is_empty() { return Occurrence { word, place } }
  Occurrence { word, gloss: parse_free_text(meaning), place }
}

fn parse_title(decomposed: Str) -> Text { parse_free_text(decomposed.trim_end()).text }

fn parse_headword(decomposed: Str) -> Headword {
  Headword.parse(decomposed) catch problem { fail Reason.bad_headword(problem) }
}

fn parse_free_text(decomposed: Str) -> FreeText {
  FreeText.parse(decomposed) catch bad { fail Reason.bad_char(bad.char) }
}

// These say what should become of one line, given its decomposed text.

spec fn headword_in(line: Str, kind: Kind) -> Str {
  if kind is :glossed { line[..line.find('\t') else line.size].trim() } else { line }
}

// This is empty if the line is bare.
spec fn gloss_in(line: Str, kind: Kind) -> [Int] {
  (:glossed, some(tab)) = (kind, line.find('\t')) else return []
  padding.without_end(padding.without_start(utf8_chars(line[tab + 1..])))
}

spec fn title_in(line: Str) -> [Int] { utf8_chars(line.trim_end()) }

spec fn is_kept(line: Str, kind: Kind) -> Bool {
  match kind {
    :plain | :glossed => is_sound_entry(line, kind)
    :title => free_text.is_sound(title_in(line))
    :in_cell => false
  }
}

spec fn is_sound_entry(line: Str, kind: Kind) -> Bool {
  is_headword(word_chars(headword_in(line, kind))) and free_text.is_sound(gloss_in(line, kind))
}

spec fn is_read_from(one: Occurrence, line: Str, kind: Kind) -> Bool {
  meaning = gloss_in(line, kind)
  one.word.is_spelled(headword_in(line, kind))
    and if meaning.is_empty() {
      one.gloss is none
    } else {
      one.gloss is some(read) and read.is_spelled(meaning)
    }
}

spec fn is_true_reason(reason: Reason, line: Str, kind: Kind) -> Bool {
  match kind {
    :plain | :glossed => is_first_fault(reason, line, kind)
    :title => names_first_bad_char(reason, title_in(line))
    :in_cell => reason is :open_cell
  }
}

// In an entry, a fault in the headword comes before one in the gloss.
spec fn is_first_fault(reason: Reason, line: Str, kind: Kind) -> Bool {
  chars = word_chars(headword_in(line, kind))
  if is_headword(chars) { return names_first_bad_char(reason, gloss_in(line, kind)) }
  reason is :bad_headword(problem) and has_problem(chars, problem)
}

spec fn names_first_bad_char(reason: Reason, chars: [Int]) -> Bool {
  reason is :bad_char(char) and free_text.is_first_bad_char(char, chars)
}

// These say what a Sifted should hold, given all the lines.

spec fn accounts_for(sifted: Sifted, line: Line, decomposed: Str) -> Bool {
  sifted.found.any(one => one.place == line.place and is_read_from(one, decomposed, line.kind))
    or (line.kind is :title and sifted.titles.any(title => title.line == line))
    or sifted.set_aside.any(aside => aside.line == line)
}

pub spec fn Sifted.is_of(self, lines: [Line], decomposed: [Text]) -> Bool {
  decomposed.size == lines.size
    and are_found(@found, lines, decomposed, lines.size)
    and are_titles(@titles, lines, decomposed, lines.size)
    and are_set_aside(@set_aside, lines, decomposed, lines.size)
}

// True if `found` has just the sound entries among the first `count` lines, in order.
spec fn are_found(found: [Occurrence], lines: [Line], decomposed: [Text], count: Int) -> Bool {
  require count <= lines.size and count <= decomposed.size

  indexes = range_list(0, count)
    .filter(at => lines[at].kind is :plain | :glossed and is_kept(decomposed[at], lines[at].kind))
  found.size == indexes.size and every nth, at in indexes {
    found[nth].place == lines[at].place and is_read_from(found[nth], decomposed[at], lines[at].kind)
  }
}

// True if `titles` has just the sound title lines among them, trimmed at the end and precomposed.
spec fn are_titles(titles: [Title], lines: [Line], decomposed: [Text], count: Int) -> Bool {
  require count <= lines.size and count <= decomposed.size

  indexes = range_list(0, count)
    .filter(at => lines[at].kind is :title and is_kept(decomposed[at], lines[at].kind))
  titles.size == indexes.size and every nth, at in indexes {
    titles[nth].line == lines[at]
      and utf8_chars(titles[nth].text) == forms.normalize_spec(:nfc, title_in(decomposed[at]))
  }
}

// True if `asides` has just the others.
spec fn are_set_aside(asides: [SetAside], lines: [Line], decomposed: [Text], count: Int) -> Bool {
  require count <= lines.size and count <= decomposed.size

  indexes = range_list(0, count).filter(at => not is_kept(decomposed[at], lines[at].kind))
  asides.size == indexes.size and every nth, at in indexes {
    asides[nth].line == lines[at]
      and is_true_reason(asides[nth].reason, decomposed[at], lines[at].kind)
  }
}
