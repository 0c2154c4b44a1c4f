// Words the results of a sort for the editors.
import printf
import unicode
import ./dictionary { Entry, Place, Sense }
import ./headword { Headword, Problem }
import ./sifting { Reason, SetAside, Sifted, Title }
import ./word_list { Line }

pub fn list_text(titles: [Title], entries: [Entry], shows_sources: Bool) -> Text {
  // Only the first title line is printed, and it comes before every entry.
  spec top = if titles is [first, ..] { title_text(first) } else { "" }
  claim result == top.bytes + entries.flat_map(entry => entry_text(entry, shows_sources).bytes)

  var text = ""
  if titles.first() is some(title) { text.add(title_text(title)) }
  for entry in entries { text.add(entry_text(entry, shows_sources)) }
  text
}

// A list loses one byte-order mark when it's read, so a title that begins with one needs another.
fn title_text(title: Title) -> Text {
  claim result.trim_prefix("\u{feff}") == "{title.text}\n"
  claim title.text.starts_with("\u{feff}") or result == "{title.text}\n"

  mark = if title.text.starts_with("\u{feff}") { "\u{feff}" } else { "" }
  "{mark}{title.text}\n"
}

fn entry_text(entry: Entry, shows_sources: Bool) -> Text {
  claim result == entry.senses.flat_map(sense => sense_text(entry.word, sense, shows_sources).bytes)

  var text = ""
  for sense in entry.senses { text.add(sense_text(entry.word, sense, shows_sources)) }
  text
}

fn sense_text(word: Headword, sense: Sense, shows_sources: Bool) -> Text {
  spec gloss_column = if sense.gloss is some(gloss) { "\t{gloss.text}" } else { "" }
  claim if shows_sources {
    result == "{word.text()}{gloss_column}{sources_text(sense.places)}\n"
  }

  claim if not shows_sources { result == "{word.text()}{gloss_column}\n" }

  var text = word.text()
  if sense.gloss is some(gloss) { text.add("\t{gloss.text}") }
  if shows_sources { text.add(sources_text(sense.places)) }
  text.add("\n")
  text
}

fn sources_text(places: [Place]) -> Text {
  claim result == places.flat_map(place => "\t{place_text(place)}".bytes)

  var text = ""
  for place in places { text.add("\t{place_text(place)}") }
  text
}

pub fn set_aside_text(set_aside: [SetAside]) -> Text {
  claim result == set_aside.flat_map(
    aside => "{line_text(aside.line)} is set aside: {reason_text(aside.reason)}\n".bytes
  )

  claim result.is_empty() == set_aside.is_empty()

  var text = ""
  for aside in set_aside {
    text.add("{line_text(aside.line)} is set aside: {reason_text(aside.reason)}\n")
  }

  text
}

// If a list has no titles, its first headword is taken for them, and mustn't silently disappear.
pub fn left_out_text(titles: [Title]) -> Text {
  claim result == titles
    .filter(title => title.text != titles[0].text)
    .flat_map(title => left_out_line(title).bytes)
  claim result.is_empty() == all_match_top_title(titles)

  var text = ""
  for title in titles {
    if title.text != titles[0].text { text.add(left_out_line(title)) }
  }

  text
}

// True if each title line prints the same as the one at the top, so that none is left out.
pub spec fn all_match_top_title(titles: [Title]) -> Bool {
  every title in titles { title.text == titles[0].text }
}

fn left_out_line(title: Title) -> Text {
  claim result.starts_with(line_text(title.line))

  line_text(title.line) + " is left out: it's a title line, and differs from the one at the top\n"
}

pub fn counts_text(sifted: Sifted, entries: [Entry]) -> Text {
  read = sifted.found.size + sifted.set_aside.size
  listed = entries.sum(entry => entry.senses.size)
  merged = sifted.found.size - listed
  "{read} read: {listed} listed, {merged} merged, {sifted.set_aside.size} set aside\n"
}

// Each sense is a line of the list. A line was merged if it's a source of one, and not the first.
// A title line only counts if it's set aside.
pub spec fn counts_text_spec(
  lines: [Line],
  titles: [Title],
  entries: [Entry],
  set_aside: [SetAside],
) -> [u8] {
  read = lines.size - titles.size
  listed = entries.sum(entry => entry.senses.size)
  merged = entries.sum(entry => entry.senses.sum(sense => sense.places.size - 1))
  "{read} read: {listed} listed, {merged} merged, {set_aside.size} set aside\n"
}

// Quotes a line with its tabs as tabs, so that a spreadsheet's row doesn't look damaged.
fn line_text(line: Line) -> Text {
  claim result == "{place_text(line.place)}: \"{printable(line.text)}\""

  "{place_text(line.place)}: \"{printable(line.text)}\""
}

// Quotes a line for the message that stops a run, which can't hold a tab.
pub fn line_text_without_tabs(line: Line) -> Text {
  claim result == "{place_text(line.place)}: \"{printf.replace_control_chars(line.text)}\""

  "{place_text(line.place)}: \"{printable_without_tabs(line.text)}\""
}

fn place_text(place: Place) -> Text {
  claim result == "{printf.replace_control_chars(place.list_name)}:{place.line_number}"

  "{printable_without_tabs(place.list_name)}:{place.line_number}"
}

// Contributors' text mustn't be able to control a terminal, or add a line.
fn printable(row: Str) -> Text {
  claim result.chars.remaining() == printable_spec(row)

  var text = ""
  for char in row.chars {
    invariant text.chars.remaining() + printable_spec(_rest) == printable_spec(row)

    text.push_char(if char.is_unsafe_to_print() and char != '\t' { '\u{fffd}' } else { char })
  }

  text
}

spec fn printable_spec(row: Str) -> [Char] {
  row.chars.remaining()
    .map(char => if char == '\t' or not char.is_unsafe_to_print() { char } else { '\u{fffd}' })
}

test printable {
  ""                         => ""
  "\ta\t\tb\t"               => "\ta\t\tb\t"
  "\r\t\n\x1b\u{85}\u{202e}" => "\u{fffd}\t\u{fffd}\u{fffd}\u{fffd}\u{fffd}"
}

// This replaces tabs as well, so that a file's name can't add a source.
fn printable_without_tabs(text: Str) -> Text { printf.replace_control_chars(text) }

fn reason_text(reason: Reason) -> Text {
  match reason {
    :bad_headword(problem) => problem_text(problem)
    :bad_char(char) => unfamiliar_text(char)
    :open_cell => "it's part of a quoted cell that isn't closed on its line"
  }
}

fn problem_text(problem: Problem) -> Text {
  match problem {
    :unfamiliar(char) => unfamiliar_text(char)
    :misplaced_mark(mark) => "misplaced or extra mark {char_text(mark)}"
    :two_spaces => "it has two spaces in a row"
    :no_letters => "it has no letters"
  }
}

fn unfamiliar_text(char: Char) -> Text {
  if char == '\u{fffd}' { return "it's damaged, or wasn't saved as UTF-8" }
  "unfamiliar character {char_text(char)}"
}

// The code point tells an editor which character it is, even if it's invisible or a lookalike.
fn char_text(char: Char) -> Text {
  code = "U+{Int(char).hex(4).upper_ascii()}"
  if not unicode.is_printable(char) { return code }
  carrier = if unicode.category(char) == :nonspacing_mark { "◌" } else { "" }
  "{carrier}{char} ({code})"
}

test problem_text {
  :unfamiliar('c')           => "unfamiliar character c (U+0063)"
  :unfamiliar('\u{30c}')     => "unfamiliar character ◌\u{30c} (U+030C)"
  :unfamiliar('\u{200b}')    => "unfamiliar character U+200B"
  :misplaced_mark('\u{301}') => "misplaced or extra mark ◌\u{301} (U+0301)"
  :two_spaces                => "it has two spaces in a row"
  :no_letters                => "it has no letters"
}
