// Cuts a contributor's list into numbered lines, and decides what kind of line each one is.
import ./cell
import ./dictionary { Place }

// What a list holds besides its headwords.
pub data Format { has_glosses: Bool, has_titles: Bool }

pub data Line { place: Place, kind: Kind, text: Text }

// The first two kinds are entries.
pub type Kind =
  | plain    // a headword alone
  | glossed  // a headword, which a tab and a gloss may follow
  | title    // a list's column titles
  | in_cell  // part of a quoted cell that has a line break, or is never closed

// Returns the lines of a list that aren't blank.
pub fn number_lines(list_name: Str, contents: [u8], format: Format) -> List<Line> {
  claim are_lines_of(result, list_name, contents, format)

  rows = (contents.strip_prefix("\u{feff}") else contents).lines()
  var lines = List<Line>(), is_cell_open = false
  for index, row in rows {
    invariant are_numbered(lines, list_name, rows_of(contents), format, index)
    invariant is_cell_open == (format.has_glosses and cell.is_open_before(rows_of(contents), index))

    was_cell_open = is_cell_open
    is_cell_open = format.has_glosses and cell.is_open_after(row, was_cell_open)

    place = Place { list_name, line_number: index + 1 }
    is_in_cell = was_cell_open or is_cell_open
    kind = format.kind_of_line(is_first: lines.is_empty(), is_in_cell)
    if Line.read(row, place, kind) is some(line) { lines.push(line) }
  }

  lines
}

fn Format.kind_of_line(self, is_first: Bool, is_in_cell: Bool) -> Kind {
  if is_in_cell { return :in_cell }
  if @has_titles and is_first { return :title }
  if @has_glosses { :glossed } else { :plain }
}

// Returns none for a blank line. Bytes that aren't UTF-8 become U+FFFD, which is unfamiliar, so
// their line is set aside like any other.
fn Line.read(bytes: [u8], take place: Place, kind: Kind) -> Line? {
  trimmed = bytes.trim()
  if trimmed.is_empty() { return none }

  // A line with columns is kept whole, since a tab at its start means that the first is empty.
  kept = if kind is :plain { trimmed } else { bytes }
  Line { place, kind, text: kept.utf8_lossy() }
}

pub spec fn are_lines_of(lines: [Line], list_name: Str, contents: [u8], format: Format) -> Bool {
  are_numbered(lines, list_name, rows_of(contents), format, rows_of(contents).size)
}

// The rows that a text editor shows, blank or not.
spec fn rows_of(contents: [u8]) -> List<List<u8>> {
  if contents.starts_with("\u{feff}") { contents[3..].line_list() } else { contents.line_list() }
}

// True if `lines` has each of the first `count` rows that isn't blank. Rows are numbered from 1.
spec fn are_numbered(
  lines: [Line],
  list_name: Str,
  rows: [List<u8>],
  format: Format,
  count: Int,
) -> Bool {
  require count <= rows.size

  indexes = range_list(0, count).filter(at => rows[at].trim().size > 0)
  lines.size == indexes.size and every nth, at in indexes {
    lines[nth].place.list_name == list_name
      and lines[nth].place.line_number == at + 1
      and is_right_kind(lines[nth].kind, format, nth, cell.covers(rows, at))
      and if lines[nth].kind is :plain {
        lines[nth].text == rows[at].trim().utf8_lossy()
      } else {
        lines[nth].text == rows[at].utf8_lossy()
      }
  }
}

// `nth` counts the lines that aren't blank, from 0.
spec fn is_right_kind(kind: Kind, format: Format, nth: Int, is_in_cell: Bool) -> Bool {
  is_title = format.has_titles and nth == 0
  match kind {
    :plain => not format.has_glosses and not is_title
    :glossed => format.has_glosses and not is_in_cell and not is_title
    :title => is_title and not (format.has_glosses and is_in_cell)
    :in_cell => format.has_glosses and is_in_cell
  }
}
