// Cuts a contributor's list into numbered lines.
import ./cell
import ./dictionary { Place }

// Whether a tab in a line ends its headword and begins a gloss.
pub type Format = plain | glossed

pub data Line {
  place: Place,
  text: Text,
  is_title: Bool = false,
  // It's part of a quoted cell that has a line break, or is never closed.
  is_in_cell: Bool = false,
}

// Returns the lines of a list that aren't blank.
pub fn number_lines(
  list_name: Str,
  contents: [u8],
  format: Format,
  has_titles: Bool,
) -> List<Line> {
  claim are_lines_of(result, list_name, contents, format, has_titles)

  rows = (contents.strip_prefix("\u{feff}") else contents).lines()
  var lines = List<Line>(), is_cell_open = false
  for index, row in rows {
    invariant are_numbered(lines, list_name, rows_of(contents), format, has_titles, index)
    invariant is_cell_open == (format is :glossed and cell.is_open_before(rows_of(contents), index))

    was_cell_open = is_cell_open
    is_cell_open = format is :glossed and cell.is_open_after(row, was_cell_open)

    place = Place { list_name, line_number: index + 1 }
    is_title = has_titles and lines.is_empty()
    is_in_cell = was_cell_open or is_cell_open
    if Line.read(row, place, format, is_title, is_in_cell) is some(line) { lines.push(line) }
  }

  lines
}

pub spec fn are_lines_of(
  lines: [Line],
  list_name: Str,
  contents: [u8],
  format: Format,
  has_titles: Bool,
) -> Bool {
  are_numbered(lines, list_name, rows_of(contents), format, has_titles, rows_of(contents).size)
}

// The rows that a text editor shows, blank or not.
spec fn rows_of(contents: [u8]) -> List<List<u8>> {
  if contents.starts_with("\u{feff}") { contents[3..].line_list() } else { contents.line_list() }
}

// True if `lines` has each of the first `count` rows that isn't blank. Rows are numbered from 1.
spec fn are_numbered(
  lines: [Line],
  list_name: Str,
  rows: [List<u8>],
  format: Format,
  has_titles: Bool,
  count: Int,
) -> Bool {
  require count <= rows.size

  indexes = range_list(0, count).filter(at => rows[at].trim().size > 0)
  lines.size == indexes.size and every nth, at in indexes {
    lines[nth].place.list_name == list_name
      and lines[nth].place.line_number == at + 1
      and lines[nth].is_title == (has_titles and nth == 0)
      and lines[nth].is_in_cell == (format is :glossed and cell.covers(rows, at))
      and if format is :glossed or lines[nth].is_title {
        lines[nth].text == rows[at].utf8_lossy()
      } else {
        lines[nth].text == rows[at].trim().utf8_lossy()
      }
  }
}

// Returns none for a blank line. Bytes that aren't UTF-8 become U+FFFD, which is unfamiliar, so
// their line is set aside like any other.
fn Line.read(
  bytes: [u8],
  take place: Place,
  format: Format,
  is_title: Bool = false,
  is_in_cell: Bool = false,
) -> Line? {
  trimmed = bytes.trim()
  if trimmed.is_empty() { return none }

  // A glossed line is kept whole, since a tab at its start means that it has no headword.
  // So is a title line, whose first column may have no title.
  kept = if format is :glossed or is_title { bytes } else { trimmed }
  Line { place, text: kept.utf8_lossy(), is_title, is_in_cell }
}
