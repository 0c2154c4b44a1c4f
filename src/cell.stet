// Finds the lines of a spreadsheet's quoted cell that has a line break in it.
import ./padding

// True if a cell is open at the end of the row. `was_open` says whether one was at its start.
pub fn is_open_after(row: [u8], was_open: Bool) -> Bool {
  claim result == if was_open { not has_odd_quotes(row) } else { opens(row) }

  if row.count(byte => byte == '"') % 2 == 0 { return was_open }
  not was_open and row.utf8_lossy().split('\t').any(column => begins_with_quote(column))
}

fn begins_with_quote(column: Str) -> Bool {
  claim result == is_quoted(column)

  padding.trim_start(column).starts_with("\"")
}

// True if the row at this index opens a cell, goes on with one or closes one.
pub spec fn covers(rows: [List<u8>], at: Int) -> Bool {
  require 0 <= at < rows.size

  is_open_before(rows, at) or opens(rows[at])
}

pub spec fn is_open_before(rows: [List<u8>], at: Int) -> Bool {
  require at <= rows.size

  if at <= 0 { return false }
  if is_open_before(rows, at - 1) { not has_odd_quotes(rows[at - 1]) } else { opens(rows[at - 1]) }
}

spec fn opens(row: [u8]) -> Bool {
  has_odd_quotes(row) and any column in row.utf8_lossy().parts('\t') { is_quoted(column) }
}

spec fn has_odd_quotes(row: [u8]) -> Bool { row.count(byte => byte == '"') % 2 == 1 }

spec fn is_quoted(column: [u8]) -> Bool { padding.without_start(utf8_chars(column)) is ['"', ..] }
