import ./samples { place, spaces }

fn numbered(contents: Str) -> List<Text> {
  number_lines("a", contents, Format { has_glosses: false, has_titles: false })
    .map(line => "{line.place.list_name}:{line.place.line_number} {line.text}")
}

test numbered {
  ""                       => []
  "\u{feff}"               => []
  "\u{feff}\nba"           => ["a:2 ba"]
  "ba\r\n \r\n\nbe\r"      => ["a:1 ba", "a:4 be"]
  "ba\rbe\u{2028}bi\nbo\n" => ["a:1 ba\rbe\u{2028}bi", "a:2 bo"]
  "\u{feff}ba\n\u{feff}be" => ["a:1 ba", "a:2 \u{feff}be"]
}

test "a blank line holds no headword" {
  expect Line.read(each("", " \t"), place(1), each(Kind.all)) is none
}

test "a line of invisible spaces isn't blank" {
  char = each(spaces.char_list()[1..])
  expect Line.read("{char}", place(1), each(Kind.all)) is not none
}

test "only the spaces around a headword are dropped" {
  expect Line.read("\ta  b ", place(1), :plain)
    == Line { place: place(1), kind: :plain, text: "a  b" }
}

test "bytes that aren't UTF-8 leave a sign" {
  expect Line.read(concat(["il", [0xe9]]), place(1), each(Kind.all))?.text == "il\u{fffd}"
}

test "a glossed line is kept whole" {
  expect Line.read("\ta\tb ", place(1), :glossed)?.text == "\ta\tb "
}

test "the first line that isn't blank is the title line, and is kept whole" {
  (has_glosses, entry_kind) = each((false, Kind.plain), (true, Kind.glossed))
  format = Format { has_glosses, has_titles: true }
  expect number_lines("a", "\u{feff}\t\r\n\tba \nbe", format) == [
    Line { place: place(2), kind: :title, text: "\tba " },
    Line { place: place(3), kind: entry_kind, text: "be" },
  ]
}

test "a title line that opens a cell is part of it, and no later line takes its place" {
  lines = number_lines("a", "\"ba\nbe\"\nbi", Format { has_glosses: true, has_titles: true })
  expect lines.map(line => line.kind) == [:in_cell, :in_cell, :glossed]
}
