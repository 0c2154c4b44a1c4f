import ./samples { word }

fn place(line_number: Int) -> Place { Place { list_name: "a", line_number } }

fn numbered(contents: Str) -> List<Text> {
  number_lines("a", contents)
    .map(line => "{line.place.list_name}:{line.place.line_number} {line.text}")
}

test numbered {
  ""                       => []
  "\u{feff}"               => []
  "\u{feff}\nba"           => ["a:2 ba"]
  "ba\r\n \r\n\nbe\r"      => ["a:1 ba", "a:4 be"]
  "ba\rbe\u{2028}bi\nbo\n" => ["a:1 ba\rbe\u{2028}bi", "a:2 bo"]
  "\u{feff}ba\n\u{feff}be" => ["a:1 ba", "a:2 \u{feff}be"]
}

test "a blank line holds no headword" { expect Line.read(each("", " \t"), place(1)) is none }

test "only the spaces around a headword are dropped" {
  expect Line.read("\ta  b ", place(1)) == Line { place: place(1), text: "a  b" }
}

test "bytes that aren't UTF-8 leave a sign" {
  expect Line.read(concat(["il", [0xe9]]), place(1))?.text == "il\u{fffd}"
}

test "a line that's set aside keeps its number and its text as typed, and the rest go on" {
  lines = [Line { place: place(1), text: "caf\u{e9}" }, Line { place: place(3), text: "il\u{e9}" }]

  expect sift(lines, ["cafe\u{301}", "ile\u{301}"]) == Sifted {
    found: [Occurrence { word: word("ilé"), place: place(3) }],
    set_aside: [SetAside { line: lines[0], problem: :unfamiliar('c') }],
  }
}
