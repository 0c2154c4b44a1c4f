import ./samples { word }

fn place(line_number: Int) -> Place { Place { list_name: "a", line_number } }

test "a blank line holds no headword" { expect Line.read(each("", " \t"), place(1)) is none }

test "only the spaces around a headword are dropped" {
  expect Line.read("\ta  b ", place(1)) == Line { place: place(1), text: "a  b" }
}

test "bytes that aren't UTF-8 leave a sign" {
  expect Line.read(concat(["il", [0xe9]]), place(1))?.text == "il\u{fffd}"
}

test "a line that's set aside keeps its number and its text as typed, and the rest go on" {
  lines = [Line { place: place(1), text: "caf\u{e9}" }, Line { place: place(3), text: "il\u{e9}" }]

  expect sift(lines, ["cafe\u{301}", "ile\u{301}"]) == Sifted {
    found: [Occurrence { word: word("ilé"), place: place(3) }],
    set_aside: [SetAside { line: lines[0], problem: :unfamiliar('c') }],
  }
}
