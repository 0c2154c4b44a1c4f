import unicode
import ./samples { place, spaces, word }

test "a line that's set aside keeps its number and its text as typed, and the rest go on" {
  lines = [
    Line { place: place(1), kind: :plain, text: "caf\u{e9}" },
    Line { place: place(3), kind: :plain, text: "il\u{e9}" },
  ]

  expect sift(lines, ["cafe\u{301}", "ile\u{301}"]) == Sifted {
    found: [Occurrence { word: word("ilé"), place: place(3) }],
    set_aside: [SetAside { line: lines[0], reason: :bad_headword(:unfamiliar('c')) }],
  }
}

// Returns the gloss of a line whose headword is ba.
fn gloss_of(line: Str) -> Text? {
  one = parse_glossed(line, place(1))
  if one.word != word("ba") { panic("the headword was misread") }
  one.gloss?.text
}

test gloss_of {
  "ba"                                => none
  "ba\t"                              => none
  "ba\t \t\u{c}\r"                    => none
  " \u{c}ba \r\t  to  meet \t\u{c}\r" => "to  meet"
  "ba\tv.\tmeet"                      => "v.\tmeet"
  "ba\t \t meet"                      => "\t meet"
  "ba\t\u{a0}meet\u{a0}"              => "meet"
  "ba\t\u{a0}\t\u{a0}meet"            => "\t\u{a0}meet"
}

fn drawn_from(choices: Str, picks: [u8]) -> Text {
  chars = choices.char_list()
  picks.map(pick => "{chars[Int(pick) % chars.size]}").join("")
}

test "no padding changes a gloss, or makes one" (start: [u8], inside: [u8], end: [u8]) {
  before = drawn_from(spaces, start)
  after = drawn_from("\t\u{c}\r{spaces}", end)
  expect gloss_of("ba\t{before}{after}") is none

  // A line is decomposed before it's cut.
  meaning = unicode.nfd(each("a", "\t家", "\u{200c}", "to{drawn_from(spaces, inside)}meet"))
  expect gloss_of("ba\t{before}{meaning}{after}") == meaning
}

test "a headword and a title line keep their invisible spaces" {
  char = each(spaces.char_list()[1..])
  line = each("{char}ba\tmeet", "ba{char}\tmeet")
  expect parse_glossed(line, place(1)) fails :bad_headword(:unfamiliar(named)) and named == char
  expect parse_title("{char}a{char}") == unicode.nfc("{char}a{char}")
}

test "a fault in the headword is reported before one in the gloss" {
  expect parse_glossed("coco\t\x1b", place(1)) fails :bad_headword(:unfamiliar('c'))
  expect parse_glossed(each("\tba", " \t\x1b"), place(1)) fails :bad_headword(:no_letters)
  expect parse_glossed("ba\t\rmeet", place(1)) fails :bad_char('\r')
}

test parse_title {
  "Entre\u{301}e \t\u{c}\r" => "Entr\u{e9}e"
  " \tColumn1 \t 家²"       => " \tColumn1 \t 家²"
  "e\u{329}\u{200f}\u{a0}"  => "e\u{329}\u{200f}\u{a0}"
}

test "a title line can't have damage or a control character, even at its start" {
  char = each('\0', '\r', '\u{c}', '\u{85}', '\u{fffd}')
  expect parse_title("{char}Headword") fails :bad_char(named) and named == char
}

table Piece | text: Str {
  word      | "omi"
  tab       | "\t"
  quote     | "\""
  lf        | "\n"
  cr_lf     | "\r\n"
}

// Writes a cell as a spreadsheet does.
fn saved(cell: [Piece]) -> Text {
  text = cell.map(piece => piece.text).join("")
  if cell.all(piece => piece is :word) { text } else { "\"" + text.replace("\"", "\"\"") + "\"" }
}

test "a spreadsheet's row is listed whole, or all its lines are set aside" (
  rows: List<List<List<Piece>>>,
) {
  var contents = "", whole = List<Int>(), broken = List<Int>()
  for cells in rows {
    row = "ba\t" + cells.map(cell => saved(cell)).join("\t")
    first = contents.count("\n") + 1
    contents.add("{row}\n")
    if row.has('\n') {
      for offset, line in row.lines() {
        if not line.is_blank() { broken.push(first + offset) }
      }
    } else {
      whole.push(first)
    }
  }

  format = word_list.Format { has_glosses: true, has_titles: each(false, true) }
  lines = word_list.number_lines("a", contents, format)
  sifted = sift(lines, lines.map(line => line.text))
  kept = sifted.titles.map(title => title.line.place) + sifted.found.map(one => one.place)
  expect kept == whole.map(number => place(number))
  expect sifted.set_aside.map(aside => aside.line.place) == broken.map(number => place(number))
  expect sifted.set_aside.all(aside => aside.reason is :open_cell)
}
