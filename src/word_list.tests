import unicode
import ./samples { word }

fn place(line_number: Int) -> Place { Place { list_name: "a", line_number } }

fn numbered(contents: Str) -> List<Text> {
  number_lines("a", contents, :plain, has_titles: false)
    .map(line => "{line.place.list_name}:{line.place.line_number} {line.text}")
}

test numbered {
  ""                       => []
  "\u{feff}"               => []
  "\u{feff}\nba"           => ["a:2 ba"]
  "ba\r\n \r\n\nbe\r"      => ["a:1 ba", "a:4 be"]
  "ba\rbe\u{2028}bi\nbo\n" => ["a:1 ba\rbe\u{2028}bi", "a:2 bo"]
  "\u{feff}ba\n\u{feff}be" => ["a:1 ba", "a:2 \u{feff}be"]
}

test "a blank line holds no headword" {
  expect Line.read(each("", " \t"), place(1), each(Format.all)) is none
}

test "only the spaces around a headword are dropped" {
  expect Line.read("\ta  b ", place(1), :plain) == Line { place: place(1), text: "a  b" }
}

test "bytes that aren't UTF-8 leave a sign" {
  expect Line.read(concat(["il", [0xe9]]), place(1), each(Format.all))?.text == "il\u{fffd}"
}

test "a line that's set aside keeps its number and its text as typed, and the rest go on" {
  lines = [Line { place: place(1), text: "caf\u{e9}" }, Line { place: place(3), text: "il\u{e9}" }]

  expect sift(lines, ["cafe\u{301}", "ile\u{301}"], :plain) == Sifted {
    found: [Occurrence { word: word("ilé"), place: place(3) }],
    set_aside: [SetAside { line: lines[0], reason: :bad_headword(:unfamiliar('c')) }],
  }
}

test "a glossed line is kept whole" {
  expect Line.read("\ta\tb ", place(1), :glossed)?.text == "\ta\tb "
}

// Returns the gloss of a line whose headword is ba.
fn gloss_of(line: Str) -> Text? {
  one = parse_line(line, place(1), :glossed)
  if one.word != word("ba") { panic("the headword was misread") }
  one.gloss?.text
}

test gloss_of {
  "ba"                                => none
  "ba\t"                              => none
  "ba\t \t\u{c}\r"                    => none
  " \u{c}ba \r\t  to  meet \t\u{c}\r" => "to  meet"
  "ba\tv.\tmeet"                      => "v.\tmeet"
  "ba\t \t meet"                      => "\t meet"
  "ba\t\u{a0}meet\u{a0}"              => "meet"
  "ba\t\u{a0}\t\u{a0}meet"            => "\t\u{a0}meet"
}

const spaces = " \u{a0}\u{2000}\u{2001}\u{2002}\u{2003}\u{2004}\u{2005}\u{2006}\u{2007}\u{2008}"
  + "\u{2009}\u{200a}\u{200b}\u{202f}\u{205f}\u{2060}\u{3000}\u{feff}"

fn drawn_from(choices: Str, picks: [u8]) -> Text {
  chars = choices.char_list()
  picks.map(pick => "{chars[Int(pick) % chars.size]}").join("")
}

test "no padding changes a gloss, or makes one" (start: [u8], inside: [u8], end: [u8]) {
  before = drawn_from(spaces, start)
  after = drawn_from("\t\u{c}\r{spaces}", end)
  expect gloss_of("ba\t{before}{after}") is none

  // A line is decomposed before it's cut.
  meaning = unicode.nfd(each("a", "\t家", "\u{200c}", "to{drawn_from(spaces, inside)}meet"))
  expect gloss_of("ba\t{before}{meaning}{after}") == meaning
}

test "a headword and a title line keep their invisible spaces, and a line of them isn't blank" {
  char = each(spaces.char_list()[1..])
  line = each("{char}ba\tmeet", "ba{char}\tmeet")
  expect parse_line(line, place(1), :glossed) fails :bad_headword(:unfamiliar(named))
    and named == char
  expect parse_title("{char}a{char}") == unicode.nfc("{char}a{char}")
  expect Line.read("{char}", place(1), each(Format.all)) is not none
}

test "a fault in the headword is reported before one in the gloss" {
  expect parse_line("coco\t\x1b", place(1), :glossed) fails :bad_headword(:unfamiliar('c'))
  expect parse_line(each("\tba", " \t\x1b"), place(1), :glossed) fails :bad_headword(:no_letters)
  expect parse_line("ba\t\rmeet", place(1), :glossed) fails :bad_char('\r')
}

test "the first line that isn't blank is the title line, and is kept whole" {
  expect number_lines("a", "\u{feff}\t\r\n\tba \nbe", each(Format.all), has_titles: true) == [
    Line { place: place(2), text: "\tba ", is_title: true },
    Line { place: place(3), text: "be" },
  ]
}

test parse_title {
  "Entre\u{301}e \t\u{c}\r" => "Entr\u{e9}e"
  " \tColumn1 \t 家²"       => " \tColumn1 \t 家²"
  "e\u{329}\u{200f}\u{a0}"  => "e\u{329}\u{200f}\u{a0}"
}

test "a title line can't have damage or a control character, even at its start" {
  char = each('\0', '\r', '\u{c}', '\u{85}', '\u{fffd}')
  expect parse_title("{char}Headword") fails :bad_char(named) and named == char
}

table Piece | text: Str {
  word      | "omi"
  tab       | "\t"
  quote     | "\""
  lf        | "\n"
  cr_lf     | "\r\n"
}

// Writes a cell as a spreadsheet does.
fn saved(cell: [Piece]) -> Text {
  text = cell.map(piece => piece.text).join("")
  if cell.all(piece => piece is :word) { text } else { "\"" + text.replace("\"", "\"\"") + "\"" }
}

test "a spreadsheet's row is listed whole, or all its lines are set aside" (
  rows: List<List<List<Piece>>>,
) {
  var contents = "", whole = List<Int>(), broken = List<Int>()
  for cells in rows {
    row = "ba\t" + cells.map(cell => saved(cell)).join("\t")
    first = contents.count("\n") + 1
    contents.add("{row}\n")
    if row.has('\n') {
      for offset, line in row.lines() {
        if not line.is_blank() { broken.push(first + offset) }
      }
    } else {
      whole.push(first)
    }
  }

  lines = number_lines("a", contents, :glossed, has_titles: each(false, true))
  sifted = sift(lines, lines.map(line => line.text), :glossed)
  kept = sifted.titles.map(title => title.line.place) + sifted.found.map(one => one.place)
  expect kept == whole.map(number => place(number))
  expect sifted.set_aside.map(aside => aside.line.place) == broken.map(number => place(number))
  expect sifted.set_aside.all(aside => aside.reason is :open_cell)
}
