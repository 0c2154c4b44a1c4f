import ./samples { word }

test "each letter of the alphabet is read as itself, small or capital" {
  letter = each(Letter.all)
  expect word(letter.text).letters == [letter]
  expect word(unicode.upper(letter.text)).letters == [letter]
}

test "gb is one letter, unless something comes between" {
  expect word("Gbogbo").letters == [:gb, :o, :gb, :o]
  expect word("ggbb").letters == [:g, :gb, :b]
  expect word(each("g-b", "g b")).letters == [:g, :b]
}

test "each letter has a tone" {
  expect word("ọ̀rẹ́").letters == [:o_dot, :r, :e_dot]
  expect word("ọ̀rẹ́").tones == [:low, :mid, :high]
  expect word("ńm̀n̄").tones == [:high, :low, :mid]
}

test "hyphens, spaces and capitals are recorded apart from the letters" {
  expect word("Gba-a A").layout == [:letter, :letter, :hyphen, :letter, :space, :letter]
  expect word("Gba-a A").capitals == [true, false, false, false, true]
}

test "a vertical line below is an underdot" {
  expect word("e\u{329}\u{301}s\u{329}o\u{300}\u{329}") == word("ẹ́ṣọ̀")
}

expect word("e\u{301}\u{323}ko\u{301}").text() == "\u{1eb9}\u{301}k\u{f3}"

test "an unfamiliar character is named" {
  expect word("coco") fails :unfamiliar('c')
  expect word("n'ílé") fails :unfamiliar('\'')
  expect word("ǒ") fails :unfamiliar('\u{30c}')
  expect word("il\u{435}") fails :unfamiliar('\u{435}')  // This is a Cyrillic e.
  expect word("a\u{a0}b") fails :unfamiliar('\u{a0}')
}

test "a mark has to be on a letter that can take it, once" {
  expect word(
    each("ạ", "\u{323}e", "e-\u{323}", "ẹ\u{323}", "ẹ\u{329}", "gḅ")
  ) fails :misplaced_mark('\u{323}')
  expect word(
    each("ś", "ṣ́", "ǵb", "gb́", "\u{301}a", "a \u{301}", "a-\u{301}", "à\u{301}", "á\u{301}")
  ) fails :misplaced_mark('\u{301}')
}

test "a number is kept apart from the spelling, and prints in superscript" {
  expect word("ẹ̀rọ12").spelling == word("ẹ̀rọ").spelling
  expect word(each("ẹ̀rọ12", "ẹ̀ro\u{329}¹²")).text() == "ẹ̀rọ¹²"
}

test "other digits are unfamiliar, and the first fault is named" {
  expect word(each("ilé100", "ilé1²", "ilé 12", "ilé-1", "il1é", "1")) fails :unfamiliar('1')
  expect word("ilé01") fails :unfamiliar('0')
  expect word("coco1") fails :unfamiliar('c')
  expect word("ạ1") fails :misplaced_mark('\u{323}')
}

test "two spaces in a row are a fault, and the leftmost fault is named" {
  expect word(each("a  b", "a-   b", "a  c", "a  \u{301}", "a  2", "-  -")) fails :two_spaces
  expect word("c  a") fails :unfamiliar('c')
  expect word("a1  b") fails :unfamiliar('1')
  expect word("a \u{301} b  d") fails :misplaced_mark('\u{301}')
  expect word("a - b--d").layout.size == 8
}

test "a headword needs a letter" { expect word(each("", "-", "- -")) fails :no_letters }

test "any text is read or refused, with no panic" (chars: List<Char>) {
  text = chars.map(char => "{char}").join("")
  parsed = Headword.parse(text) catch _ { return }
  expect parsed.tones.size == parsed.letters.size
}
