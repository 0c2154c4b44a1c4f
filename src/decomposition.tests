import random
import unicode

test "every way to type a dotted letter with a tone decomposes alike" {
  typed = each(
    "\u{1eb9}\u{301}",
    "\u{e9}\u{323}",
    "e\u{323}\u{301}",
    "e\u{301}\u{323}",
    "e\u{341}\u{323}",
  )
  expect decompose([typed]) == ["e\u{323}\u{301}"]
}

test "an empty list, an empty text and a zero byte all come back" {
  expect decompose([]).is_empty()
  expect decompose(["", "a\0b"]) == ["", "a\0b"]
}

// The two may have different versions of Unicode, but these blocks are the same in both.
test "Python agrees with Stet's own tables on Latin letters and their marks" {
  var texts = List<Text>()
  for (first, last) in [(0, 0x36f), (0x1e00, 0x1eff)] {
    for code in first..=last {
      char = Char.of(u32(code)) else panic("these are all characters")
      texts.extend(["{char}", "e{char}\u{323}"])
    }
  }

  expect decompose(texts) == texts.map(text => unicode.nfd(text))
}

// The glue sorts the marks in a long run itself. Marks of one class have to stay as they were
// typed.
test "Python agrees with Stet's own tables on runs of any length" (seed: u64) {
  letters = "\u{e9}\u{1ecd}\u{1ec7}\u{212a}\u{d55c}\u{34f}"
  marks = "\u{300}\u{301}\u{304}\u{323}\u{329}\u{334}\u{341}\u{344}\u{345}\u{f71}\u{f73}"
  chars = (letters + marks).char_list()
  var rng = random.new(seed), text = ""
  for letter in ["", "e", "o"] {
    text.add(letter)
    for _ in 0..rng.below(200) { text.push_char(chars[rng.below(chars.size)]) }
  }

  expect decompose([text]) == [unicode.nfd(text)]
}

// `answer_next` stands in for a Python that has gone wrong.
test "an answer that changes when it's normalized again is refused" {
  Normalizer.decompose.answer_next(["a", "\u{e9}"])
  expect decompose(["a", "\u{e9}"]) fails :unstable(1)
}

test "an answer that drops or adds a word is refused" {
  Normalizer.decompose.answer_next(if each(true, false) { ["a"] } else { ["a", "b", "b"] })
  expect decompose(["a", "b"]) fails :wrong_count
}
