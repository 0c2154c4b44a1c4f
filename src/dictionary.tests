import ./samples { word }
import ./tone_order { low_mid_high }

// Returns each sense's word, gloss and line numbers. Here a gloss is written after a colon.
fn compiled(lines: [Str], order: ToneOrder = low_mid_high) -> List<Text> {
  var found = List<Occurrence>()
  for index, typed in lines {
    (headword, meaning) = typed.cut(':')
    found.push(Occurrence {
      word: word(headword),
      gloss: if meaning is some(text) { FreeText.parse(text) } else { none },
      place: Place { list_name: "a", line_number: index + 1 },
    })
  }

  compile(found, order).flat_map(entry => entry.senses.map(sense => summary(entry.word, sense)))
}

fn summary(headword: Headword, sense: Sense) -> Text {
  meaning = if sense.gloss is some(gloss) { ":{gloss.text}" } else { "" }
  "{headword.text()}{meaning} {sense.places.map(place => place.line_number)}"
}

expect compiled([]).is_empty()

test "duplicates are merged however they were typed, and remember their lines" {
  expect compiled(["il\u{e9}", "aja", "ile\u{301}", "aja"]) == ["aja [2, 4]", "ilé [1, 3]"]
}

test "words that differ only in tone stay apart" {
  expect compiled(["ọkọ́", "ọkọ", "ọ̀kọ̀", "ọkọ̀"]) == ["ọ̀kọ̀ [3]", "ọkọ̀ [4]", "ọkọ [2]", "ọkọ́ [1]"]
}

test "words that differ only in tone stay apart in every order of the tones" (order: ToneOrder) {
  expect compiled(["ǹlá", "ńlá", "nlá", "n̄lá"], order).size == 4
}

test "words that differ only in a capital, a hyphen or a space stay apart" {
  expect compiled(["a-b", "Ab", "a b", "ab"]) == ["ab [4]", "Ab [2]", "a b [3]", "a-b [1]"]
}

test "a word's glosses keep the order in which they were first read, and identical ones merge" {
  expect compiled(["ọkọ̀:vehicle", "ilé:house", "ọkọ̀:boat", "ọkọ̀:vehicle", "ọkọ̀:Boat"])
    == ["ilé:house [2]", "ọkọ̀:vehicle [1, 4]", "ọkọ̀:boat [3]", "ọkọ̀:Boat [5]"]
}

test "bare lines merge into the first gloss, wherever they come" {
  expect compiled(["ilé", "omi", "ilé:house", "ilé:home", "ilé", "omi", "ilé:house"])
    == ["ilé:house [1, 3, 5, 7]", "ilé:home [4]", "omi [2, 6]"]
}

test "words that differ in tone or number stay apart, even with the same gloss" {
  expect compiled(["bá2:verb", "bà:verb", "bá1:verb", "bá", "bá²:verb"])
    == ["bà:verb [2]", "bá [4]", "bá¹:verb [3]", "bá²:verb [1, 5]"]
}
