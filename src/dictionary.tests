import ./samples { word }
import ./tone_order { low_mid_high }

// Returns each entry's word and line numbers.
fn compiled(lines: [Str], order: ToneOrder = low_mid_high) -> List<Text> {
  var found = List<Occurrence>()
  for index, typed in lines {
    found.push(Occurrence {
      word: word(typed),
      place: Place { list_name: "a", line_number: index + 1 },
    })
  }

  compile(found, order)
    .map(entry => "{entry.word.text()} {entry.places.map(place => place.line_number)}")
}

expect compiled([]).is_empty()

test "duplicates are merged however they were typed, and remember their lines" {
  expect compiled(["il\u{e9}", "aja", "ile\u{301}", "aja"]) == ["aja [2, 4]", "ilé [1, 3]"]
}

test "words that differ only in tone stay apart" {
  expect compiled(["ọkọ́", "ọkọ", "ọ̀kọ̀", "ọkọ̀"]) == ["ọ̀kọ̀ [3]", "ọkọ̀ [4]", "ọkọ [2]", "ọkọ́ [1]"]
}

test "words that differ only in tone stay apart in every order of the tones" (order: ToneOrder) {
  expect compiled(["ǹlá", "ńlá", "nlá", "n̄lá"], order).size == 4
}

test "words that differ only in a capital, a hyphen or a space stay apart" {
  expect compiled(["a-b", "Ab", "a b", "ab"]) == ["ab [4]", "Ab [2]", "a b [3]", "a-b [1]"]
}
