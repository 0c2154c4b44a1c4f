import ./samples { word }
import ./tone_order { low_mid_high }

fn explained(a: Str, b: Str) -> Text { explain(word(a), word(b), low_mid_high) }

test "letters are explained" {
  expect explained("gba", "gùn")
    == "gùn comes before gba: at letter 1, g is before gb in the alphabet."
  expect explained("bá", "bàbá")
    == "bá comes before bàbá: its letters end where the other goes on with b."
}

test "tones are explained, counting gb as one letter" {
  expect explained("igbá", "igbà")
    == "igbà comes before igbá: the letters tie, "
      + "and on letter 3 (a), low is before high in the tone order low,mid,high."
}

test "ties are explained" {
  expect explained("a-b", "a b")
    == "a b comes before a-b: the letters and tones tie, and a space is before a hyphen."
  expect explained("a-b", "ab").ends_with("a letter is before a hyphen.")
  expect explained("a-", "a").ends_with("the end of the word is before a hyphen.")
  expect explained("Ab", "ab").ends_with("a small letter is before a capital.")
  expect explained("n̄", "n").ends_with("an unmarked mid tone is before a macron.")
}

expect explained("il\u{e9}", "ile\u{301}") == "Both are ilé, so they would be merged."
