test "a gloss is precomposed" { expect FreeText.parse("cafe\u{301}").text == "caf\u{e9}" }

test "nothing else in a gloss changes, whatever its language" {
  text = each(
    "[n\u{329}]",
    "n.\tHouse  2²",
    "ﬁn\u{a0}",
    "家",
    "خانه\u{200c}ها\u{200f}",
    "a\u{2027}\u{202a}b",
  )
  expect FreeText.parse(text).text == text
}

test "damage and control characters are refused, and the first is named" {
  char = each('\0', '\u{8}', '\n', '\r', '\u{1f}', '\u{7f}', '\u{85}', '\u{9f}', '\u{fffd}')
  expect FreeText.parse("a\tb{char}\x1b") fails BadChar(bad) and bad.char == char
}

test "a line or paragraph separator is refused, wherever it is" {
  char = each('\u{2028}', '\u{2029}')
  expect FreeText.parse(each("{char}a", "a{char}\x1b", "a{char}")) fails BadChar(bad)
    and bad.char == char
}

// U+105C9 is U+105D2 with a dot above, which Python only knows from 3.14.
test "glosses that print alike are the same, even if Python left them different" {
  expect FreeText.parse("\u{105c9}") == FreeText.parse("\u{105d2}\u{307}")
}
