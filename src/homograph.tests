test "every number is read in either kind of digit, after a letter or its marks" {
  number = each(1..=99)
  word = each("a", "Gb", "e\u{323}", "o\u{323}\u{300}")
  expect split("{word}{number}") == (word, number)
  expect split("{word}{superscript(number)}") == (word, number)
}

test "a number is from 1 to 99, with no leading zero and one kind of digit" {
  text = each("a0", "a⁰", "a00", "a01", "a⁰¹", "a100", "a123", "a¹²³", "a1²", "a¹2", "a₂", "a２")
  expect split(text) == (text, none)
}

test "a number comes last, and straight after a letter or its marks" {
  text = each("", "a", "7", "12", "²", "a 2", "a-2", "a 12", "a2a", "a2-", "a2\u{301}")
  expect split(text) == (text, none)
}

test superscript {
  none => ""
  1    => "¹"
  10   => "¹⁰"
  23   => "²³"
  45   => "⁴⁵"
  67   => "⁶⁷"
  89   => "⁸⁹"
}
