// Why precomposing a spelling loses nothing.
part of orthography

pub proof fn precomposing_can_be_undone(spelling: Str, printed: Str) {
  require is_well_formed(utf8_chars(spelling))
  require utf8_chars(printed) == forms.normalize_spec(:nfc, utf8_chars(spelling))
  claim forms.normalize_spec(:nfd, utf8_chars(printed)) == utf8_chars(spelling)

  forms.form_is_idempotent(:nfc, spelling)
  forms.same_form_iff_equivalent(:nfc, spelling, printed)
  word_is_decomposed(utf8_chars(spelling))
  decomposing_changes_nothing(utf8_chars(spelling))
}

proof fn word_is_decomposed(chars: [Int]) {
  require is_well_formed(chars)
  claim forms.is_decomposed(chars)

  if chars is [.., last] {
    word_is_decomposed(chars[..chars.size - 1])
    char_is_decomposed(last)
  }

  if chars is [.., first, second] { pair_is_decomposed(first, second) }
}

proof fn pair_is_decomposed(first: Int, second: Int) {
  require is_familiar(first), is_familiar(second), not (is_tone_mark(first) and is_mark(second))
  claim forms.is_decomposed([first, second])

  char_is_decomposed(first)
  char_is_decomposed(second)
}

proof fn char_is_decomposed(char: Int) {
  require is_familiar(char)
  claim forms.is_decomposed([char])
  claim forms.normalize_spec(:nfd, [char]) == [char]
}

proof fn decomposing_changes_nothing(chars: [Int]) {
  require forms.is_decomposed(chars), every char in chars { is_familiar(char) }
  claim forms.normalize_spec(:nfd, chars) == chars

  if chars.size > 0 {
    decomposing_changes_nothing(chars[..chars.size - 1])
    char_is_decomposed(chars[chars.size - 1])
  }
}
