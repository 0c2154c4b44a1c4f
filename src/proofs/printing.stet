// Why precomposing a spelling loses nothing.
part of orthography

pub proof fn precomposing_can_be_undone(word: [Int], number: Int?, spelling: Str, printed: Str) {
  require is_well_formed(word), is_number(number)
  require utf8_chars(spelling) == word + superscript_of(number)
  require utf8_chars(printed) == forms.normalize_spec(:nfc, utf8_chars(spelling))
  claim forms.normalize_spec(:nfd, utf8_chars(printed)) == utf8_chars(spelling)

  forms.form_is_idempotent(:nfc, spelling)
  forms.same_form_iff_equivalent(:nfc, spelling, printed)
  word_is_decomposed(word)
  digits_keep_it_decomposed(word, superscript_of(number))
  decomposing_changes_nothing(utf8_chars(spelling))
}

proof fn word_is_decomposed(chars: [Int]) {
  require is_well_formed(chars)
  claim forms.is_decomposed(chars)

  if chars is [.., last] {
    word_is_decomposed(chars[..chars.size - 1])
    char_is_decomposed(last)
  }

  if chars is [.., first, second] { pair_is_decomposed(first, second) }
}

proof fn digits_keep_it_decomposed(word: [Int], digits: [Int]) {
  require forms.is_decomposed(word), every char in word { is_familiar(char) }
  require every char in digits { digit_value(char) is not none }
  claim forms.is_decomposed(word + digits)

  if digits is [.., last] {
    digits_keep_it_decomposed(word, digits[..digits.size - 1])
    char_is_decomposed(last)
  }

  if digits.size > 0 and word + digits is [.., first, second] { pair_is_decomposed(first, second) }
}

proof fn pair_is_decomposed(first: Int, second: Int) {
  require can_be_listed(first), can_be_listed(second), not (is_tone_mark(first) and is_mark(second))
  claim forms.is_decomposed([first, second])

  char_is_decomposed(first)
  char_is_decomposed(second)
}

proof fn char_is_decomposed(char: Int) {
  require can_be_listed(char)
  claim forms.is_decomposed([char])
  claim forms.normalize_spec(:nfd, [char]) == [char]
}

proof fn decomposing_changes_nothing(chars: [Int]) {
  require forms.is_decomposed(chars), every char in chars { can_be_listed(char) }
  claim forms.normalize_spec(:nfd, chars) == chars

  if chars.size > 0 {
    decomposing_changes_nothing(chars[..chars.size - 1])
    char_is_decomposed(chars[chars.size - 1])
  }
}

// A printed number can be told apart from its word.
pub proof fn number_reads_back(word: [Int], number: Int?) {
  require is_well_formed(word), is_number(number)
  claim (word + superscript_of(number)).filter(char => digit_value(char) is none) == word
  claim (word + superscript_of(number))[word.size..] == superscript_of(number)

  filter_all(word, char => digit_value(char) is none)
}

pub spec fn is_number(number: Int?) -> Bool { 1 <= (number else 1) <= 99 }

spec fn can_be_listed(char: Int) -> Bool { is_familiar(char) or digit_value(char) is not none }
