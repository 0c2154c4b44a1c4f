// Lemmas about well-formed words.
part of orthography

// Nothing that follows a character that's out of place can mend the word.
pub proof fn misfit_spoils_word(before: [Int], char: Int, chars: [Int]) {
  require is_well_formed(before), (before + [char]).is_prefix_of(chars)
  claim if not ends_well(before + [char]) {
    not is_well_formed(chars) and every problem: Problem {
      if names(problem, char) { has_problem(chars, problem) }
    }
  }
}

proof fn start_is_well_formed(chars: [Int], size: Int) {
  require 0 <= size <= chars.size
  claim if is_well_formed(chars) { is_well_formed(chars[..size]) }
}

pub proof fn has_letters_unless_only_gaps(chars: [Int]) {
  require is_well_formed(chars)
  claim if letters_in(chars).is_empty() {
    every char in chars { char is ' ' | '-' }
  } else {
    is_headword(chars)
  }

  if chars.size > 0 { has_letters_unless_only_gaps(chars[..chars.size - 1]) }
}

pub proof fn stranger_spoils_word(decomposed: Str) {
  claim if has_stranger(decomposed) { not is_well_formed(word_chars(decomposed)) }

  utf8_chars_replaced(decomposed, "\u{329}", "\u{323}", code => is_stranger(code))
  if any code in utf8_chars(decomposed) { is_stranger(code) } {
    prove any char in standard_chars(decomposed) { is_stranger(char) }
    prove any char in word_chars(decomposed) { is_stranger(char) }
  }
}
