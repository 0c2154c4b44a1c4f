// Lemmas about well-formed words.
part of orthography

// Nothing that follows a character that's out of place can mend the word.
pub proof fn misfit_spoils_word(before: [Char], char: Char, chars: [Char]) {
  require is_well_formed(before), (before + [char]).is_prefix_of(chars)
  claim if not ends_well(before + [char]) {
    not is_well_formed(chars) and has_problem(chars, problem_with(char))
  }

  start_is_well_formed(chars, before.size + 1)
  prove chars[..before.size + 1] == before + [char]
  prove chars[..before.size] == before and chars[before.size] == char
}

proof fn start_is_well_formed(chars: [Char], size: Int) {
  require 0 <= size <= chars.size
  claim if is_well_formed(chars) { is_well_formed(chars[..size]) }
}

pub proof fn has_letters_unless_only_gaps(chars: [Char]) {
  require is_well_formed(chars)
  claim if letters_in(chars).is_empty() {
    every char in chars { char is ' ' | '-' }
  } else {
    is_headword(chars)
  }

  if chars.size > 0 { has_letters_unless_only_gaps(chars[..chars.size - 1]) }
}
