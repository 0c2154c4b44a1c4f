// How Yoruba is written, stated for claims, in terms of the code points of a decomposed word.
// Nothing here may call the code that reads words, or one slip would change both.
part proofs/orthography, proofs/macrons, proofs/printing

import unicode
import unicode/forms
import ./alphabet { Letter, Tone }
import ./headword { Problem, Slot }

// The characters of a decomposed text, with a vertical line below as an underdot.
pub spec fn standard_chars(decomposed: Str) -> [Int] {
  utf8_chars(decomposed.replace("\u{329}", "\u{323}"))
}

// The same, less any homograph number.
pub spec fn word_chars(decomposed: Str) -> [Int] { without_number(standard_chars(decomposed)) }

pub spec fn is_headword(chars: [Int]) -> Bool {
  is_well_formed(chars) and any char in chars { plain_letter(char) is not none }
}

// True if each character is familiar, and each mark and space is where it may be.
pub spec fn is_well_formed(chars: [Int]) -> Bool {
  claim if result {
    every char in chars { is_familiar(char) }
  }

  claim if result { is_single_spaced(chars) }

  chars.is_empty() or (is_well_formed(chars[..chars.size - 1]) and ends_well(chars))
}

// A dot goes straight after e, o or s. A tone mark goes after a vowel, m or n, and after any dot.
pub spec fn ends_well(chars: [Int]) -> Bool {
  match chars {
    [.., base, '\u{323}'] => plain_letter(base) is some(:e | :o | :s)
    [.., base, '\u{323}', mark] if is_tone_mark(mark) => plain_letter(base) is some(:e | :o)
    [.., base, mark] if is_tone_mark(mark) =>
      plain_letter(base) is some(:a | :e | :i | :o | :u | :m | :n)
    [.., ' ', ' '] => false
    [.., last] => last is ' ' | '-' or plain_letter(last) is not none
    [] => true
  }
}

// True if this is the first thing that's wrong with the word.
pub spec fn has_problem(chars: [Int], problem: Problem) -> Bool {
  if problem is :no_letters {
    return is_single_spaced(chars) and every char in chars { char is ' ' | '-' }
  }

  any at in 0..chars.size {
    is_well_formed(chars[..at]) and not ends_well(chars[..at + 1]) and names(problem, chars[at])
  }
}

// True if the problem is about this character, and calls it by its right name.
pub spec fn names(problem: Problem, char: Int) -> Bool {
  match problem {
    :misplaced_mark(mark) => Int(mark) == char and is_mark(char)
    :unfamiliar(stranger) => Int(stranger) == char and not is_familiar(char)
    :two_spaces => char == ' '
    :no_letters => false
  }
}

// True if the text has a character that Yoruba doesn't use, or a digit outside its number. This is
// written out apart from the rules above, so that loosening one of those would break a proof.
pub spec fn has_stranger(decomposed: Str) -> Bool {
  (any code in utf8_chars(decomposed) { is_stranger(code) })
    or any code in word_chars(decomposed) { digit_value(code) is not none }
}

spec fn is_stranger(code: Int) -> Bool {
  match code {
    'c' | 'q' | 'v' | 'x' | 'z' | 'C' | 'Q' | 'V' | 'X' | 'Z' => true
    'a'..='z' | 'A'..='Z' | ' ' | '-' | 0x300 | 0x301 | 0x304 | 0x323 | 0x329 => false
    else => digit_value(code) is none
  }
}

// This too is written out apart from the rules for well-formed words.
pub spec fn is_single_spaced(chars: [Int]) -> Bool {
  every at in 1..chars.size { chars[at - 1] != ' ' or chars[at] != ' ' }
}

spec fn is_familiar(char: Int) -> Bool {
  char is ' ' | '-' or plain_letter(char) is not none or is_mark(char)
}

spec fn is_mark(char: Int) -> Bool { char == '\u{323}' or is_tone_mark(char) }
spec fn is_tone_mark(char: Int) -> Bool { char is '\u{300}' | '\u{304}' | '\u{301}' }

pub spec fn letters_in(chars: [Int]) -> [Letter] {
  last = chars.last() else return []
  if chars is [.., first, _] and paired_letter(first, last) is some(letter) {
    return letters_in(chars[..chars.size - 2]) + [letter]
  }

  before = letters_in(chars[..chars.size - 1])
  if plain_letter(last) is some(letter) { before + [letter] } else { before }
}

// A letter has the mid tone, unless a mark follows it.
pub spec fn tones_in(chars: [Int]) -> [Tone] {
  last = chars.last() else return []
  before = tones_in(chars[..chars.size - 1])
  if ends_with_new_letter(chars) { return before + [:mid] }
  if before.is_empty() { return [] }
  match last {
    '\u{300}' => before[..before.size - 1] + [:low]
    '\u{304}' => before[..before.size - 1] + [:mid]
    '\u{301}' => before[..before.size - 1] + [:high]
    else => before
  }
}

pub spec fn layout_of(chars: [Int]) -> [Slot] {
  last = chars.last() else return []
  before = layout_of(chars[..chars.size - 1])
  match last {
    ' ' => before + [:space]
    '-' => before + [:hyphen]
    else => if ends_with_new_letter(chars) { before + [:letter] } else { before }
  }
}

pub spec fn capitals_in(chars: [Int]) -> [Bool] {
  last = chars.last() else return []
  before = capitals_in(chars[..chars.size - 1])
  if plain_letter(last) is none { before } else { before + [last is 'A'..='Z'] }
}

pub spec fn without_macrons(chars: [Int]) -> [Int] { chars.filter(char => char != '\u{304}') }

// True if, where the two first differ, it's `chars` that has a macron.
pub spec fn has_macron_first(chars: [Int], others: [Int]) -> Bool {
  any at in 0..chars.size {
    first_differ_at(chars, others, at) and chars[at] == '\u{304}'
  }
}

spec fn first_differ_at(a: [Int], b: [Int], at: Int) -> Bool {
  0 <= at <= a.size and at <= b.size and a[..at] == b[..at] and a.get(at) != b.get(at)
}

// The b of gb doesn't start a letter.
pub spec fn ends_with_new_letter(chars: [Int]) -> Bool {
  chars is [.., last] and plain_letter(last) is not none and chars is not [.., 'g' | 'G', 'b' | 'B']
}

// The letters that take two characters.
spec fn paired_letter(first: Int, second: Int) -> Letter? {
  match (first, second) {
    ('g' | 'G', 'b' | 'B') => :gb
    ('e' | 'E', '\u{323}') => :e_dot
    ('o' | 'O', '\u{323}') => :o_dot
    ('s' | 'S', '\u{323}') => :s_dot
    else => none
  }
}

pub spec fn plain_letter(char: Int) -> Letter? {
  match char {
    'a' | 'A' => :a
    'b' | 'B' => :b
    'd' | 'D' => :d
    'e' | 'E' => :e
    'f' | 'F' => :f
    'g' | 'G' => :g
    'h' | 'H' => :h
    'i' | 'I' => :i
    'j' | 'J' => :j
    'k' | 'K' => :k
    'l' | 'L' => :l
    'm' | 'M' => :m
    'n' | 'N' => :n
    'o' | 'O' => :o
    'p' | 'P' => :p
    'r' | 'R' => :r
    's' | 'S' => :s
    't' | 'T' => :t
    'u' | 'U' => :u
    'w' | 'W' => :w
    'y' | 'Y' => :y
    else => none
  }
}

// The homograph number that the text ends in. It comes straight after a letter or a mark, and has
// one digit, or two of the same kind. The first isn't a zero.
pub spec fn number_in(chars: [Int]) -> Int? {
  match chars {
    [.., before, only] if can_take_number(before) and digit_value(only) is some(value) => if value
        > 0 {
      value
    } else {
      none
    }
    [.., before, first, second] if can_take_number(before) => {
      tens = try digit_value(first)
      ones = try digit_value(second)
      is_one_kind = (first is '0'..='9') == (second is '0'..='9')
      if tens > 0 and is_one_kind { tens * 10 + ones } else { none }
    }
    else => none
  }
}

spec fn can_take_number(char: Int) -> Bool { plain_letter(char) is not none or is_mark(char) }

pub spec fn without_number(chars: [Int]) -> [Int] {
  number = number_in(chars) else return chars
  chars[..chars.size - if number < 10 { 1 } else { 2 }]
}

pub spec fn digit_value(char: Int) -> Int? {
  match char {
    '0' | '⁰' => 0
    '1' | '¹' => 1
    '2' | '²' => 2
    '3' | '³' => 3
    '4' | '⁴' => 4
    '5' | '⁵' => 5
    '6' | '⁶' => 6
    '7' | '⁷' => 7
    '8' | '⁸' => 8
    '9' | '⁹' => 9
    else => none
  }
}

pub spec fn superscript_of(number: Int?) -> [Int] {
  value = number else return []
  ones = superscript_digit(value % 10)
  if value < 10 { [ones] } else { [superscript_digit(value / 10), ones] }
}

// Three of these are in Latin-1, and the others are in order from U+2070.
spec fn superscript_digit(value: Int) -> Int {
  match value {
    1 => 0xb9
    2 => 0xb2
    3 => 0xb3
    else => 0x2070 + value
  }
}
