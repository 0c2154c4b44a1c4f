// How Yoruba is written, stated for claims, in terms of the characters of a decomposed word.
// Nothing here may call the code that reads words, or one slip would change both.
part proofs/orthography

import ./alphabet { Letter, Tone }
import ./headword { Problem, Slot }

// The characters of a decomposed text, with a vertical line below as an underdot.
pub spec fn standard_chars(decomposed: Str) -> [Char] {
  decomposed.replace("\u{329}", "\u{323}").utf8_lossy().chars.remaining()
}

pub spec fn is_headword(chars: [Char]) -> Bool {
  is_well_formed(chars) and any char in chars { plain_letter(char) is not none }
}

// True if each character is familiar, and each mark is where it may be.
pub spec fn is_well_formed(chars: [Char]) -> Bool {
  claim if result {
    every char in chars { is_familiar(char) }
  }

  chars.is_empty() or (is_well_formed(chars[..chars.size - 1]) and ends_well(chars))
}

// A dot goes straight after e, o or s. A tone mark goes after a vowel, m or n, and after any dot.
pub spec fn ends_well(chars: [Char]) -> Bool {
  match chars {
    [.., base, '\u{323}'] => plain_letter(base) is some(:e | :o | :s)
    [.., base, '\u{323}', mark] if is_tone_mark(mark) => plain_letter(base) is some(:e | :o)
    [.., base, mark] if is_tone_mark(mark) =>
      plain_letter(base) is some(:a | :e | :i | :o | :u | :m | :n)
    [.., last] => last is ' ' | '-' or plain_letter(last) is not none
    [] => true
  }
}

// True if this is the first thing that's wrong with the word.
pub spec fn has_problem(chars: [Char], problem: Problem) -> Bool {
  if problem is :no_letters {
    return every char in chars { char is ' ' | '-' }
  }

  any at in 0..chars.size {
    is_well_formed(chars[..at])
      and not ends_well(chars[..at + 1])
      and problem == problem_with(chars[at])
  }
}

// What to call a character that can't be where it is.
pub spec fn problem_with(char: Char) -> Problem {
  if is_mark(char) { :misplaced_mark(char) } else { :unfamiliar(char) }
}

pub spec fn is_familiar(char: Char) -> Bool {
  char is ' ' | '-' or plain_letter(char) is not none or is_mark(char)
}

spec fn is_mark(char: Char) -> Bool { char == '\u{323}' or is_tone_mark(char) }
spec fn is_tone_mark(char: Char) -> Bool { char is '\u{300}' | '\u{304}' | '\u{301}' }

pub spec fn letters_in(chars: [Char]) -> [Letter] {
  last = chars.last() else return []
  if chars is [.., first, _] and paired_letter(first, last) is some(letter) {
    return letters_in(chars[..chars.size - 2]) + [letter]
  }

  before = letters_in(chars[..chars.size - 1])
  if plain_letter(last) is some(letter) { before + [letter] } else { before }
}

// A letter has the mid tone, unless a mark follows it.
pub spec fn tones_in(chars: [Char]) -> [Tone] {
  last = chars.last() else return []
  before = tones_in(chars[..chars.size - 1])
  if ends_with_new_letter(chars) { return before + [:mid] }
  if before.is_empty() { return [] }
  match last {
    '\u{300}' => before[..before.size - 1] + [:low]
    '\u{304}' => before[..before.size - 1] + [:mid]
    '\u{301}' => before[..before.size - 1] + [:high]
    else => before
  }
}

pub spec fn layout_of(chars: [Char]) -> [Slot] {
  last = chars.last() else return []
  before = layout_of(chars[..chars.size - 1])
  match last {
    ' ' => before + [:space]
    '-' => before + [:hyphen]
    else => if ends_with_new_letter(chars) { before + [:letter] } else { before }
  }
}

pub spec fn capitals_in(chars: [Char]) -> [Bool] {
  last = chars.last() else return []
  before = capitals_in(chars[..chars.size - 1])
  if plain_letter(last) is none { before } else { before + [last is 'A'..='Z'] }
}

// The b of gb doesn't start a letter.
pub spec fn ends_with_new_letter(chars: [Char]) -> Bool {
  chars is [.., last] and plain_letter(last) is not none and chars is not [.., 'g' | 'G', 'b' | 'B']
}

// The letters that take two characters.
spec fn paired_letter(first: Char, second: Char) -> Letter? {
  match (first, second) {
    ('g' | 'G', 'b' | 'B') => :gb
    ('e' | 'E', '\u{323}') => :e_dot
    ('o' | 'O', '\u{323}') => :o_dot
    ('s' | 'S', '\u{323}') => :s_dot
    else => none
  }
}

pub spec fn plain_letter(char: Char) -> Letter? {
  match char {
    'a' | 'A' => :a
    'b' | 'B' => :b
    'd' | 'D' => :d
    'e' | 'E' => :e
    'f' | 'F' => :f
    'g' | 'G' => :g
    'h' | 'H' => :h
    'i' | 'I' => :i
    'j' | 'J' => :j
    'k' | 'K' => :k
    'l' | 'L' => :l
    'm' | 'M' => :m
    'n' | 'N' => :n
    'o' | 'O' => :o
    'p' | 'P' => :p
    'r' | 'R' => :r
    's' | 'S' => :s
    't' | 'T' => :t
    'u' | 'U' => :u
    'w' | 'W' => :w
    'y' | 'Y' => :y
    else => none
  }
}
