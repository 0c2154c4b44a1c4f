// How Yoruba is written, stated for claims, in terms of the characters of a decomposed word.
// Nothing here may call the code that reads words, or one slip would change both.
import ./alphabet { Letter, Tone }
import ./headword { Slot }

pub spec fn letters_in(chars: [Char]) -> [Letter] {
  last = chars.last() else return []
  if chars is [.., first, _] and paired_letter(first, last) is some(letter) {
    return letters_in(chars[..chars.size - 2]) + [letter]
  }

  before = letters_in(chars[..chars.size - 1])
  if plain_letter(last) is some(letter) { before + [letter] } else { before }
}

// A letter has the mid tone, unless a mark follows it.
pub spec fn tones_in(chars: [Char]) -> [Tone] {
  last = chars.last() else return []
  before = tones_in(chars[..chars.size - 1])
  if ends_with_new_letter(chars) { return before + [:mid] }
  if before.is_empty() { return [] }
  match last {
    '\u{300}' => before[..before.size - 1] + [:low]
    '\u{304}' => before[..before.size - 1] + [:mid]
    '\u{301}' => before[..before.size - 1] + [:high]
    else => before
  }
}

pub spec fn layout_of(chars: [Char]) -> [Slot] {
  last = chars.last() else return []
  before = layout_of(chars[..chars.size - 1])
  match last {
    ' ' => before + [:space]
    '-' => before + [:hyphen]
    else => if ends_with_new_letter(chars) { before + [:letter] } else { before }
  }
}

pub spec fn capitals_in(chars: [Char]) -> [Bool] {
  last = chars.last() else return []
  before = capitals_in(chars[..chars.size - 1])
  if plain_letter(last) is none { before } else { before + [last is 'A'..='Z'] }
}

// The b of gb doesn't start a letter.
pub spec fn ends_with_new_letter(chars: [Char]) -> Bool {
  chars is [.., last] and plain_letter(last) is not none and chars is not [.., 'g' | 'G', 'b' | 'B']
}

// The letters that take two characters.
spec fn paired_letter(first: Char, second: Char) -> Letter? {
  match (first, second) {
    ('g' | 'G', 'b' | 'B') => :gb
    ('e' | 'E', '\u{323}') => :e_dot
    ('o' | 'O', '\u{323}') => :o_dot
    ('s' | 'S', '\u{323}') => :s_dot
    else => none
  }
}

pub spec fn plain_letter(char: Char) -> Letter? {
  match char {
    'a' | 'A' => :a
    'b' | 'B' => :b
    'd' | 'D' => :d
    'e' | 'E' => :e
    'f' | 'F' => :f
    'g' | 'G' => :g
    'h' | 'H' => :h
    'i' | 'I' => :i
    'j' | 'J' => :j
    'k' | 'K' => :k
    'l' | 'L' => :l
    'm' | 'M' => :m
    'n' | 'N' => :n
    'o' | 'O' => :o
    'p' | 'P' => :p
    'r' | 'R' => :r
    's' | 'S' => :s
    't' | 'T' => :t
    'u' | 'U' => :u
    'w' | 'W' => :w
    'y' | 'Y' => :y
    else => none
  }
}
