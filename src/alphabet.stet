// The letters and tones of standard Yoruba.

// The rows are in dictionary order, and sort keys are built from their positions.
pub table Letter | text: Str | takes_tone: Bool = false {
  a              | "a"       | true
  b              | "b"
  d              | "d"
  e              | "e"       | true
  e_dot          | "ẹ"       | true
  f              | "f"
  g              | "g"
  gb             | "gb"
  h              | "h"
  i              | "i"       | true
  j              | "j"
  k              | "k"
  l              | "l"
  m              | "m"       | true  // m and n can be syllables by themselves.
  n              | "n"       | true
  o              | "o"       | true
  o_dot          | "ọ"       | true
  p              | "p"
  r              | "r"
  s              | "s"
  s_dot          | "ṣ"
  t              | "t"
  u              | "u"       | true
  w              | "w"
  y              | "y"
}

// The claims about dictionary order compare these positions, so this ties them to the alphabet.
claim Letter.all.map(letter => letter.name).join(" ")
  == "a b d e e_dot f g gb h i j k l m n o o_dot p r s s_dot t u w y"

// Returns the letter that a small or capital character is by itself, with no marks.
pub fn Letter.of_char(char: Char) -> Letter? { Letter.from_name("{char.lower_ascii()}") }

pub const dot_below = '\u{323}'

pub table Letter.with_dot(self) -> Letter? {
  :e   => :e_dot
  :o   => :o_dot
  :s   => :s_dot
  else => none
}

pub type Tone = low | mid | high

pub table Tone.of_mark(mark: Char) -> Tone? {
  '\u{300}' => :low   // grave
  '\u{304}' => :mid   // macron
  '\u{301}' => :high  // acute
  else      => none
}
