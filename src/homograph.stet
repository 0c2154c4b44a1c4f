// The numbers that tell homographs apart, as in ẹ̀rọ1 and ẹ̀rọ².
import ./alphabet { Letter, Tone, dot_below }
import ./orthography { digit_value, number_in, superscript_of, without_number }

pub type Number = Int where 1 <= it <= 99

data Digit { value: Int, is_superscript: Bool } where 0 <= value <= 9

// Splits a decomposed headword into its word and its number. Digits that don't make a number stay
// in the word, where they're unfamiliar.
pub fn split(text: Str) -> (Str, Number?) {
  claim utf8_chars(result.0) == without_number(utf8_chars(text))
  claim result.1 == number_in(utf8_chars(text))

  (word, number) = split_digits(text) else return (text, none)
  (_, last) = split_char(word) else return (text, none)
  if Letter.of_char(last) is none and last != dot_below and Tone.of_mark(last) is none {
    return (text, none)
  }

  (word, number)
}

// Reads the last one or two digits, if they're of one kind and don't begin with a zero.
fn split_digits(text: Str) -> (Str, Number)? {
  (start, ones) = try split_digit(text)
  (word, tens) = split_digit(start) else return (start, try Number.of(ones.value))
  if tens.value == 0 or tens.is_superscript != ones.is_superscript { return none }
  (word, tens.value * 10 + ones.value)
}

fn split_digit(text: Str) -> (Str, Digit)? {
  (start, last) = try split_char(text)
  (start, try Digit.of_char(last))
}

fn split_char(text: Str) -> (Str, Char)? {
  claim (result is none) == utf8_chars(text).is_empty()
  claim if result is some((start, last)) { utf8_chars(text) == utf8_chars(start) + [Int(last)] }

  var start = text
  last = try start.next_back()
  proof utf8_chars_cut(text, start.size)
  (start, last)
}

const superscripts: [Char; 10] = ['⁰', '¹', '²', '³', '⁴', '⁵', '⁶', '⁷', '⁸', '⁹']

fn Digit.of_char(char: Char) -> Digit? {
  claim result?.value == digit_value(Int(char))
  claim if result is some(digit) { digit.is_superscript == (char is not '0'..='9') }

  if char is '0'..='9' {
    return Digit { value: Int(char) - '0', is_superscript: false }
  }

  Digit { value: try superscripts.find(char), is_superscript: true }
}

// Returns the number as it's printed after its word, which is nothing if there's none.
pub fn superscript(number: Number?) -> Text {
  claim utf8_chars(result) == superscript_of(number)

  value = number else return ""
  var text = ""
  if value >= 10 { text.push_char(superscripts[value / 10]) }
  text.push_char(superscripts[value % 10])
  text
}
