// Reads a gloss or a title line. Unlike a headword, either may be in any language.
import unicode
import unicode/forms

pub type FreeText {
  // This is precomposed, so that two are the same just when they print the same. Python's text
  // wouldn't do for that, since it leaves alone the marks that are newer than its Unicode.
  pub readonly text: Text,
}

// The text has this character, which is damage, a line separator or a control character.
pub data BadChar { char: Char }

pub fn FreeText.parse(decomposed: Str) -> FreeText {
  claim if succeeds { result.is_spelled(utf8_chars(decomposed)) }
  claim succeeds == is_sound(utf8_chars(decomposed))
  claim if fails bad { is_first_bad_char(bad.char, utf8_chars(decomposed)) }

  // No other line can hide inside a gloss or a title line.
  claim if succeeds {
    every char in utf8_chars(decomposed) { not is_line_break(char) }
  }

  for char in decomposed.chars {
    is_control = char is '\0'..='\u{1f}' | '\u{7f}'..='\u{9f}' and char != '\t'
    if is_control or char is '\u{2028}' | '\u{2029}' | '\u{fffd}' { fail BadChar { char } }
  }

  proof forms.form_matches_spec(:nfc, decomposed)
  FreeText { text: unicode.nfc(decomposed) }
}

// Nothing changes in the text but for precomposing it.
pub spec fn FreeText.is_spelled(self, decomposed: [Int]) -> Bool {
  utf8_chars(@text) == forms.normalize_spec(:nfc, decomposed)
}

// True if the text isn't damaged, and has no line or paragraph separator, and no control character
// but the tab.
pub spec fn is_sound(chars: [Int]) -> Bool {
  every char in chars {
    char == '\t' or 0x20 <= char < 0x7f or (char >= 0xa0 and char is not 0x2028 | 0x2029 | 0xfffd)
  }
}

// The characters after which Unicode requires a new line (UAX #14). This is written out apart from
// `is_sound`, so that loosening that would break a proof.
spec fn is_line_break(char: Int) -> Bool {
  char is '\n' | '\u{b}' | '\u{c}' | '\r' | '\u{85}' | '\u{2028}' | '\u{2029}'
}

// True if this is the first character that a gloss or a title line can't have.
pub spec fn is_first_bad_char(char: Char, chars: [Int]) -> Bool {
  any at in 0..chars.size {
    chars[at] == Int(char) and is_sound(chars[..at]) and not is_sound(chars[..at + 1])
  }
}
