// Drops the spaces around a gloss, including the invisible ones that come with text from the web.

pub fn trim_start(text: Str) -> Str {
  claim utf8_chars(result) == without_start(utf8_chars(text))

  var kept = text
  loop {
    invariant without_start(utf8_chars(kept)) == without_start(utf8_chars(text))

    var rest = kept
    first = rest.next_char() else return kept
    if not is_space(first) { return kept }
    kept = rest
  }
}

// This also drops tabs, page breaks and CRs.
pub fn trim_end(text: Str) -> Str {
  claim utf8_chars(result) == without_end(utf8_chars(text))

  var kept = text
  loop {
    invariant without_end(utf8_chars(kept)) == without_end(utf8_chars(text))

    var rest = kept
    last = rest.next_back() else return kept
    proof utf8_chars_cut(kept, rest.size)
    if not (is_space(last) or last is '\t' | '\u{c}' | '\r') { return kept }
    kept = rest
  }
}

fn is_space(char: Char) -> Bool {
  char is ' ' | '\u{a0}' | '\u{2000}'..='\u{200b}' | '\u{202f}' | '\u{205f}' | '\u{2060}'
    | '\u{3000}' | '\u{feff}'
}

pub spec fn without_start(chars: [Int]) -> [Int] {
  if chars is [first, ..] and is_padding(first) { without_start(chars[1..]) } else { chars }
}

pub spec fn without_end(chars: [Int]) -> [Int] {
  last = chars.last() else return []
  if is_padding(last) or last is 0x9 | 0xc | 0xd {
    without_end(chars[..chars.size - 1])
  } else {
    chars
  }
}

spec fn is_padding(code: Int) -> Bool {
  code is 0x20 | 0xa0 | 0x202f | 0x205f | 0x2060 | 0x3000 | 0xfeff or 0x2000 <= code <= 0x200b
}
