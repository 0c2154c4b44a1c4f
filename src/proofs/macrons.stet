// Why comparing the bytes of two spellings puts an unmarked mid tone before a macron.
part of orthography

pub proof fn only_macrons_are_left(a: Str, b: Str) {
  require read_alike(utf8_chars(a), utf8_chars(b))
  claim without_macrons(utf8_chars(a)) == without_macrons(utf8_chars(b))
  claim if a < b { has_macron_first(utf8_chars(b), utf8_chars(a)) }

  a_chars = utf8_chars(a)
  b_chars = utf8_chars(b)
  reading_loses_only_macrons(a_chars, b_chars)
  if a < b {
    at = first_difference(a_chars, b_chars)
    macron_meets_ascii(a_chars, b_chars, at)
    if a_chars.get(at) == '\u{304}' { ascii_sorts_before_macron(b, a, at) }
  }
}

pub spec fn read_alike(a: [Int], b: [Int]) -> Bool {
  is_well_formed(a)
    and is_well_formed(b)
    and letters_in(a) == letters_in(b)
    and tones_in(a) == tones_in(b)
    and layout_of(a) == layout_of(b)
    and capitals_in(a) == capitals_in(b)
}

// This drops a last macron from either word, or else the last character of both.
proof fn reading_loses_only_macrons(a: [Int], b: [Int]) {
  require read_alike(a, b)
  claim without_macrons(a) == without_macrons(b)
  decreases a.size + b.size

  if a.last() == '\u{304}' {
    macron_changes_nothing(a)  // So the two still read alike without it.
    reading_loses_only_macrons(a[..a.size - 1], b)
  } else if b.last() == '\u{304}' {
    macron_changes_nothing(b)  // This mirrors the case above.
    reading_loses_only_macrons(a, b[..b.size - 1])
  } else if a.size > 0 or b.size > 0 {
    last_chars_match(a, b)
    starts_read_alike(a, b)
    reading_loses_only_macrons(a[..a.size - 1], b[..b.size - 1])
  }
}

proof fn macron_changes_nothing(chars: [Int]) {
  require is_well_formed(chars), chars.last() == '\u{304}'
  claim read_alike(chars[..chars.size - 1], chars)
}

proof fn last_chars_match(a: [Int], b: [Int]) {
  require read_alike(a, b), a.last() != '\u{304}', b.last() != '\u{304}'
  claim a.last() == b.last()

  reading_shows_last_char(a)
  reading_shows_last_char(b)
}

proof fn starts_read_alike(a: [Int], b: [Int]) {
  require read_alike(a, b), a.size > 0, a.last() == b.last()
  claim read_alike(a[..a.size - 1], b[..b.size - 1])

  a_start = a[..a.size - 1]
  b_start = b[..b.size - 1]
  reading_shows_last_char(a_start)
  reading_shows_last_char(b_start)
  prove ends_with_new_letter(a) == ends_with_new_letter(b)
  prove letters_in(a_start) == letters_in(b_start)
  prove tones_in(a_start) == tones_in(b_start)
  prove layout_of(a_start) == layout_of(b_start)
  prove capitals_in(a_start) == capitals_in(b_start)
}

proof fn reading_shows_last_char(chars: [Int]) {
  require is_well_formed(chars)
  claim shows_last_char(chars)

  if chars.size > 0 { reading_shows_last_char(chars[..chars.size - 1]) }
}

// How a word's last slot, letter, tone and capital follow from its last character.
spec fn shows_last_char(chars: [Int]) -> Bool {
  slot = layout_of(chars).last()
  letter = letters_in(chars).last()
  tone = tones_in(chars).last()
  last = chars.last() else return slot is none
  match last {
    ' ' => slot == :space
    '-' => slot == :hyphen
    '\u{300}' => slot == :letter and tone == :low
    '\u{304}' => slot == :letter and tone == :mid
    '\u{301}' => slot == :letter and tone == :high
    '\u{323}' => slot == :letter and tone == :mid and letter is some(:e_dot | :o_dot | :s_dot)
    else => slot == :letter
      and tone == :mid
      and capitals_in(chars).last() == (last is 'A'..='Z')
      and if ends_with_new_letter(chars) { letter == plain_letter(last) } else { letter == :gb }
  }
}

pub proof fn capitals_match_letters(chars: [Int]) {
  claim capitals_in(chars).size
    == letters_in(chars).size + letters_in(chars).count(letter => letter == :gb)

  if chars.size > 0 { capitals_match_letters(chars[..chars.size - 1]) }
  if chars.size > 1 { capitals_match_letters(chars[..chars.size - 2]) }
}

spec fn first_difference(a: [Int], b: [Int]) -> Int {
  require a != b
  claim first_differ_at(a, b, result)

  if a.first() != b.first() { 0 } else { 1 + first_difference(a[1..], b[1..]) }
}

// No mark can follow a macron, so the other word has a letter, a gap or nothing in its place.
proof fn macron_meets_ascii(a: [Int], b: [Int], at: Int) {
  require is_well_formed(a), without_macrons(a) == without_macrons(b), first_differ_at(a, b, at)
  claim b.get(at) == '\u{304}' or (a.get(at) == '\u{304}' and (at == b.size or b[at] < 128))

  prove without_macrons(a) == without_macrons(a[..at]) + without_macrons(a[at..])

  // The same goes for b, and the two start alike.
  prove without_macrons(b) == without_macrons(b[..at]) + without_macrons(b[at..])
  prove without_macrons(a[at..]) == without_macrons(b[at..])

  first_char_is_kept(a[at..])
  if at + 1 < a.size { start_is_well_formed(a, at + 2) }
}

proof fn first_char_is_kept(chars: [Int]) {
  claim if chars.first() == '\u{304}' {
    without_macrons(chars) == without_macrons(chars[1..])
  } else {
    without_macrons(chars).first() == chars.first()
  }
}

proof fn ascii_sorts_before_macron(a: Str, b: Str, at: Int) {
  require first_differ_at(utf8_chars(b), utf8_chars(a), at), utf8_chars(b).get(at) == '\u{304}'
  require at == utf8_chars(a).size or utf8_chars(a)[at] < 128
  claim a < b

  start = encoded(utf8_chars(a)[..at])
  text_splits(a, at)
  text_splits(b, at)
  prove a.bytes[..start.size] == b.bytes[..start.size]
  prove b.bytes[start.size] == 0xcc
  prove a.size == start.size or a.bytes[start.size] < 128
}

proof fn text_splits(text: Str, at: Int) {
  require 0 <= at <= utf8_chars(text).size
  claim text.bytes == encoded(utf8_chars(text)[..at]) + encoded(utf8_chars(text)[at..])

  unicode.utf8_round_trips_text(text)
  encoding_reads_back(utf8_chars(text))
  utf8_back(text, encoded(utf8_chars(text)))
}

proof fn encoding_reads_back(chars: [Int]) {
  require every char in chars { 0 <= char < 0xd800 or 0xdfff < char < 0x11_0000 }
  claim is_utf8(encoded(chars)) and utf8_chars(encoded(chars)) == chars

  if chars.last() is some(last) {
    encoding_reads_back(chars[..chars.size - 1])
    utf8_push(encoded(chars[..chars.size - 1]), last)
  }
}

spec fn encoded(chars: [Int]) -> [u8] {
  chars.flat_map(char => if 0 <= char < 0x11_0000 { utf8_of(char) } else { [] })
}
