// Dictionary order, as a key for each headword.
import ./headword { Headword }
import ./tone_order { ToneOrder }

// Keys are compared a field at a time, so each field only counts if all those above it tie. Within
// a field the leftmost difference decides, and a word that runs out comes first.
pub data SortKey {
  letters: List<u8>,
  tones: List<u8>,
  layout: List<u8>,
  capitals: List<u8>,
  spelling: Text,  // By now only a macron can differ, and its bytes sort after any letter's.
  number: Int,     // This is 0 for an unnumbered word.
}

SortKey is Ordered

pub fn SortKey.of(word: Headword, order: ToneOrder) -> SortKey {
  SortKey {
    letters: word.letters.map(letter => u8(Int(letter))),
    tones: word.tones.map(tone => order.rank(tone)),
    layout: word.layout.map(slot => u8(Int(slot))),
    capitals: word.capitals.map(is_capital => if is_capital { 1 } else { 0 }),
    spelling: word.spelling,
    number: word.number else 0,
  }
}

// Different words never tie, so the order in which they arrive can't affect the list.
pub proof fn only_duplicates_tie(a: Headword, b: Headword, order: ToneOrder) {
  claim (SortKey.of(a, order) == SortKey.of(b, order)) == (a == b)
}
