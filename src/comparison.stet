// Finds the reason why one headword comes before another.
import ./headword { Headword, Slot }
import ./orthography { has_macron_first, without_macrons }
import ./sort_key { SortKey }
import ./tone_order { ToneOrder }

// What decides between two words, and at which index of their letters or their layout.
pub type Reason = letter(Size) | tone(Size) | layout(Size) | capitals | macron | number

pub data Comparison { earlier: Headword, later: Headword, reason: Reason }

// Returns none if they're the same word.
pub fn compare(a: Headword, b: Headword, order: ToneOrder) -> Comparison? {
  claim (result is none) == (a == b)
  claim if result is some(found) {
    (found.earlier == a and found.later == b) or (found.earlier == b and found.later == a)
  }

  // It agrees with the list, and its reason is true of the words.
  claim if result is some(found) {
    SortKey.of(found.earlier, order) < SortKey.of(found.later, order)
      and is_reason(found.reason, found.earlier, found.later, order)
  }

  if a == b { return none }
  if SortKey.of(a, order) < SortKey.of(b, order) {
    Comparison { earlier: a, later: b, reason: reason_for(a, b, order) }
  } else {
    Comparison { earlier: b, later: a, reason: reason_for(b, a, order) }
  }
}

fn reason_for(earlier: Headword, later: Headword, order: ToneOrder) -> Reason {
  claim if SortKey.of(earlier, order) < SortKey.of(later, order) {
    is_reason(result, earlier, later, order)
  }

  a = SortKey.of(earlier, order)
  b = SortKey.of(later, order)
  if a.letters != b.letters { return :letter(shared_size(a.letters, b.letters)) }
  if a.tones != b.tones { return :tone(shared_size(a.tones, b.tones)) }
  if a.layout != b.layout { return :layout(shared_size(a.layout, b.layout)) }

  proof orthography.capitals_match_letters(earlier.chars())
  proof orthography.capitals_match_letters(later.chars())
  if a.capitals != b.capitals {
    spec at = shared_size(a.capitals, b.capitals)
    prove if a < b {
      agree_before(earlier.capitals, later.capitals, at)
        and later.capitals[at]
        and not earlier.capitals[at]
    }

    return :capitals
  }

  if a.spelling == b.spelling { return :number }

  proof orthography.only_macrons_are_left(earlier.spelling, later.spelling)
  :macron
}

// Returns how many items are the same at the start of both.
fn shared_size(a: [u8], b: [u8]) -> Size {
  claim result <= a.size and result <= b.size and a[..result] == b[..result]
  claim result == a.size or result == b.size or a[result] != b[result]

  var size = 0
  while size < a.size and size < b.size and a[size] == b[size] { size += 1 }
  size
}

// Dictionary order as the spec gives it, with no use of the keys.
pub spec fn comes_before(a: Headword, b: Headword, order: ToneOrder) -> Bool {
  opaque
  any reason: Reason { is_reason(reason, a, b, order) }
}

pub proof fn keys_give_dictionary_order(a: Headword, b: Headword, order: ToneOrder) {
  claim if SortKey.of(a, order) < SortKey.of(b, order) { comes_before(a, b, order) }

  if SortKey.of(a, order) < SortKey.of(b, order) {
    prove is_reason(reason_for(a, b, order), a, b, order)
  }
}

// No reason holds both ways round, so an explanation can't disagree with the list.
pub proof fn order_is_one_way(a: Headword, b: Headword, order: ToneOrder) {
  claim not (comes_before(a, b, order) and comes_before(b, a, order))
}

spec fn is_reason(reason: Reason, a: Headword, b: Headword, order: ToneOrder) -> Bool {
  match reason {
    :letter(at) => agree_before(a.letters, b.letters, at)
      and (at == a.letters.size or Int(a.letters[at]) < Int(b.letters[at]))
    :tone(at) => a.letters == b.letters
      and agree_before(a.tones, b.tones, at)
      and at < a.tones.size
      and order.rank(a.tones[at]) < order.rank(b.tones[at])
    :layout(at) => a.letters == b.letters
      and a.tones == b.tones
      and agree_before(a.layout, b.layout, at)
      and (at == a.layout.size or is_slot_before(a.layout[at], b.layout[at]))
    :capitals => a.letters == b.letters
      and a.tones == b.tones
      and a.layout == b.layout
      and has_capital_first(b.capitals, a.capitals)
    :macron => a.letters == b.letters
      and a.tones == b.tones
      and a.layout == b.layout
      and a.capitals == b.capitals
      and without_macrons(a.chars()) == without_macrons(b.chars())
      and has_macron_first(b.chars(), a.chars())
    :number => a.spelling == b.spelling and is_number_before(a.number, b.number)
  }
}

// Solid, then spaced, then hyphenated. This doesn't use the order of Slot's cases, as the keys do.
spec fn is_slot_before(a: Slot, b: Slot) -> Bool {
  (a, b) is (:letter, :space) | (:letter, :hyphen) | (:space, :hyphen)
}

// Unnumbered first, and then by value.
spec fn is_number_before(a: Int?, b: Int?) -> Bool {
  later = b else return false
  earlier = a else return true
  earlier < later
}

// True if, where the two first differ, `capitals` has a capital and `others` has a small letter.
spec fn has_capital_first(capitals: [Bool], others: [Bool]) -> Bool {
  any at in 0..others.size {
    agree_before(others, capitals, at) and capitals[at] and not others[at]
  }
}

// True if both lists are the same before this index, and `b` goes on.
spec fn agree_before<T: Exact>(a: [T], b: [T], at: Int) -> Bool {
  0 <= at <= a.size and at < b.size and every i in 0..at { identical(a[i], b[i]) }
}
