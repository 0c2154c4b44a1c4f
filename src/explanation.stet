// Words a comparison as a sentence for the editors.
import ./comparison { Comparison, comes_before, compare }
import ./headword { Headword, Slot }
import ./tone_order { ToneOrder }

pub fn explain(a: Headword, b: Headword, order: ToneOrder) -> Text {
  // The sentence names first the word that the list has first.
  claim if comes_before(a, b, order) { result.starts_with("{a.text()} comes before {b.text()}: ") }
  claim if comes_before(b, a, order) { result.starts_with("{b.text()} comes before {a.text()}: ") }

  proof comparison.order_is_one_way(a, b, order)
  found = compare(a, b, order) else return "Both are {a.text()}, so they would be merged."
  "{found.earlier.text()} comes before {found.later.text()}: {reason_text(found, order)}."
}

fn reason_text(found: Comparison, order: ToneOrder) -> Text {
  a = found.earlier
  b = found.later
  match found.reason {
    :letter(at) if at == a.letters.size =>
      "its letters end where the other goes on with {b.letters[at].text}"
    :letter(at) =>
      "at letter {at + 1}, {a.letters[at].text} is before {b.letters[at].text} in the alphabet"
    :tone(at) => "the letters tie, and on letter {at + 1} ({a.letters[at].text}), "
      + "{a.tones[at].name} is before {b.tones[at].name} in the tone order {order}"
    :layout(at) => "the letters and tones tie, and "
      + "{slot_text(a.layout.get(at))} is before {slot_text(b.layout.get(at))}"
    :capitals => "the letters and tones tie, and a small letter is before a capital"
    :macron => "the letters and tones tie, and an unmarked mid tone is before a macron"
    :number => "the words tie, and " + numbers_text(a.number, b.number)
  }
}

fn numbers_text(earlier: Int?, later: Int?) -> Text {
  (some(low), some(high)) =
    (earlier, later) else return "an unnumbered word is before a numbered one"

  "number {low} is before number {high}"
}

table slot_text(slot: Slot?) -> Str {
  none          => "the end of the word"
  some(:letter) => "a letter"
  some(:space)  => "a space"
  some(:hyphen) => "a hyphen"
}
