// Merges duplicates, and puts what's left in dictionary order.
part proofs/dictionary

import ./comparison { comes_before }
import ./headword { Headword }
import ./sort_key { SortKey }
import ./tone_order { ToneOrder }

pub data Place { list_name: Text, line_number: Int }

pub data Occurrence { word: Headword, place: Place }

// A word of the dictionary, with every place that it was found in.
pub data Entry { word: Headword, places: List<Place> }

pub fn compile(found: [Occurrence], order: ToneOrder) -> List<Entry> {
  claim is_dictionary(result, found, order)

  // Each line is a source of just one entry.
  claim result.sum(entry => entry.places.size) == found.size

  // The keys rise, so no word is listed twice.
  claim every j in 0..result.size {
    every i in 0..j {
      SortKey.of(result[i].word, order) < SortKey.of(result[j].word, order)
    }
  }

  var entries = merge_duplicates(found)
  entries.sort_by(entry => SortKey.of(entry.word, order))
  prove every j in 0..entries.size {
    every i in 0..j { comes_before(entries[i].word, entries[j].word, order) }
  } by {
    comparison.keys_give_dictionary_order(entries[i].word, entries[j].word, order)
  }

  entries
}

pub spec fn is_dictionary(entries: [Entry], found: [Occurrence], order: ToneOrder) -> Bool {
  // No word is lost.
  (every one in found {
    any entry in entries { entry.word == one.word }
  })
    // No word is made up, and an entry stands for just the lines that had that very word.
    and (every entry in entries { is_entry_of(entry, found) })
    and every j in 0..entries.size {
      every i in 0..j { comes_before(entries[i].word, entries[j].word, order) }
    }
}

// The same words make the same list, whichever files they came in, in what order and how often.
pub proof fn only_the_words_matter(
  a: [Entry],
  a_found: [Occurrence],
  b: [Entry],
  b_found: [Occurrence],
  order: ToneOrder,
) {
  require is_dictionary(a, a_found, order), is_dictionary(b, b_found, order)
  require every one in a_found {
    any other in b_found { other.word == one.word }
  }

  require every one in b_found {
    any other in a_found { other.word == one.word }
  }

  claim a.map(entry => entry.word) == b.map(entry => entry.word)

  order_is_unique(a.map(entry => entry.word), b.map(entry => entry.word), order)
}

spec fn is_entry_of(entry: Entry, found: [Occurrence]) -> Bool {
  entry.places.size > 0
    and entry.places == found.filter(one => one.word == entry.word).map(one => one.place)
}

// This compares the words themselves and not their keys, so no change to the order can merge two.
fn merge_duplicates(found: [Occurrence]) -> List<Entry> {
  claim every one in found {
    any entry in result { entry.word == one.word }
  }

  claim every entry in result { is_entry_of(entry, found) }
  claim result.sum(entry => entry.places.size) == found.size
  claim every j in 0..result.size {
    every i in 0..j { result[i].word != result[j].word }
  }

  entries = found
    .group_by(one => one.word)
    .map((word, same) => Entry { word, places: same.map(one => one.place) })
  proof sources_add_up(entries, found)
  entries
}
