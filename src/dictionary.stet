// Merges duplicates, and puts what's left in dictionary order.
import ./headword { Headword }
import ./sort_key { SortKey }
import ./tone_order { ToneOrder }

pub data Place { list_name: Text, line_number: Int }

Place is Shown {
  fn text(self) -> Text { "{@list_name}:{@line_number}" }
}

pub data Occurrence { word: Headword, place: Place }

// A word of the dictionary, with every place that it was found in.
pub data Entry { word: Headword, places: List<Place> }

pub fn compile(found: [Occurrence], order: ToneOrder) -> List<Entry> {
  // No word is lost.
  claim every one in found {
    any entry in result { entry.word == one.word }
  }

  // No word is made up, and an entry stands for just the lines that had that very word.
  claim every entry in result { is_entry_of(entry, found) }

  // The keys rise, so no word is listed twice.
  claim every j in 0..result.size {
    every i in 0..j {
      SortKey.of(result[i].word, order) < SortKey.of(result[j].word, order)
    }
  }

  var entries = merge_duplicates(found)
  entries.sort_by(entry => SortKey.of(entry.word, order))
  entries
}

spec fn is_entry_of(entry: Entry, found: [Occurrence]) -> Bool {
  entry.places.size > 0
    and entry.places == found.filter(one => one.word == entry.word).map(one => one.place)
}

// This compares the words themselves and not their keys, so no change to the order can merge two.
fn merge_duplicates(found: [Occurrence]) -> List<Entry> {
  claim every one in found {
    any entry in result { entry.word == one.word }
  }

  claim every entry in result { is_entry_of(entry, found) }
  claim every j in 0..result.size {
    every i in 0..j { result[i].word != result[j].word }
  }

  found
    .group_by(one => one.word)
    .map((word, same) => Entry { word, places: same.map(one => one.place) })
}
