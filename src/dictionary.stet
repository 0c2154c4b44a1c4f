// Merges duplicates, and puts what's left in dictionary order.
part proofs/dictionary

import ./comparison { comes_before }
import ./free_text { FreeText }
import ./headword { Headword }
import ./sort_key { SortKey }
import ./tone_order { ToneOrder }

pub data Place { list_name: Text, line_number: Int }

// A line of a list. It's bare if it has no gloss.
pub data Occurrence { word: Headword, gloss: FreeText? = none, place: Place }

// A word of the dictionary. Each of its senses is printed on a line of its own.
pub data Entry { word: Headword, senses: List<Sense> }

// One gloss of a word, or its lack of any, with the places of the lines that were merged into it.
pub data Sense { gloss: FreeText?, places: List<Place> }

pub fn compile(found: [Occurrence], order: ToneOrder) -> List<Entry> {
  claim is_dictionary(result, found, order)

  // Each line is a source of just one sense.
  claim result.sum(entry => source_count(entry.senses)) == found.size

  // No gloss is lost, or given to another word.
  claim every one in found {
    any entry in result { entry.word == one.word and has_line(entry.senses, one) }
  }

  // The keys rise, so no word is listed twice.
  claim every j in 0..result.size {
    every i in 0..j {
      SortKey.of(result[i].word, order) < SortKey.of(result[j].word, order)
    }
  }

  var entries = merge_duplicates(found)
  entries.sort_by(entry => SortKey.of(entry.word, order))
  prove every j in 0..entries.size {
    every i in 0..j { comes_before(entries[i].word, entries[j].word, order) }
  } by {
    comparison.keys_give_dictionary_order(entries[i].word, entries[j].word, order)
  }

  proof no_gloss_is_lost(entries, found)
  entries
}

pub spec fn is_dictionary(entries: [Entry], found: [Occurrence], order: ToneOrder) -> Bool {
  // No word is lost.
  (every one in found {
    any entry in entries { entry.word == one.word }
  })
    // No word is made up, and an entry stands for just the lines that had that very word.
    and (every entry in entries { is_entry_of(entry, found) })
    and every j in 0..entries.size {
      every i in 0..j { comes_before(entries[i].word, entries[j].word, order) }
    }
}

// The same words come in the same order, whatever their glosses are, whichever files they came in,
// in what order and how often.
pub proof fn only_the_words_matter(
  a: [Entry],
  a_found: [Occurrence],
  b: [Entry],
  b_found: [Occurrence],
  order: ToneOrder,
) {
  require is_dictionary(a, a_found, order), is_dictionary(b, b_found, order)
  require every one in a_found {
    any other in b_found { other.word == one.word }
  }

  require every one in b_found {
    any other in a_found { other.word == one.word }
  }

  claim a.map(entry => entry.word) == b.map(entry => entry.word)

  order_is_unique(a.map(entry => entry.word), b.map(entry => entry.word), order)
}

spec fn is_entry_of(entry: Entry, found: [Occurrence]) -> Bool {
  lines = found.filter(one => one.word == entry.word)
  lines.size > 0 and are_senses_of(entry.senses, lines)
}

// Each different gloss of a word has a sense, and its bare lines go with the first.
spec fn are_senses_of(senses: [Sense], lines: [Occurrence]) -> Bool {
  glosses = glosses_in(lines)
  if glosses.is_empty() {
    return senses is [only] and only.gloss is none and only.places == lines.map(one => one.place)
  }

  senses.size == glosses.size and every nth, sense in senses {
    sense.gloss == glosses[nth]
      and sense.places
        == lines
          .filter(one => one.gloss == sense.gloss or (one.gloss is none and nth == 0))
          .map(one => one.place)
  }
}

// The different glosses, in the order in which they were first read.
spec fn glosses_in(lines: [Occurrence]) -> [FreeText] {
  claim every one in lines {
    if one.gloss is some(gloss) { result.has(gloss) }
  }

  claim every j in 0..result.size {
    every i in 0..j { result[i] != result[j] }
  }

  last = lines.last() else return []
  earlier = glosses_in(lines[..lines.size - 1])
  if last.gloss is some(new) and not earlier.has(new) { earlier + [new] } else { earlier }
}

spec fn has_line(senses: [Sense], line: Occurrence) -> Bool {
  any sense in senses {
    sense.places.has(line.place) and (line.gloss is none or sense.gloss == line.gloss)
  }
}

pub spec fn source_count(senses: [Sense]) -> Int { senses.sum(sense => sense.places.size) }

// This compares the words themselves and not their keys, so no change to the order can merge two.
fn merge_duplicates(found: [Occurrence]) -> List<Entry> {
  claim every one in found {
    any entry in result { entry.word == one.word }
  }

  claim every entry in result { is_entry_of(entry, found) }
  claim result.sum(entry => source_count(entry.senses)) == found.size
  claim every j in 0..result.size {
    every i in 0..j { result[i].word != result[j].word }
  }

  entries =
    found.group_by(one => one.word).map((word, same) => Entry { word, senses: merge_glosses(same) })
  proof sources_add_up(entries, found)
  entries
}

// Merges the lines of one word.
fn merge_glosses(lines: [Occurrence]) -> List<Sense> {
  claim are_senses_of(result, lines)

  proof first_gloss_leads(lines)
  some(main_gloss) = lines.first_where(one => one.gloss is not none)?.gloss
    else return [Sense { gloss: none, places: lines.map(one => one.place) }]

  var sources = Map<FreeText, List<Place>>()
  for at, one in lines {
    invariant sources.keys() == keys_in(lines[..at], main_gloss)
    invariant every gloss, places in sources {
      places == places_under(gloss, lines[..at], main_gloss)
    }

    proof keys_cover_lines(lines[..at], main_gloss)
    sources.get_or_insert(one.gloss else main_gloss, []).push(one.place)
  }

  senses = sources.map((gloss, places) => Sense { gloss, places })
  proof keys_make_senses(senses, lines, main_gloss)
  senses
}
