// Lemmas about lists of entries.
part of dictionary

proof fn order_is_unique(a: [Headword], b: [Headword], order: ToneOrder) {
  require every j in 0..a.size {
    every i in 0..j { comes_before(a[i], a[j], order) }
  }

  require every j in 0..b.size {
    every i in 0..j { comes_before(b[i], b[j], order) }
  }

  require every word in a { b.has(word) }, every word in b { a.has(word) }
  claim a == b

  if b.size > 0 {
    comparison.order_is_one_way(a[0], b[0], order)
    order_is_unique(a[1..], b[1..], order)
  }
}

proof fn sources_add_up(entries: [Entry], found: [Occurrence]) {
  require every entry in entries { is_entry_of(entry, found) }
  require every j in 0..entries.size {
    every i in 0..j { entries[i].word != entries[j].word }
  }

  claim entries.sum(entry => source_count(entry.senses))
    == found.count(one => lists(entries, one.word))

  if entries.last() is some(last) {
    others = entries[..entries.size - 1]
    sources_add_up(others, found)
    senses_add_up(last.senses, found.filter(one => one.word == last.word))
  }
}

spec fn lists(entries: [Entry], word: Headword) -> Bool {
  any entry in entries { entry.word == word }
}

proof fn no_gloss_is_lost(entries: [Entry], found: [Occurrence]) {
  require every entry in entries { is_entry_of(entry, found) }
  claim every entry in entries {
    every one in found {
      if entry.word == one.word { has_line(entry.senses, one) }
    }
  } by {
    if entry.word == one.word {
      line_has_sense(entry.senses, found.filter(other => other.word == entry.word), one)
    }
  }
}

proof fn line_has_sense(senses: [Sense], lines: [Occurrence], line: Occurrence) {
  require are_senses_of(senses, lines), lines.has(line)
  claim has_line(senses, line)

  if line.gloss is some(gloss) and glosses_in(lines).find(gloss) is some(nth) {
    prove senses[nth].places.has(line.place)
  } else {
    prove senses[0].places.has(line.place)
  }
}

proof fn senses_add_up(senses: [Sense], lines: [Occurrence]) {
  require are_senses_of(senses, lines)
  claim source_count(senses) == lines.size

  if glosses_in(lines).size > 0 { first_senses_add_up(senses, lines, senses.size) }
}

proof fn first_senses_add_up(senses: [Sense], lines: [Occurrence], count: Int) {
  require are_senses_of(senses, lines), 1 <= count <= glosses_in(lines).size
  claim source_count(senses[..count])
    == lines.count(one => is_under(one, glosses_in(lines)[..count]))

  if count > 1 { first_senses_add_up(senses, lines, count - 1) }
}

// True if the line is a source of one of the first senses, which have these glosses.
spec fn is_under(line: Occurrence, glosses: [FreeText]) -> Bool {
  if line.gloss is some(gloss) { glosses.has(gloss) } else { true }
}

proof fn first_gloss_leads(lines: [Occurrence]) {
  claim glosses_in(lines).first() == lines.first_where(one => one.gloss is not none)?.gloss

  if lines.size > 0 { first_gloss_leads(lines[..lines.size - 1]) }
}

// The keys of the map in `merge_glosses`, once it has read these lines.
spec fn keys_in(lines: [Occurrence], main_gloss: FreeText) -> [FreeText] {
  last = lines.last() else return []
  earlier = keys_in(lines[..lines.size - 1], main_gloss)
  key = last.gloss else main_gloss
  if earlier.has(key) { earlier } else { earlier + [key] }
}

spec fn places_under(key: FreeText, lines: [Occurrence], main_gloss: FreeText) -> [Place] {
  lines.filter(one => (one.gloss else main_gloss) == key).map(one => one.place)
}

proof fn keys_cover_lines(lines: [Occurrence], main_gloss: FreeText) {
  claim every one in lines { keys_in(lines, main_gloss).has(one.gloss else main_gloss) }

  if lines.size > 0 { keys_cover_lines(lines[..lines.size - 1], main_gloss) }
}

proof fn keys_are_glosses(lines: [Occurrence], main_gloss: FreeText) {
  require (glosses_in(lines).first() else main_gloss) == main_gloss
  claim keys_in(lines, main_gloss)
    == if glosses_in(lines).is_empty() and lines.size > 0 {
      [main_gloss]
    } else {
      glosses_in(lines)
    }

  if lines.size > 0 { keys_are_glosses(lines[..lines.size - 1], main_gloss) }
}

proof fn keys_make_senses(senses: [Sense], lines: [Occurrence], main_gloss: FreeText) {
  require glosses_in(lines).first() == main_gloss, senses.size == keys_in(lines, main_gloss).size
  require every nth, key in keys_in(lines, main_gloss) {
    senses[nth].gloss == key and senses[nth].places == places_under(key, lines, main_gloss)
  }

  claim are_senses_of(senses, lines)

  keys_are_glosses(lines, main_gloss)
}

// A sense has one line that wasn't merged.
pub proof fn merged_lines_add_up(entries: [Entry]) {
  claim entries.sum(entry => entry.senses.sum(sense => sense.places.size - 1))
    == entries.sum(entry => source_count(entry.senses)) - entries.sum(entry => entry.senses.size)

  if entries.size > 0 { merged_lines_add_up(entries[..entries.size - 1]) }
}
