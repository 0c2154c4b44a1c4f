// Lemmas about lists of entries.
part of dictionary

proof fn order_is_unique(a: [Headword], b: [Headword], order: ToneOrder) {
  require every j in 0..a.size {
    every i in 0..j { comes_before(a[i], a[j], order) }
  }

  require every j in 0..b.size {
    every i in 0..j { comes_before(b[i], b[j], order) }
  }

  require every word in a { b.has(word) }, every word in b { a.has(word) }
  claim a == b

  if b.size > 0 {
    comparison.order_is_one_way(a[0], b[0], order)
    order_is_unique(a[1..], b[1..], order)
  }
}

proof fn sources_add_up(entries: [Entry], found: [Occurrence]) {
  require every entry in entries { is_entry_of(entry, found) }
  require every j in 0..entries.size {
    every i in 0..j { entries[i].word != entries[j].word }
  }

  claim entries.sum(entry => source_count(entry.senses))
    == found.count(one => lists(entries, one.word))

  if entries.last() is some(last) {
    others = entries[..entries.size - 1]
    sources_add_up(others, found)
  }
}

spec fn lists(entries: [Entry], word: Headword) -> Bool {
  any entry in entries { entry.word == word }
}
