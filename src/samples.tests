// Helpers that several modules' tests share. They decompose with Stet's own Unicode tables.
import unicode
import ./headword { Headword }

pub fn word(typed: Str) -> Headword { Headword.parse(unicode.nfd(typed)) }
