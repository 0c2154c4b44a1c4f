// Helpers that several modules' tests share.
import unicode
import ./dictionary { Place }
import ./headword { Headword }

// This decomposes with Stet's own Unicode tables.
pub fn word(typed: Str) -> Headword { Headword.parse(unicode.nfd(typed)) }

pub fn place(line_number: Int) -> Place { Place { list_name: "a", line_number } }

// The spaces that are dropped around a gloss. The keyboard's comes first.
pub const spaces = " \u{a0}\u{2000}\u{2001}\u{2002}\u{2003}\u{2004}\u{2005}\u{2006}\u{2007}\u{2008}"
  + "\u{2009}\u{200a}\u{200b}\u{202f}\u{205f}\u{2060}\u{3000}\u{feff}"
