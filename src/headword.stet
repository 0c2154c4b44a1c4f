// Reads decomposed text, in which each mark follows its letter, as a Yoruba headword.
import unicode
import unicode/forms
import ./alphabet { Letter, Tone, dot_below }
import ./homograph
import ./orthography {
  capitals_in, has_problem, is_headword, is_single_spaced, is_well_formed, layout_of, letters_in,
  number_in, standard_chars, superscript_of, tones_in, word_chars,
}

// What fills one place in a headword. The cases are in the order in which they break ties.
pub type Slot = letter | space | hyphen

pub type Headword {
  // Decomposed, with one kind of underdot and no number. The four lists are read from it.
  pub readonly spelling: Text,
  pub readonly letters: List<Letter>,
  // One for each letter. A letter with no tone mark counts as mid.
  pub readonly tones: List<Tone>,
  pub readonly layout: List<Slot>,
  // One for each character that can be a capital, so gb has two.
  pub readonly capitals: List<Bool>,
  pub readonly number: homograph.Number?,
}
  claim @tones.size == @letters.size
  claim is_headword(@chars())
  claim @letters == letters_in(@chars())
  claim @tones == tones_in(@chars())
  claim @layout == layout_of(@chars())
  claim @capitals == capitals_in(@chars())
  // The words of a phrase are one space apart, so a wider gap can't make another headword.
  claim is_single_spaced(@chars())

pub spec fn Headword.chars(self) -> [Int] { utf8_chars(@spelling) }

// What has been read of a Headword so far.
type Reading {
  letters: List<Letter> = [],
  tones: List<Tone> = [],
  layout: List<Slot> = [],
  capitals: List<Bool> = [],
}
  claim @tones.size == @letters.size

// Why a text isn't a headword.
pub type Problem = unfamiliar(Char) | misplaced_mark(Char) | two_spaces | no_letters

pub fn Headword.parse(decomposed: Str) -> Headword {
  // No mark is lost, so two texts only give the same Headword with the same marks and number.
  claim if succeeds { result.is_spelled(decomposed) }

  // Every well-formed word is accepted, and nothing else is. A refusal gives the true reason.
  claim succeeds == is_headword(word_chars(decomposed))
  claim if fails problem { has_problem(word_chars(decomposed), problem) }

  standard = with_standard_dots(decomposed)
  (spelling, number) = homograph.split(standard)

  // A word starts as if after a hyphen, since the same holds there: a mark has no letter to go on,
  // a b can't finish gb, and a space isn't the second in a row.
  var reading = Reading {}, previous = '-'
  spec var done: [Int] = []
  for char in spelling.chars {
    // `done` is the start of the spelling.
    invariant done + utf8_chars(_rest) == utf8_chars(spelling)

    // What has been read is just what the characters so far would be as a word of their own.
    invariant reading.is_of(done) and Int(previous) == (done.last() else '-')

    proof orthography.misfit_spoils_word(done, Int(char), utf8_chars(spelling))
    reading.read_char(char, previous, proof_only(done))
    previous = char
    spec done += [Int(char)]
  }

  Reading { letters, tones, layout, capitals } = take reading
  proof orthography.has_letters_unless_only_gaps(done)
  if letters.is_empty() { fail Problem.no_letters }
  Headword { spelling, letters, tones, layout, capitals, number }
}

spec fn Reading.is_of(self, chars: [Int]) -> Bool {
  is_well_formed(chars)
    and @letters == letters_in(chars)
    and @tones == tones_in(chars)
    and @layout == layout_of(chars)
    and @capitals == capitals_in(chars)
}

// This doesn't call `with_standard_dots`, so that a mark dropped there would break the proof.
pub spec fn Headword.is_spelled(self, decomposed: Str) -> Bool {
  @chars() == word_chars(decomposed) and @number == number_in(standard_chars(decomposed))
}

// Some keyboards type the underdot as a vertical line below, which Unicode keeps distinct.
fn with_standard_dots(decomposed: Str) -> Text { decomposed.replace("\u{329}", "\u{323}") }

// `done` has the characters before this one. `previous` is the last, or a hyphen at the start.
fn Reading.read_char(edit self, char: Char, previous: Char, done: ProofOnly<List<Int>>) {
  proved require @is_of(done) and Int(previous) == (done.last() else '-')
  claim succeeds == orthography.ends_well(done + [Int(char)])
  claim if succeeds { @is_of(done + [Int(char)]) }
  claim if fails problem { orthography.names(problem, Int(char)) }

  if char is ' ' | '-' {
    if char == ' ' and previous == ' ' { fail Problem.two_spaces }
    @layout.push(if char == ' ' { :space } else { :hyphen })
  } else if Letter.of_char(char) is some(letter) {
    @add_letter(letter, previous)
    @capitals.push(char is 'A'..='Z')
  } else if char == dot_below {
    // Decomposing puts a dot before any tone mark, so it comes straight after its letter.
    dotted = Letter.of_char(previous)?.with_dot() else fail Problem.misplaced_mark(char)
    @letters[@letters.size - 1] = dotted
  } else if Tone.of_mark(char) is some(tone) {
    if not @can_take_tone(previous) { fail Problem.misplaced_mark(char) }
    @tones[@tones.size - 1] = tone
  } else {
    fail Problem.unfamiliar(char)
  }
}

fn Reading.add_letter(edit self, letter: Letter, previous: Char) {
  if letter == :b and previous is 'g' | 'G' {
    @letters[@letters.size - 1] = :gb
  } else {
    @letters.push(letter)
    @tones.push(:mid)
    @layout.push(:letter)
  }
}

fn Reading.can_take_tone(self, previous: Char) -> Bool {
  if previous is ' ' | '-' or Tone.of_mark(previous) is not none { return false }
  @letters[@letters.size - 1].takes_tone
}

// The word as it's printed, with its marks precomposed wherever Unicode allows.
pub fn Headword.text(self) -> Text {
  claim utf8_chars(result) == forms.normalize_spec(:nfc, @chars() + superscript_of(@number))
  claim forms.normalize_spec(:nfd, utf8_chars(result)) == @chars() + superscript_of(@number)

  numbered = @spelling + homograph.superscript(@number)
  printed = unicode.nfc(numbered)
  proof forms.form_matches_spec(:nfc, numbered)
  proof orthography.precomposing_can_be_undone(@chars(), @number, numbered, printed)
  printed
}

// Different words never print as the same text.
pub proof fn only_duplicates_print_alike(a: Headword, b: Headword) {
  claim (a.text() == b.text()) == (a == b) by {
    orthography.number_reads_back(a.chars(), a.number)
    orthography.number_reads_back(b.chars(), b.number)
    utf8_back(a.spelling, b.spelling)
  }
}
