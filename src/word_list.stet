// Divides the lines of contributors' lists into headwords and those that an editor has to look at.
import ./dictionary { Occurrence, Place }
import ./headword { Headword, Problem }

pub data Line { place: Place, text: Text }

// Returns none for a blank line. Bytes that aren't UTF-8 become U+FFFD, which is unfamiliar, so
// their line is set aside like any other.
pub fn Line.read(bytes: [u8], take place: Place) -> Line? {
  text = bytes.trim().utf8_lossy()
  if text.is_empty() { none } else { Line { place, text } }
}

pub data SetAside { line: Line, problem: Problem }
pub data Sifted { found: List<Occurrence> = [], set_aside: List<SetAside> = [] }

// `decomposed` has the decomposed text of each line.
pub fn sift(lines: [Line], decomposed: [Text]) -> Sifted {
  require decomposed.size == lines.size

  // Each line goes one way or the other, with its place, and none goes both.
  claim every at, line in lines { accounts_for(result, line, decomposed[at]) }
  claim result.found.size + result.set_aside.size == lines.size

  var sifted = Sifted {}
  for index, line in lines {
    word = Headword.parse(decomposed[index]) catch problem {
      sifted.set_aside.push(SetAside { line, problem })
      continue
    }

    sifted.found.push(Occurrence { word, place: line.place })
  }

  sifted
}

spec fn accounts_for(sifted: Sifted, line: Line, decomposed: Str) -> Bool {
  sifted.found.any(one => one.place == line.place and one.word.is_spelled(decomposed))
    or sifted.set_aside.any(aside => aside.line == line)
}
