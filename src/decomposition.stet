// Has Python decompose text, and checks its answer before anything else sees it.
import ./normalizer { Normalizer }

// The ways in which Python can let us down. After any of them, none of its answers is used.
pub type Fault =
  | raised(message: Text)
  | wrong_count
  | unstable(index: Size)  // Normalizing the text at this index a second time changed it.

pub fn decompose(texts: [Text]) -> List<Text> {
  claim if succeeds { result.size == texts.size }
  claim if succeeds {
    any Normalizer.decompose(asked) returned got { asked == texts and got == result }
  }

  // Normalizing the result a second time changed nothing.
  claim if succeeds {
    last Normalizer.decompose(asked) returned got and asked == result and got == result
  }

  once = ask_python(texts)
  twice = ask_python(once)
  for index, text in once {
    if twice[index] != text { fail Fault.unstable(index) }
  }

  once
}

fn ask_python(texts: [Text]) -> List<Text> {
  answers = Normalizer.decompose(texts) catch e { fail Fault.raised(e.message) }
  if answers.size != texts.size { fail Fault.wrong_count }
  answers
}
