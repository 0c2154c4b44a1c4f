// The command `headwords`. README.md says how to use it.
import cli
import io
import system
import ./decomposition
import ./dictionary { Place }
import ./explanation
import ./report
import ./tone_order { ToneOrder, low_mid_high }
import ./word_list { Line }

// Puts Yoruba headwords in dictionary order.
data Options {
  tones: ToneOrder = low_mid_high,  // the order of the tones, such as high,mid,low
  command: Command,
}

type Command =
  | sort(files: List<cli.FileOrDash>, SortOptions)  // merge lists that have a headword on each line
  | explain(word: cli.AnyText, other: cli.AnyText)  // say which of two words comes first, and why

data SortOptions {
  sources: Bool,  // follow each word with the files and lines that it came from
}

Options is cli.Cli { tones as "--tones ORDER", command as "COMMAND" }
SortOptions is cli.Cli

const needs_editor: u8 = 1
const bad_input: u8 = 2
const no_result: u8 = 3

type Failure { exit_code: u8, message: Text }

fn read_list(name: Str, path: Path?) -> List<Line> {
  var lines = List<Line>(), line_number = 0
  io.reader_or_stdin(path).each_line(bytes => {
    line_number += 1
    if Line.read(bytes, Place { list_name: name, line_number }) is some(line) { lines.push(line) }
  }) catch e {
    fail Failure { exit_code: bad_input, message: "{e}" }
  }

  lines
}

fn decompose(lines: [Line]) -> List<Text> {
  decomposition.decompose(lines.map(line => line.text)) catch fault {
    message = match fault {
      :raised(reason) => "Python failed: {reason}"
      :wrong_count => "Python didn't return one word for each that it was given"
      :unstable(index) => "{report.line_text(lines[index])} changed when it was normalized again"
    }

    fail Failure { exit_code: no_result, message }
  }
}

fn print(text: Str) {
  io.with_stdout(add => add(text)) catch e {
    fail Failure { exit_code: no_result, message: "the output is incomplete: {e}" }
  }
}

fn print_error(text: Str) {
  if Stderr.write(text) is not :done {
    fail Failure { exit_code: no_result, message: "couldn't report what was set aside" }
  }
}

fn sort(files: [cli.FileOrDash], options: SortOptions, order: ToneOrder) -> u8 {
  var lines = if files.is_empty() { read_list("-", none) } else { [] }
  for file in files { lines.append(read_list(file.text(), file.path())) }

  sifted = word_list.sift(lines, decompose(lines))
  entries = dictionary.compile(sifted.found, order)

  // This goes first, so that there's never a list without an account of what it leaves out.
  print_error(report.set_aside_text(sifted.set_aside) + report.counts_text(sifted, entries))
  print(report.list_text(entries, options.sources))
  if sifted.set_aside.is_empty() { 0 } else { needs_editor }
}

fn explain(word: Str, other: Str, order: ToneOrder) -> u8 {
  lines = [
    Line { place: Place { list_name: "word", line_number: 1 }, text: word.trim() },
    Line { place: Place { list_name: "word", line_number: 2 }, text: other.trim() },
  ]

  sifted = word_list.sift(lines, decompose(lines))
  [a, b] = sifted.found else {
    print_error(report.set_aside_text(sifted.set_aside))
    return needs_editor
  }

  print("{explanation.explain(a.word, b.word, order)}\n")
  0
}

fn run(options: Options) -> u8 {
  match options.command {
    :sort(files, sort_options) => sort(files, sort_options, options.tones)
    :explain(word, other) => explain(word.text(), other.text(), options.tones)
  }
}

fn main() -> u8 {
  options = cli.read<Options>("headwords") catch e { return cli.report(e) }
  run(options) catch failure {
    io.report(failure.exit_code, "headwords: {system.unquoted_line(failure.message)}")
  }
}
