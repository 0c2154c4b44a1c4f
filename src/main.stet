// The command `headwords`. README.md says how to use it.
import cli
import io
import system
import ./decomposition
import ./dictionary { Place }
import ./explanation
import ./free_text { FreeText }
import ./headword { Headword }
import ./report
import ./sifting
import ./tone_order { ToneOrder, low_mid_high }
import ./word_list { Format, Line }

// In every command, words, glosses and titles are only made from text that normalizing again left
// alone.
claim never uses Headword.parse except [sifting.sift]
claim never uses FreeText.parse except [sifting.sift]

claim before sifting.sift(lines, decomposed) {
  last decomposition.decompose(texts) returned checked
    and texts == lines.map(line => line.text)
    and checked == decomposed
}

// Puts Yoruba headwords in dictionary order.
data Options {
  tones: ToneOrder = low_mid_high,  // the order of the tones, such as high,mid,low
  command: Command,
}

type Command =
  | sort(files: List<cli.FileOrDash>, SortOptions)  // merge lists that have a headword on each line
  | explain(word: cli.AnyText, other: cli.AnyText)  // say which of two words comes first, and why

data SortOptions {
  glosses: Bool,  // keep what follows a headword's tab as its gloss
  titles: Bool,   // take each list's first line as column titles, and keep the first at the top
  sources: Bool,  // follow each word with the files and lines that it came from
}

Options is cli.Cli { tones as "--tones ORDER", command as "COMMAND" }
SortOptions is cli.Cli

const needs_editor: u8 = 1
const bad_input: u8 = 2
const no_result: u8 = 3

type Failure { exit_code: u8, message: Text }

// Reads standard input if there are no files.
fn read_lists(files: [cli.FileOrDash], format: Format) -> List<Line> {
  // Each file is read once, in order and under its own name, and all of its lines are kept.
  claim before read_list(name, path, _) {
    if files.get(read_list.calls.size) is some(file) {
      name == file.text() and path == file.path()
    } else {
      files.is_empty() and name == "-" and path is none
    }
  }

  claim before read_list(_, _, read_as) { read_as == format }

  claim if succeeds {
    read_list.calls.size == max(files.size, 1) and read_list never failed
  }

  claim if succeeds {
    result == read_list.calls.flat_map(call => call.result else [])
  }

  if files.is_empty() { return read_list("-", none, format) }
  var lines = List<Line>()
  for file in files { lines.append(read_list(file.text(), file.path(), format)) }

  lines
}

fn read_list(name: Str, path: Path?, format: Format) -> List<Line> {
  claim before io.reader_or_stdin(opened) { opened == path }
  claim before io.Reader.read_all(reader, _) {
    any io.reader_or_stdin(_) returned opened { identical(opened, reader) }
  }

  claim if succeeds {
    any io.Reader.read_all(_, _) returned contents {
      word_list.are_lines_of(result, name, contents, format)
    }
  }

  contents = io.reader_or_stdin(path).read_all() catch e {
    fail Failure { exit_code: bad_input, message: "{e}" }
  }

  word_list.number_lines(name, contents, format)
}

fn decompose(lines: [Line]) -> List<Text> {
  claim if succeeds {
    last decomposition.decompose(texts) returned decomposed
      and texts == lines.map(line => line.text)
      and decomposed == result
  }

  decomposition.decompose(lines.map(line => line.text)) catch fault {
    message = match fault {
      :raised(reason) => "Python failed: {reason}"
      :wrong_count => "Python didn't return one word for each that it was given"
      :unstable(index) =>
        "{report.line_text_without_tabs(lines[index])} changed when it was normalized again"
    }

    fail Failure { exit_code: no_result, message }
  }
}

fn print(text: Str) {
  io.with_stdout(add => add(text)) catch e {
    fail Failure { exit_code: no_result, message: "the output is incomplete: {e}" }
  }
}

fn print_error(text: Str) {
  if Stderr.write(text) is not :done {
    fail Failure { exit_code: no_result, message: "couldn't report what was set aside" }
  }
}

spec fn printed_errors() -> [u8] { Stderr.write.calls.flat_map(call => call.args.bytes) }

// Each claim takes up the results of the steps before it. Its comment begins with the promises in
// README.md that it backs.
fn sort(files: [cli.FileOrDash], options: SortOptions, order: ToneOrder) -> u8 {
  // Reading: it reads the files that were named, in the format that the options give.
  claim if succeeds {
    last read_lists(named, format) returned _
      and identical(named, files)
      and format.has_glosses == options.glosses
      and format.has_titles == options.titles
  }

  // Quoted cells, Setting aside, Letters and tones, Glosses and Title lines: each line that it read
  // becomes the entry or the title that it spells, or is set aside for its true reason.
  claim if succeeds {
    last read_lists(_, _) returned read
      and last decompose(asked) returned decomposed
      and asked == read
      and last sifting.sift(_, _) returned parts
      and parts.is_of(read, decomposed)
  }

  // Merging, Glosses and Order: what it lists is the dictionary of those entries.
  claim if succeeds {
    last sifting.sift(_, _) returned parts
      and last dictionary.compile(_, _) returned listed
      and dictionary.is_dictionary(listed, parts.found, order)
  }

  // Printing and Title lines: standard output has that list under the first title, and no more.
  claim if succeeds {
    last sifting.sift(_, _) returned parts
      and last dictionary.compile(_, _) returned listed
      and io.printed() == report.list_text(parts.titles, listed, options.sources).bytes
  }

  // Printing and Title lines: standard error has each line that isn't listed, and the true counts.
  claim if succeeds {
    last read_lists(_, _) returned read
      and last sifting.sift(_, _) returned parts
      and last dictionary.compile(_, _) returned listed
      and printed_errors()
        == report.set_aside_text(parts.set_aside).bytes
          + report.left_out_text(parts.titles).bytes
          + report.counts_text_spec(read, parts.titles, listed, parts.set_aside)
  }

  // Exit code: it's 0 if no line was set aside or left out, and 1 otherwise.
  claim if succeeds {
    last sifting.sift(_, _) returned parts
      and if parts.set_aside.is_empty() and report.all_match_top_title(parts.titles) {
        result == 0
      } else {
        result == 1
      }
  }

  // Exit code: a script sees success just when an editor has nothing to read but the counts.
  claim if succeeds {
    last read_lists(_, _) returned read
      and last sifting.sift(_, _) returned parts
      and last dictionary.compile(_, _) returned listed
      and (result == 0)
        == (printed_errors()
          == report.counts_text_spec(read, parts.titles, listed, parts.set_aside))
  }

  // There's never a list without an account of what it leaves out.
  claim before Stdout.write(_) { Stderr.write returned :done }

  lines = read_lists(files, Format { has_glosses: options.glosses, has_titles: options.titles })
  sifted = sifting.sift(lines, decompose(lines))
  entries = dictionary.compile(sifted.found, order)

  proof dictionary.merged_lines_add_up(entries)
  unlisted = report.set_aside_text(sifted.set_aside) + report.left_out_text(sifted.titles)
  exit_code = if unlisted.is_empty() { 0 } else { needs_editor }
  print_error(unlisted + report.counts_text(sifted, entries))
  print(report.list_text(sifted.titles, entries, options.sources))
  exit_code
}

fn explain(word: [u8], other: [u8], order: ToneOrder) -> u8 {
  // It explains the two words that it was given, in the editors' tone order, or says why it can't.
  claim before decompose(asked) {
    asked is [first, second]
      and first.text == word.trim().utf8_lossy()
      and second.text == other.trim().utf8_lossy()
      and first.kind is :plain
      and second.kind is :plain
  }

  claim if succeeds {
    last sifting.sift(given, _) returned parts
      and given.all(line => line.kind is :plain)
      and if parts.found is [first, second] {
        result == 0
          and io.printed() == "{explanation.explain(first.word, second.word, order)}\n".bytes
      } else {
        result == 1 and printed_errors() == report.set_aside_text(parts.set_aside).bytes
      }
  }

  lines = [word_line(1, word), word_line(2, other)]
  sifted = sifting.sift(lines, decompose(lines))
  [a, b] = sifted.found else {
    print_error(report.set_aside_text(sifted.set_aside))
    return needs_editor
  }

  print("{explanation.explain(a.word, b.word, order)}\n")
  0
}

// A report calls the two words word:1 and word:2.
fn word_line(line_number: Int, word: [u8]) -> Line {
  place = Place { list_name: "word", line_number }
  Line { place, kind: :plain, text: word.trim().utf8_lossy() }
}

// An argument's text has private characters in place of any bytes that aren't UTF-8.
fn as_typed(argument: cli.AnyText) -> List<u8> { system.raw_name_bytes(argument.text()) }

fn run(options: Options) -> u8 {
  claim before sort(files, sort_options, order) {
    identical(options.command, :sort(files, sort_options)) and order == options.tones
  }

  claim before explain(_, _, order) { order == options.tones }

  match options.command {
    :sort(files, sort_options) => sort(files, sort_options, options.tones)
    :explain(word, other) => explain(as_typed(word), as_typed(other), options.tones)
  }
}

fn main() -> u8 {
  options = cli.read<Options>("headwords") catch e { return cli.report(e) }
  run(options) catch failure {
    io.report(failure.exit_code, "headwords: {system.unquoted_line(failure.message)}")
  }
}
