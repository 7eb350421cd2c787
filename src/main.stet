// The command: reads the files that it's given, and prints the report.
import cli
import io
import ./corrections { Refusal }
import ./numbering
import ./reading
import ./report
import ./source

// Unpicks text that's laid out in columns into continuous prose.
data Options {
  file: cli.FileOrDash?,
  words: List<cli.File>,           // a list of words that may be mended, one on each line
  fixes: cli.File?,                // corrections by the map's numbers, one on each line
  numbers: Bool,                   // print each block's number where its text begins
  only: report.Part?,              // print just this part of the report
  page_lines: source.PageLength?,  // start a new page every N lines, as well as at form feeds
}

Options is cli.Cli {
  file as "FILE", words as "-w --words FILE", fixes as "--fixes FILE", only as "--only"
}

type NotUtf8 { name: Text, line_number: Int }

NotUtf8 is Shown {
  fn text(self) -> LogLine { "{@name}: line {@line_number} isn't UTF-8" }
}

type BadFix { name: Text, refusal: Refusal }

BadFix is Shown {
  fn text(self) -> LogLine { "{@name}: line {@refusal.line_number}: {@refusal.problem}" }
}

// Reads standard input if there's no path.
fn read_text(path: Path?, name: Str) -> Text {
  bytes = io.reader_or_stdin(path).read_all()
  bytes.utf8() else {
    at = bytes.find_invalid_utf8() else panic("some byte is invalid")
    fail NotUtf8 { name, line_number: source.rows_of(bytes[..=at].utf8_lossy()).size }
  }
}

fn run(options: Options) -> Text {
  text = read_text(options.file?.path(), options.file?.text() else "-")
  pages = source.read_pages(text, options.page_lines)
  word_list = options.words.map(file => read_text(file.path(), file.text())).join("\n")
  fixes = if options.fixes is some(file) { read_text(file.path(), file.text()) } else { "" }
  restored = reading.restore(pages, word_list, fixes) catch refusal {
    fail BadFix { name: options.fixes?.text() else panic("a file has the fixes"), refusal }
  }

  numbers: numbering.Numbers? = if options.numbers {
    numbering.missing_numbers(restored)
  } else {
    none
  }

  if options.only is some(part) {
    report.part(restored, part, numbers)
  } else {
    report.whole(restored, numbers)
  }
}

fn main() -> u8 {
  options = cli.read<Options>("unpick") catch e { return cli.report(e) }
  output = run(options) catch e { return io.report(2, "unpick: {e}") }
  io.with_stdout(add => add(output)) catch e {
    return io.report(3, "unpick: the output is incomplete: {e}")
  }

  0
}
