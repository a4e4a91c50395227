// chapters [FILE]...
import cli
import io
import ./manuscript
import ./report

// Shows the word, sentence and paragraph counts of each chapter in a manuscript. A chapter begins
// at a line such as "# The Storm". With no FILE, it reads standard input.
data Options {
  files: List<cli.File>,
  plain: Bool,  // count one byte at a time, which is slower and gives the same report
}

Options is cli.Cli { files as "FILE" }

fn run(options: Options) -> Text {
  if options.files.is_empty() {
    return report.shelf([("", manuscript.read_stdin(options.plain))])
  }

  books = manuscript.read_files(options.files, options.plain)
  report.shelf(List.filled_by(books.size, i => ("{options.files[i]}", books[i])))
}

fn main() -> u8 {
  options = cli.read<Options>("chapters") catch e { return cli.report(e) }

  // Nothing is printed until every manuscript has been read to its end.
  text = run(options) catch e { return io.report(2, "chapters: {e}") }
  io.with_stdout(add => add(text)) catch e { return io.report(3, "chapters: output was lost: {e}") }
  0
}
