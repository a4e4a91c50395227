// chapters [FILE]...
import cli
import cores
import io
import ./book { Book }
import ./encoding
import ./fast
import ./plain
import ./report

// Shows the word, sentence and paragraph counts of each chapter in a manuscript. A chapter begins
// at a line such as "# The Storm". With no FILE, it reads standard input.
data Options {
  files: List<cli.File>,
  plain: Bool,  // count one byte at a time, which is slower and gives the same report
}

Options is cli.Cli { files as "FILE" }

data NotText { name: Text, format: encoding.Unreadable }

NotText is Shown {
  fn text(self) -> LogLine {
    "{@name} is {@format.description}. Save it as plain text, in UTF-8."
  }
}

fn read_book(take reader: io.Reader, is_plain: Bool) -> Book {
  _ = reader.fill(encoding.signature_size)
  if encoding.unreadable_format(reader.buffered()) is some(format) {
    fail NotText { name: reader.name, format }
  }

  reader.skip(encoding.text_offset(reader.buffered()))
  if is_plain { return Book(plain.count(reader.read_all())) }

  var counter = fast.Counter()
  while reader.fill(1) > 0 {
    counter.add(reader.buffered())
    reader.skip(reader.buffered().size)
  }

  Book(counter.finish())
}

fn run(options: Options) -> Text {
  if options.files.is_empty() {
    return report.shelf([("", read_book(io.stdin(), options.plain))])
  }

  books =
    cores.map(options.files, file => ("{file}", read_book(io.reader(file.path()), options.plain)))
  report.shelf(books)
}

fn main() -> u8 {
  options = cli.read<Options>("chapters") catch e { return cli.report(e) }

  // Nothing is printed until every manuscript has been read to its end.
  text = run(options) catch e { return io.report(2, "chapters: {e}") }
  io.with_stdout(add => add(text)) catch e { return io.report(3, "chapters: output was lost: {e}") }
  0
}
